import time { Date }
import ./hearing { Gender, Hearing }

// Wednesday 3 March 2027.
pub fn hearing_of(gender: Gender = :she) -> Hearing {
  date = Date { year: 2027, month: 3, day: 3 }
  Hearing { speaker: "Ms Okafor", gender, body: "the Trust", listener: "the Chair", date }
}

// Any of these may follow any other, which makes far stranger sentences than a witness would.
pub const salad = """
  I we you he she it my our your me am is are was were have had did do does will can must may 's
  didn't won't I'd not never nobody probably perhaps about three 40 wrote checked put works see the
  a pump reports Smith and but so if that who what why how many by to of yesterday yesterday's last
  next Monday week days ago this here now Well , , ? ! . ( ) "I_am_late" [inaudible] said asked é
  """

pub fn tossed(picks: [u8]) -> Text {
  words = salad.words().list()
  picks.map(pick => words[Int(pick) % words.size].replace("_", " ")).join(" ")
}

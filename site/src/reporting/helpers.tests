import time { Date }
import ./hearing { Gender, Hearing }

// Wednesday 3 March 2027.
pub fn hearing_of(gender: Gender = :she) -> Hearing {
  date = Date { year: 2027, month: 3, day: 3 }
  Hearing { speaker: "Ms Okafor", gender, body: "the Trust", listener: "the Chair", date }
}

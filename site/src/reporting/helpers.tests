import time { Date }
import ../reading/labels { cut_label }
import ../reading/words { words_of }
import ./context { Context }
import ./corrections { corrections_for }
import ./doubts { Meaning }
import ./hearing { Gender, Hearing }
import ./minute { Minute }
import ./report { report }

// Wednesday 3 March 2027.
pub fn hearing_of(gender: Gender = :she) -> Hearing {
  date = Date { year: 2027, month: 3, day: 3 }
  Hearing { speaker: "Ms Okafor", gender, body: "the Trust", listener: "the Chair", date }
}

// The hearing is on Wednesday 3 March 2027. "We" is the Trust, and "you" is the Chair.
pub fn minuted(sentence: Str, place: Int = 0, answer: Meaning? = none) -> Text {
  var context = Context { hearing: hearing_of(), place_in_paragraph: place }
  for word in words_of(cut_label(sentence, true).1) {
    context.answers[word.at] = match word.term {
      "we" | "us" | "our" => :body
      "you" | "your" => :listener
      else => answer else continue
    }
  }

  report(sentence, context).text
}

// The minute with one answer for every doubt.
pub fn minute_answering(sentence: Str, meaning: Meaning, place: Int = 0) -> Minute {
  answers = Map.of(words_of(sentence), word => (word.at, meaning))
  report(sentence, Context { hearing: hearing_of(), answers, place_in_paragraph: place })
}

// Any of these may follow any other, which makes far stranger sentences than a witness would.
pub const salad = """
  I we you he she it my our your me am is are was were have had did do does will can must may 's
  didn't won't I'd not never nobody probably perhaps about three 40 wrote checked put works see the
  a pump reports Smith and but so if that who what why how many by to of yesterday yesterday's last
  next Monday week days ago this here now Well , , ? ! . ( ) "I_am_late" [inaudible] said asked é
  """

pub fn tossed(picks: [u8]) -> Text {
  words = salad.words().list()
  picks.map(pick => words[Int(pick) % words.size].replace("_", " ")).join(" ")
}

// What's left of the minute if the clerk tries to put `wording` in place of every piece.
pub fn overwritten(sentence: Str, wording: Str) -> Text {
  context = Context { hearing: hearing_of() }
  pieces = report(sentence, context).pieces
  corrections = corrections_for(pieces, List<Text>.filled(pieces.size, wording))
  report(sentence, Context { ..context, corrections }).text
}

// Every meaning but a person.
pub const plain_meanings: List<Meaning> = [
  :body, :colleagues, :with_listener, :others, :listener, :inquiry, :anyone, :past, :present,
  :future, :further, :obligation, :untruth, :at_hearing, :elsewhere, :minuted, :spoken, :common,
  :unchanged,
]

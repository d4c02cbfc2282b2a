// A doubt is a word that has several readings. The page never guesses at one, but asks the clerk.
import json { Json }
import ./people { Who }

// The clerk's answer is kept as a meaning and not as wording, so it still holds when a name or the
// hearing date is changed.
pub type Meaning =
  | body
  | colleagues
  | with_listener
  | others
  | listener
  | inquiry
  | anyone
  | past
  | present
  | future
  | further
  | obligation
  | untruth
  | at_hearing
  | elsewhere
  | minuted
  | spoken
  | common
  | unchanged
  | person(Who)

pub Meaning is Json

// One answer may be given to all the open doubts on a topic, unless that's `other`.
pub type Topic = we | you | frame | sentence | other

pub data Reading { key meaning: Meaning, text: Text, note: Text }

pub data Doubt { topic: Topic = :other, question: Text, readings: List<Reading> }

pub fn Doubt.reading(self, meaning: Meaning?) -> Reading? {
  @readings.first_where(reading => reading.meaning == meaning)
}

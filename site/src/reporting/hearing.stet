// The facts that the testimony itself doesn't give: who is speaking, to whom, and when.
import json { Json }
import time { Date }
import unicode

// The first and last years are left out, so that every day word has a date.
pub type HearingDate = Date where 2 <= it.year <= 9997, "isn't a date that a hearing could have"

pub type Gender = she | he | they
pub Gender is Json

pub data Hearing {
  speaker: Text,
  gender: Gender,
  // The organisation that the witness may mean by "we". It can be blank.
  body: Text,
  // Whoever the witness may mean by "you". It can be blank.
  listener: Text,
  date: HearingDate,
}

pub Hearing is Json

pub fn Hearing.speaker_name(self) -> Text {
  name = unicode.trim(@speaker)
  if name.is_empty() { "the witness" } else { name }
}

pub fn capitalised(text: Str) -> Text {
  first = text.first_chars(1)
  unicode.upper(first) + text[first.size..]
}

// "Ms. Okafor" and "MS OKAFOR" have the same letters.
pub fn letters_of(text: Str) -> Text {
  var letters = ""
  for char in unicode.lower(text).chars {
    if unicode.is_word_char(char) { letters.push_char(char) }
  }

  letters
}

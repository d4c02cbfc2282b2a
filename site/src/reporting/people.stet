// The people who speak in a transcript.
import json { Json }
import unicode
import ./hearing { Gender, Hearing, letters_of }

// Anyone else is known by the name in their tag, such as "MR HALE", whatever the minutes call them.
pub type Who = witness | other(Text)
pub Who is Json

pub data Person { key who: Who, name: Text, gender: Gender }

// What the clerk can change about a person. The name can be blank.
pub data Details { name: Text, gender: Gender }
pub Details is Json

pub table gender_for_title(title: Str) -> Gender? {
  "Mr" or "Sir" or "Lord"                     => :he
  "Ms" or "Mrs" or "Miss" or "Lady" or "Dame" => :she
  else                                        => none
}

fn word_of_name(word: Str) -> Text {
  lower = unicode.lower(word)
  if word is "KC" | "QC" | "MP" { return word }
  if word is "THE" | "TO" | "OF" | "FOR" { return lower }
  var name = ""
  for (at, char) in unicode.char_indices(lower) {
    starts_part = lower[..at] is "" | "mc" | "o'" | "d'" or lower[..at].ends_with("-")
    name.push_char(if starts_part { unicode.upper_char(char) } else { char })
  }

  name
}

// How someone starts out, before the clerk changes anything.
pub fn person_tagged(tagged: Str) -> Person {
  name = tagged.words().list().map(word_of_name).join(" ")
  Person { who: :other(tagged), name, gender: gender_for_title(name.cut(' ').0) else :they }
}

pub fn is_same_name(a: Str, b: Str) -> Bool {
  letters = letters_of(a.lower_ascii().trim_prefix("the "))
  not letters.is_empty() and letters == letters_of(b.lower_ascii().trim_prefix("the "))
}

// "The Chair" is still the person whose tag says so, once they've been given another name.
pub fn Person.is_called(self, name: Str) -> Bool {
  is_same_name(@name, name) or (@who is :other(tagged) and is_same_name(tagged, name))
}

// Who is speaking to whom in a turn. The others are in the order that "you" offers them.
pub data Exchange {
  speaker: Person,
  others: List<Person>,
  // Whether it's a "Q" turn, which is put to the witness.
  is_examining: Bool,
}

// The rules know the speaker by the hearing's details, so these are changed for each turn.
pub fn Exchange.hearing_for(self, hearing: Hearing) -> Hearing {
  claim (result.speaker, result.gender) == (@speaker.name, @speaker.gender)
  claim result.date == hearing.date
  claim result.body == if @speaker.who == :witness { hearing.body } else { "" }

  listener = if @speaker.is_called(hearing.listener) {
    ""
  } else {
    @others.first_where(person => person.is_called(hearing.listener))?.name else hearing.listener
  }

  body = if @speaker.who == :witness { hearing.body } else { "" }
  Hearing { speaker: @speaker.name, gender: @speaker.gender, body, listener, date: hearing.date }
}

test "a name and its pronouns start from the tag" {
  (tagged, name, gender) = each(
    ("MR HALE", "Mr Hale", Gender.he),
    ("SIR JOHN O'NEIL KC", "Sir John O'Neil KC", Gender.he),
    ("LORD MCDONALD", "Lord McDonald", Gender.he),
    ("MS ROE", "Ms Roe", Gender.she),
    ("MRS LEE-SMITH", "Mrs Lee-Smith", Gender.she),
    ("MISS ÖZIL", "Miss Özil", Gender.she),
    ("LADY GREY", "Lady Grey", Gender.she),
    ("DAME JO RAO", "Dame Jo Rao", Gender.she),
    ("DR LORD", "Dr Lord", Gender.they),
    ("THE CHAIR", "the Chair", Gender.they),
    ("COUNSEL TO THE INQUIRY", "Counsel to the Inquiry", Gender.they),
  )

  expect person_tagged(tagged) == Person { who: :other(tagged), name, gender }
}

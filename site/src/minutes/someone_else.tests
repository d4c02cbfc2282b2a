// A "she" that was spoken can be told from one that stands for the speaker.
import ../reporting/hearing { Gender, Hearing }
import ../reporting/helpers { hearing_of }
import ./cases { answered, asked, expect_pastes_back, heard, paragraphs, unticked }
import ./lines { lines_of, progress_of }

test "an accusation doesn't read as an admission, and comes back as it went in" {
  minutes = paragraphs(heard("Q. Who gave the dose? / A. She gave it."))
  expect minutes == [
    "Counsel asked who had given the dose.",
    "Ms Okafor replied that she (not Ms Okafor) had given it.",
  ]

  expect_pastes_back(minutes)
}

test "someone who shares the speaker's pronoun is told from her, with nothing to decide" {
  (spoken, minute) = each(
    ("It was her fault.", "it had been her (not Ms Okafor’s) fault"),
    ("She lost her keys.", "she (not Ms Okafor) had lost her keys"),
    ("Mrs Smith cut her wrist.", "Mrs Smith had cut her (not Ms Okafor’s) wrist"),
    ("Mrs Smith cut my wrist.", "Mrs Smith had cut her (Ms Okafor’s) wrist"),
  )

  expect answered(spoken) == "Ms Okafor said that {minute}."
  expect paragraphs(unticked(spoken)) == ["Ms Okafor said that {minute}."]
  expect progress_of(lines_of(heard("A. {spoken}"))).open_doubts == 0
}

test "it goes by whoever's turn it is" {
  expect paragraphs(heard("MR HALE: He was drunk. / MR HALE: She was drunk.")) == [
    "Mr Hale said that he (not Mr Hale) had been drunk.",
    "Mr Hale said that she had been drunk.",
  ]
}

test "a name that ends in 's' is marked and named as any other is" {
  expect paragraphs(heard("MS JONES: It was her fault."))
    == ["Ms Jones said that it had been her (not Ms Jones’) fault."]
  expect paragraphs(heard("MS JONES: Mrs Smith cut my wrist."))
    == ["Ms Jones said that Mrs Smith had cut her (Ms Jones’) wrist."]
  expect paragraphs(heard("MS JONES: She cut my wrist."))
    == ["Ms Jones said that she had cut her (Ms Jones’) wrist."]
}

test "a name in brackets that the clerk typed doesn't pass for the page's own naming" {
  hearing = Hearing { ..hearing_of(), body: "Acme (Ms Okafor)" }
  (spoken, subject) = each(("I told us.", "she"), ("She told us.", "she (not Ms Okafor)"))
  var record = heard("A. {spoken}", hearing: hearing)
  record.answer(0, 2, :body)
  expect paragraphs(record) == ["Ms Okafor said that {subject} had told Acme (Ms Okafor)."]
}

test "nothing is marked where nobody could be mistaken, or in a question or a quotation" {
  (spoken, minute) = each(
    ("I gave it.", "she had given it"),
    ("He gave it.", "he had given it"),
    ("She told me to leave.", "she had told her (Ms Okafor) to leave"),
    ("I told Mrs Smith.", "she had told Mrs Smith"),
    (`The nurse said "she fell".`, `the nurse had said "she fell"`),
  )

  expect answered(spoken) == "Ms Okafor said that {minute}."
  expect asked("Did she give it?") == "Counsel asked whether she had given it."
  expect answered("Did she give it?") == "Ms Okafor asked whether she had given it."
  expect answered("Did Mrs Smith cut my wrist?")
    == "Ms Okafor asked whether Mrs Smith had cut her wrist."
}

test "the mark is an owner's where the pronoun is" {
  (spoken, marked) = each(
    ("Her notes were lost.", "her (not Ms Okafor’s) notes"),
    ("Her next week was worse.", "her (not Ms Okafor’s) [next"),
    ("He took her mother's keys.", "her (not Ms Okafor’s) mother's"),
    ("He went to her old room.", "her (not Ms Okafor’s) old"),
    ("It was her first shift.", "her (not Ms Okafor’s) first"),
    ("He gave her keys to Smith.", "her (not Ms Okafor’s) keys"),
    ("He hurt her back.", "her (not Ms Okafor’s) back"),
    ("The keys were hers.", "hers (not Ms Okafor’s)."),
    ("Her and Smith left.", "her (not Ms Okafor) and"),
    ("He hit her.", "her (not Ms Okafor)."),
    ("He hit her twice.", "her (not Ms Okafor) twice"),
    ("He saw her two days later.", "her (not Ms Okafor) two"),
    ("He gave her the dose.", "her (not Ms Okafor) the"),
    ("He gave her 5 mg.", "her (not Ms Okafor) 5"),
    ("He saw her leave.", "her (not Ms Okafor) leave"),
    ("He found her dead.", "her (not Ms Okafor) dead"),
    ("He kept her informed.", "her (not Ms Okafor) informed"),
    ("He took her home.", "her (not Ms Okafor) home"),
    ("He saw her yesterday.", "her (not Ms Okafor) on 2"),
    ("Mrs Smith cut herself.", "herself (not Ms Okafor)."),
    ("No, SHE gave it.", "SHE (not Ms Okafor) had"),
  )

  expect answered(spoken).contains(marked)
}

test "the speaker is named at each word for her after a title, and at none before it" {
  expect answered("I told Mrs Smith that I hurt myself on my ward.")
    == "Ms Okafor said that she had "
      + "told Mrs Smith that she (Ms Okafor) [hurt?] herself on her (Ms Okafor’s) ward."
  expect answered("I gave Mrs Smith my keys.")
    == "Ms Okafor said that she had given Mrs Smith her (Ms Okafor’s) keys."
  expect answered("She gave Mrs Smith my keys.")
    == "Ms Okafor said that she (not Ms Okafor) had given Mrs Smith her (Ms Okafor’s) keys."
  expect answered("Mr Smith cut my wrist.") == "Ms Okafor said that Mr Smith had cut her wrist."
}

test "a name isn't marked, and nor is anything that's said by a speaker who takes 'they'" {
  expect paragraphs(heard("MR HALE: Then Dr He left. His Honour knew."))
    .all(minute => not minute.contains("(not"))
  expect paragraphs(heard("A. They saw her.", hearing: hearing_of(gender: :they)))
    == ["Ms Okafor said that they had seen her."]
  expect asked("You lost her keys.") == "Counsel said that Ms Okafor had lost her keys."
}

// A figure is a place for a person: 0 as a subject, 1 as an object, 2 before a noun, 3 as its owner
// with no noun, and 4 as a reflexive.
const clauses = [
  "0 gave it", "0 never locked it", "0 fell", "Smith hit 1", "Mrs Smith blamed 1",
  "Mr Jones spoke to 1", "it was 2 fault", "Mrs Smith cut 2 wrist", "the keys were 3",
  "0 lost 2 keys", "0 hurt 4", "we saw 1", "you hit 1", "the door was open",
]

const me = ["I", "me", "my", "mine", "myself"]
const you = ["you", "you", "your", "yours", "yourself"]
const she = ["she", "her", "her", "hers", "herself"]
const he = ["he", "him", "his", "his", "himself"]

fn about(person: [Str], clause: Str) -> Text {
  var text: Text = clause
  for figure, form in person { text = text.replace("{figure}", form) }
  text
}

// Every statement of two clauses, each of which is about one of two people, has a minute of its
// own.
fn expect_told_apart(opening: Str, one: [Str], other: [Str], gender: Gender) {
  (first, second) = (each(clauses), each(clauses))
  var minuted = Map<Text, Text>()
  for a in [one, other] {
    for b in [one, other] {
      spoken = "{opening} Then {about(a, first)} because {about(b, second)}."
      minute = paragraphs(heard(spoken, hearing: hearing_of(gender: gender))).last() else ""
      expect (minute, minuted.get_or_insert(minute, spoken)) == (minute, spoken)
    }
  }
}

test "a statement about someone else never has the minute of one about its speaker" {
  (tag, other, gender) = each(
    ("A.", she, Gender.she),
    ("A.", he, Gender.he),
    ("MS ROE:", she, Gender.he),
    ("MR HALE:", he, Gender.she),
    ("MS ROE: / Q.", she, Gender.she),
  )

  expect_told_apart(tag, me, other, gender)
}

test "nor of one that's put to the witness" {
  (other, gender) = each((she, Gender.she), (he, Gender.he))
  expect_told_apart("{each("MS ROE:", "MR HALE:")} / Q.", you, other, gender)
}

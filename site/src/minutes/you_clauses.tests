// A "you" that opens a clause with nothing to announce it, as in "the statement you made".
import ../reporting/doubts { Meaning }
import ./cases { asked, expect_pastes_back, heard, paragraphs, unticked }
import ./lines { lines_of, progress_of }

test "a 'you' that opens a clause is 'she', and its verb is shifted" {
  (spoken, minute) = each(
    (
      "Do you stand by the statement you made?",
      "asked whether Ms Okafor stood by the statement she had made.",
    ),
    (
      "Did you keep the emails you sent yesterday?",
      "asked whether Ms Okafor had kept the emails she had sent on 2 March 2027.",
    ),
    (
      "Do you accept you probably missed 2 checks?",
      "asked whether Ms Okafor accepted she had probably missed 2 checks.",
    ),
    (
      "You say in your statement you never received it.",
      "said that Ms Okafor said in her statement she had never received it.",
    ),
    (
      "Is there anything you want to add?",
      "asked whether there was anything Ms Okafor wanted to add.",
    ),
    ("Is it right you joined in 2019?", "asked whether it was right Ms Okafor had joined in 2019."),
    (
      "The letter you received is at page 4.",
      "said that the letter Ms Okafor had received was at page 4.",
    ),
  )

  record = heard("Q. {spoken}")
  expect paragraphs(record) == ["Counsel {minute}"]
  expect progress_of(lines_of(record)).is_finished()
}

test "its verb is shifted whoever speaks, and isn't shifted again when it's pasted back" {
  minutes = paragraphs(
    heard(
      "MS ROE: I have the log. / Q. Do you stand by the statement you made? / "
        + "A. I never saw the letter you mentioned."
    )
  )

  expect minutes == [
    "Ms Roe said that she had the log.",
    "Ms Roe asked whether Ms Okafor stood by the statement she (Ms Okafor) had made.",
    "Ms Okafor replied that she had never seen the letter [you?] had mentioned.",
  ]

  expect_pastes_back(minutes)
  expect paragraphs(unticked("I never saw the letter you mentioned."))
    == ["Ms Okafor said that she had never seen the letter [you?] had mentioned."]
}

test "a 'you' that's an object is still 'her'" {
  (question, minute) = each(
    ("Did you want him to keep you informed?", "Ms Okafor had wanted him to keep her informed"),
    ("Did you know he saw you leave?", "Ms Okafor had known he had seen her leave"),
    ("Did you say he offered you help?", "Ms Okafor had said he had offered her help"),
    ("Did you say he promised you help?", "Ms Okafor had said he had promised her help"),
    ("Did you say he would allocate you work?", "Ms Okafor had said he would allocate her work"),
    ("Did you think he wanted you sacked?", "Ms Okafor had thought he had wanted her sacked"),
    ("Did the man behind you shout?", "the man behind Ms Okafor had shouted"),
  )

  expect paragraphs(heard("Q. {question}")) == ["Counsel asked whether {minute}."]
}

// Each "_" is a place where a clause may open.
const places = [
  "the door _",
  "the report _",
  "the safety checks _",
  "the job offer _",
  "the fire training _",
  "the hearing _",
  "any concerns _",
  "the one _",
  "the two _",
  "anything _",
  "anything else _",
  "all _",
  "on Ward B _",
  "it is right _",
  "it is likely _",
  "it is odd _",
  "Smith is certain _",
  "Smith was worried _",
  "the truth is _",
  "it turns out _",
  "Smith reminded them _",
  "Smith accepted _",
  "Smith will concede _",
  "Smith is suggesting _",
  "Smith denied _",
  "Smith noticed _",
  "it seems _",
]

const asides = ["", "never ", "probably ", "also just ", "in fact ", "sort of ", "at least "]

// What follows "you", and what follows "he".
const predicates = [
  ("made", "made"),
  ("checked on Monday", "checked on Monday"),
  ("missed 2 times", "missed 2 times"),
  ("signed and returned", "signed and returned"),
  ("wrote", "wrote"),
  ("relied on", "relied on"),
  ("want to add", "wants to add"),
  ("know", "knows"),
  ("have seen", "has seen"),
  ("are using", "is using"),
  ("didn't read", "didn't read"),
  ("and Smith ignored", "and Smith ignored"),
]

// "You" is named the first time, so it's the second that shows its case.
fn put_as_known(clause: Str) -> Text { asked("You knew that {clause}.") }

test "wherever a clause may open, one with 'you' is minuted as one with 'he' is" (
  aside: u8,
  predicate: u8,
) {
  between = asides[Int(aside) % asides.size]
  (after_you, after_he) = predicates[Int(predicate) % predicates.size]
  if after_you.starts_with("and") and not between.is_empty() { return }
  for place in places {
    with_you = put_as_known(place.replace("_", "you {between}{after_you}"))
    with_he = put_as_known(place.replace("_", "he {between}{after_he}"))
    expect with_you == with_he.replace(" he ", " she ")
  }
}

test "a verb after such a 'you' agrees with whoever that is" {
  (meaning, written) = each(
    (none, "[you?] were"),
    (some(Meaning.inquiry), "the Inquiry was"),
    (some(Meaning.person(:other("COUNSEL"))), "Counsel was"),
  )

  var record = heard("Q. Why? / A. The letter you are holding is the one you want.")
  if meaning is some(answer) { record.answer(1, 2, answer) }
  minute = paragraphs(record)[1]
  expect minute.starts_with("Ms Okafor replied that the letter {written} holding was the one ")
  expect minute.ends_with(" wanted.")
}

test "whatever completes its verb, an object 'you' is minuted as 'him' is" {
  (verb, completions) = each(
    ("keep", "informed|waiting|locked out|posted"),
    ("want", "sacked|moved|to go"),
    ("get", "sacked|help"),
    ("leave", "exhausted|stranded|alone"),
    ("find", "injured|locked in|asleep|work|shaken"),
    ("see", "leave|hit the door|attacked|sign it|running|last week"),
    ("hear", "shout|say it|complain"),
    ("watch", "work|sign it"),
    ("let", "go|have it|put it there"),
    ("make", "sign it|wait|do it"),
    ("help", "lift it|move"),
    ("offer", "help|work|advice|support"),
    ("give", "notice|signed copies|written advice"),
    ("promise", "overtime"),
    ("deny", "leave|access"),
    ("show", "records|written advice"),
    ("grant", "leave|overtime"),
    ("treat", "like a child|well"),
    ("know", "well|better"),
    ("escort", "to the ward|home"),
    ("sit opposite", "last night|twice"),
  )

  for lead in ["managers", "the manager would", "they did not", "he tried to"] {
    for completion in completions.split('|') {
      with_him = put_as_known("{lead} {verb} him {completion}")
      with_you = put_as_known("{lead} {verb} you {completion}")
      expect with_you == with_him.replace(" him ", " her ")
    }
  }
}

test "where 'you' may be either, a menu on the next word settles both" {
  (answer, written) = each(
    (none, "she [pushed?]"),
    (some(Meaning.past), "she had pushed"),
    (some(Meaning.unchanged), "her pushed"),
  )

  var record = heard("Q. You knew he saw you pushed.")
  if answer is some(meaning) { record.answer(0, 5, meaning) }
  expect paragraphs(record) == ["Counsel said that Ms Okafor had known he had seen {written}."]
}

test "'last' before a verb is passed over as 'first' is" {
  spoken = each(
    "When did you _ see him?",
    "Do you remember the day you _ saw him?",
    "Do you accept he _ checked it in May?",
    "I _ saw it in May.",
    "You had _ worked there in 2019.",
  )

  with_first = paragraphs(heard("Q. {spoken.replace("_", "first")}"))[0]
  expect paragraphs(heard("Q. {spoken.replace("_", "last")}"))
    == [with_first.replace("first", "last")]
}

test "'last' is still a verb where no other follows it" {
  expect paragraphs(heard("Q. Did it last? They last a year."))
    == ["Counsel asked whether it had lasted. Counsel added that they lasted a year."]
}

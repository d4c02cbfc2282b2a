// Questions that open with a phrase such as "which of the notes".
import ../reporting/hearing { capitalised }
import ./cases { asked, heard, is_right_or_quoted, paragraphs, unticked }
import ./lines { lines_of, progress_of }

test "a pronoun is moved in front of the auxiliary after a longer opening phrase" {
  (question, minute) = each(
    ("Who at the Trust did you tell?", "who at the Trust Ms Okafor had told"),
    ("Which side of the road were you on?", "which side of the road Ms Okafor had been on"),
    ("Which part of the report do you dispute?", "which part of the report Ms Okafor disputed"),
    (
      "Which of your colleagues would you have called?",
      "which of Ms Okafor’s colleagues she would have called",
    ),
    (
      "How many of the 12 residents did you not see yesterday?",
      "how many of the 12 residents Ms Okafor had not seen on 2 March 2027",
    ),
  )

  record = heard("Q. {question}")
  expect paragraphs(record) == ["Counsel asked {minute}."]
  expect progress_of(lines_of(record)).is_finished()
}

test "it's the same in plain testimony" {
  expect paragraphs(unticked("Which of the notes didn't he keep?"))
    == ["Ms Okafor asked which of the notes he had not kept."]
}

test "a noun or 'it' after the auxiliary is reported rightly, or else quoted" {
  (question, minute) = each(
    ("Which of the doors did the porter lock?", "which of the doors the porter had locked"),
    ("What day of the week was it?", "what day of the week it had been"),
  )

  expect is_right_or_quoted(question, minute)
}

test "nothing moves where the opening phrase is the subject" {
  (question, minute) = each(
    ("Which of the nurses did the audit?", "which of the nurses had done the audit"),
    ("Who at the Trust had the key?", "who at the Trust had had the key"),
    ("Which of the nurses called you?", "which of the nurses had called Ms Okafor"),
  )

  expect asked(question) == "Counsel asked {minute}."
}

test "an opening phrase with a clause in it is still quoted" {
  question = "Which of the notes you made did you keep?"
  expect asked(question) == "Counsel asked: “{question}”"
}

// Many of these hold a word that could be taken for a verb.
const phrases = [
  "who at the Trust",
  "which of the notes",
  "which one of a dozen forms",
  "how much of the work",
  "what part of his job",
  "whose copy of the report",
  "how many times a day",
  "to which of the nurses",
  "which of the safety checks on the ward",
  "which of the locked doors",
  "which of the reasons stated",
  "which of the steps required by the policy",
  "which of the issues affecting the ward",
  "which of the nurses and doctors",
  "which of the nurses on duty that night",
  "which of Mr Smith's notes",
  "which of the patients' records",
  "which of the days off",
]

// Each "_" is the subject.
const predicates = [
  "did _ tell",
  "didn't _ keep",
  "did _ probably unlock",
  "did _ and Smith lock",
  "do _ dispute",
  "were _ on",
  "are _ relying on",
  "had _ never seen",
  "have _ put in place",
  "would _ have called yesterday",
  "will _ say needed 2 checks",
]

test "before a pronoun, any opening phrase is minuted as 'which notes' is" {
  pronoun = each("I", "you", "he", "she", "we", "they")
  for predicate in predicates {
    rest = predicate.replace("_", pronoun)
    short = asked("Which notes {rest}?")
    expect short.starts_with("Counsel asked which notes ")
    for phrase in phrases {
      expect asked("{capitalised(phrase)} {rest}?") == short.replace("which notes", phrase)
    }
  }
}

test "'you' is 'she' after an opening phrase that has named her" {
  noun = each("colleagues", "safety concerns", "days off", "staff involved")
  expect asked("Which of your {noun} are you describing?")
    == "Counsel asked which of Ms Okafor’s {noun} she was describing."
}

const nouns = [
  "it",
  "Smith",
  "the porter",
  "the night team",
  "his wife",
  "that nurse",
  "anyone",
  "staff",
  "new staff",
  "care staff",
  "the man in charge",
  "the porter, as usual,",
]

test "no noun is left behind its auxiliary" {
  (spoken, minute) = each(
    ("did _ use", "had used"),
    ("did _ check", "had checked"),
    ("didn't _ open", "had not opened"),
    ("had _ locked", "had locked"),
    ("will _ use", "would use"),
    ("was _ guarding", "had been guarding"),
    ("was _ told to lock", "had been told to lock"),
    ("was _ at", "had been at"),
    ("was _ responsible for in May", "had been responsible for in May"),
  )

  for phrase in ["which of the doors", "which of his doors", "which doors on the ward"] {
    for noun in nouns {
      question = "{capitalised(phrase)} {spoken.replace("_", noun)}?"
      expect is_right_or_quoted(question, "{phrase} {noun} {minute}")
    }
  }
}

test "nor is one left there before an unlisted verb, or where the phrase asks when, where or how" {
  (question, minute) = each(
    ("Which of the plans did the Trust implement?", "which of the plans the Trust had implemented"),
    ("What day of the week was the inquest?", "what day of the week the inquest had been"),
    ("Which side of the road was the car?", "which side of the road the car had been"),
    ("What kind of a man was Smith?", "what kind of a man Smith had been"),
    ("How much of the day was the door open?", "how much of the day the door had been open"),
    ("Which of the wards was that?", "which of the wards that had been"),
  )

  expect is_right_or_quoted(question, minute)
}

test "a question isn't reordered round a clause or an aside" {
  phrase = each(
    "Which of the nurses who were on duty",
    "Which of the nurses that the porter called",
    "Which of the nurses the porter called",
    "Which of the nurses Smith called",
    "How many minutes after the alarm sounded",
    "Which of the nurses, if any,",
  )

  for rest in ["did you see", "did the porter see", "was he with", "have you, as manager, seen"] {
    expect asked("{phrase} {rest}?") == "Counsel asked: “{phrase} {rest}?”"
  }
}

test "whatever an opening phrase does or is, it stays the subject" {
  (spoken, minute) = each(
    ("did it", "had done it"),
    ("did the safety check", "had done the safety check"),
    ("did the night shift", "had done the night shift"),
    ("did the most work", "had done the most work"),
    ("did the work he ordered", "had done the work he had ordered"),
    ("did you a favour", "had done Ms Okafor a favour"),
    ("didn't do the audit", "had not done the audit"),
    ("had the key that the porter lost", "had had the key that the porter had lost"),
    ("had you down as absent", "had had Ms Okafor down as absent"),
    ("was the manager", "had been the manager"),
    ("was the first to sign in", "had been the first to sign in"),
    ("was the one he spoke to", "had been the one he had spoken to"),
    ("was difficult to work with", "had been difficult to work with"),
    ("was there the night before", "had been there the night before"),
    ("is you", "was Ms Okafor"),
    ("would administer medication", "would administer medication"),
    ("says the door was locked", "said the door had been locked"),
    ("said it was you", "had said it had been Ms Okafor"),
  )

  for phrase in [
    "which of the nurses",
    "who at the Trust",
    "which of the staff on the night shift",
  ] {
    expect asked("{capitalised(phrase)} {spoken}?") == "Counsel asked {phrase} {minute}."
  }
}

test "with no question mark it's quoted, as 'Who did you tell.' is" {
  rest = each("did you tell.", "would he have called.", "were they on!")
  for phrase in phrases {
    sentence = "{capitalised(phrase)} {rest}"
    expect asked(sentence) == "Counsel said: “{sentence}”"
  }

  expect asked("What Smith did he never knew.")
    == "Counsel said that what Smith had done he had never known."
  expect asked("What matters to the families is you left.")
    == "Counsel said that what mattered to the families was Ms Okafor had left."
}

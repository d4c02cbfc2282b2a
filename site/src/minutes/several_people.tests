// A "you" that's several people, where it would otherwise be answered as the witness.
import ../reporting/hearing { capitalised }
import ./cases { asked, expect_pastes_back, heard, paragraphs, unticked }
import ./lines { lines_of }

test "what's put to several people is quoted" {
  question = each(
    "Did either of you call the police?",
    "How many of you were there?",
    "Which of you called?",
    "Did you both see it?",
  )

  expect asked(question) == "Counsel asked: “{question}”"
  expect asked("Neither of you checked it.") == "Counsel said: “Neither of you checked it.”"
}

test "any other 'you' is still the witness" {
  (question, minute) = each(
    ("What was expected of you?", "what had been expected of Ms Okafor"),
    ("Did he give you two days?", "whether he had given Ms Okafor two days"),
    ("Did he tell you all the facts?", "whether he had told Ms Okafor all the facts"),
  )

  expect asked(question) == "Counsel asked {minute}."
}

test "a 'you' that's an open menu is still asked about" {
  expect paragraphs(unticked("Did either of you call?"))
    == ["Ms Okafor asked whether either of [you?] had called."]
}

test "a transcript with each kind of question is minuted, and comes back as it went in" {
  minutes = paragraphs(
    heard(
      "Q. Is that your signature on page 4? / A. It is. / Q. Which of the nurses did you call? / "
        + "A. I called the night nurse. / Q. Did the two of you discuss it? / A. No."
    )
  )

  expect minutes == [
    "Counsel asked whether that was Ms Okafor’s signature on page 4.",
    "Ms Okafor replied that it was.",
    "Counsel asked which of the nurses Ms Okafor had called.",
    "Ms Okafor replied that she had called the night nurse.",
    "Counsel asked: “Did the two of you discuss it?”",
    "Ms Okafor replied: “No.”",
  ]

  expect_pastes_back(minutes)
}

fn is_quoted(sentence: Str) -> Bool { asked(sentence).ends_with(": “{sentence}”") }

const parts = [
  "both", "either", "neither", "each", "all", "any", "some", "none", "many", "most", "several",
  "which", "the rest", "one", "the two", "3", "twenty-one", "half", "BOTH", "The Rest",
]

test "a part of 'you' is quoted wherever it stands" {
  shape = each(
    "_ left.",
    "Did _ see it?",
    "Why didn't _ call yesterday?",
    "Did he blame _?",
    "You say that _ had a key.",
    "If so, was it sent to _ in May?",
    "I think _'ve seen it.",
  )

  for part in parts {
    expect is_quoted(capitalised(shape.replace("_", "{part} of you")))
  }
}

test "'you both' is quoted where it opens a sentence, or follows a question's auxiliary" {
  shape = each(
    "_ saw it.",
    "And _ saw it.",
    "Well, _ saw it.",
    "Did _ see it?",
    "Didn't _ see it?",
    "Were _ there?",
    "So have _ read it?",
    "Why did _ leave?",
    "Who did _ tell?",
    "Which of the doors would _ have used?",
    "If it was locked, how could _ leave?",
  )

  for you in ["you both", "you all", "you two"] {
    expect is_quoted(capitalised(shape.replace("_", you)))
  }
}

test "a word of quantity near 'you' isn't enough" {
  sentence = each(
    "Did he ask too much of you?",
    "Is that a photo of you?",
    "Did either of your managers know?",
    "He gave you both keys.",
    "He had you two days a week.",
    "Did he have you all day?",
    "Did he say “both of you must go”?",
  )

  expect not is_quoted(sentence)
}

test "only a 'Q' turn's 'you' is quoted, and no choice of the clerk's reports it" {
  var record = heard("THE CHAIR: Did you both see it? / Q. Did you both see it?")
  record.set_quoted(1, false)
  expect paragraphs(record)
    == ["The Chair asked whether [you?] had both seen it.", "Counsel asked: “Did you both see it?”"]

  expect lines_of(record)[1].remark() is some(remark) and remark.contains("several people")
  record.give_turn(1, :witness)
  expect paragraphs(record)[1] == "Ms Okafor asked whether [you?] had both seen it."
}

// A "you" that's several people, where it would otherwise be answered as the witness.
import ./cases { asked, heard, paragraphs, unticked }

test "what's put to several people is quoted" {
  question = each(
    "Did either of you call the police?",
    "How many of you were there?",
    "Which of you called?",
    "Did you both see it?",
  )

  expect asked(question) == "Counsel asked: “{question}”"
  expect asked("Neither of you checked it.") == "Counsel said: “Neither of you checked it.”"
}

test "any other 'you' is still the witness" {
  (question, minute) = each(
    ("What was expected of you?", "what had been expected of Ms Okafor"),
    ("Did he give you two days?", "whether he had given Ms Okafor two days"),
    ("Did he tell you all the facts?", "whether he had told Ms Okafor all the facts"),
  )

  expect asked(question) == "Counsel asked {minute}."
}

test "a 'you' that's an open menu is still asked about" {
  expect paragraphs(unticked("Did either of you call?"))
    == ["Ms Okafor asked whether either of [you?] had called."]
}

test "a transcript with each kind of question is minuted, and comes back as it went in" {
  minutes = paragraphs(
    heard(
      "Q. Is that your signature on page 4? / A. It is. / Q. Which of the nurses did you call? / "
        + "A. I called the night nurse. / Q. Did the two of you discuss it? / A. No."
    )
  )

  expect minutes == [
    "Counsel asked whether that was Ms Okafor’s signature on page 4.",
    "Ms Okafor replied that it was.",
    "Counsel asked which of the nurses Ms Okafor had called.",
    "Ms Okafor replied that she had called the night nurse.",
    "Counsel asked: “Did the two of you discuss it?”",
    "Ms Okafor replied: “No.”",
  ]

  expect paragraphs(unticked(minutes.join("\n\n"))).map(it => it.replace("[Minutes?] ", ""))
    == minutes
}

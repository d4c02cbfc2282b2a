// Questions that open with a phrase such as "which of the notes".
import ./cases { asked, heard, is_right_or_quoted, paragraphs, unticked }
import ./lines { lines_of, progress_of }

test "a pronoun is moved in front of the auxiliary after a longer opening phrase" {
  (question, minute) = each(
    ("Who at the Trust did you tell?", "who at the Trust Ms Okafor had told"),
    ("Which side of the road were you on?", "which side of the road Ms Okafor had been on"),
    ("Which part of the report do you dispute?", "which part of the report Ms Okafor disputed"),
    (
      "Which of your colleagues would you have called?",
      "which of Ms Okafor’s colleagues she would have called",
    ),
    (
      "How many of the 12 residents did you not see yesterday?",
      "how many of the 12 residents Ms Okafor had not seen on 2 March 2027",
    ),
  )

  record = heard("Q. {question}")
  expect paragraphs(record) == ["Counsel asked {minute}."]
  expect progress_of(lines_of(record)).is_finished()
}

test "it's the same in plain testimony" {
  expect paragraphs(unticked("Which of the notes didn't he keep?"))
    == ["Ms Okafor asked which of the notes he had not kept."]
}

test "a noun or 'it' after the auxiliary is reported rightly, or else quoted" {
  (question, minute) = each(
    ("Which of the doors did the porter lock?", "which of the doors the porter had locked"),
    ("What day of the week was it?", "what day of the week it had been"),
  )

  expect is_right_or_quoted(question, minute)
}

test "nothing moves where the opening phrase is the subject" {
  (question, minute) = each(
    ("Which of the nurses did the audit?", "which of the nurses had done the audit"),
    ("Who at the Trust had the key?", "who at the Trust had had the key"),
    ("Which of the nurses called you?", "which of the nurses had called Ms Okafor"),
  )

  expect asked(question) == "Counsel asked {minute}."
}

test "an opening phrase with a clause in it is still quoted" {
  question = "Which of the notes you made did you keep?"
  expect asked(question) == "Counsel asked: “{question}”"
}

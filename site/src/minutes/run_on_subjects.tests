// Questions with a clause that nothing announces, as in "Was the door you used locked?".
import ./cases { heard, paragraphs, unticked }

fn asked(question: Str) -> Text { paragraphs(heard("Q. {question}"))[0] }

test "a question is quoted if its subject runs on into a clause" {
  question = each(
    "Who was the person you reported to?",
    "Who was the person he reported to?",
    "When was the last time you checked it?",
    "Was the training you received adequate?",
    "Did the nurse you called come?",
    "Was the door you used locked?",
    "What was the first thing you did?",
  )

  expect asked(question) == "Counsel asked: “{question}”"
  expect paragraphs(unticked(question)) == ["Ms Okafor asked: “{question}”"]
}

test "a question whose clause comes later is reported rightly, or else quoted" {
  expect asked("Is this the statement you made?")
    == "Counsel asked: “Is this the statement you made?”"
  expect asked("Was that the last time you saw him?")
    == "Counsel asked whether that had been the last time Ms Okafor had seen him."
  expect asked("Was the door locked when you left?")
    == "Counsel asked whether the door had been locked when Ms Okafor had left."
}

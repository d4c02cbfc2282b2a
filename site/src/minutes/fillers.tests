// Fillers, such as "um" and "you know", are left out of the minutes.
import ./cases { asked, heard, paragraphs, unticked }
import ./lines { lines_of, progress_of }

// The minute of one of the witness's answers.
fn answered(answer: Str) -> Text { paragraphs(heard("A. {answer}"))[0] }

test "a filler at either end goes with its comma, and leaves nothing to decide" {
  (spoken, minute) = each(
    ("Um, the door was locked.", "the door had been locked"),
    ("I mean, I did my best.", "she had done her best"),
    ("I locked it, you know.", "she had locked it"),
    ("Um, well, I left at 9.", "she had left at 9"),
    ("Um, I mean, you know, Smith left, er, erm.", "Smith had left"),
    ("UH, I left yesterday, um.", "she had left on 2 March 2027"),
  )

  expect answered(spoken) == "Ms Okafor said that {minute}."
  expect progress_of(lines_of(heard("A. {spoken}"))).open_doubts == 0
}

test "what follows an opening filler opens the sentence" {
  expect asked("Um, did you check it?") == "Counsel asked whether Ms Okafor had checked it."
  expect asked("You know, you signed your name.")
    == "Counsel said that Ms Okafor had signed her name."
  expect answered("Um, but I left.") == "But Ms Okafor said that she had left."
  expect paragraphs(unticked("(Um, I left, you know.)")) == ["(Ms Okafor said that she had left.)"]
}

test "the same words stay where they aren't fillers" {
  (spoken, minute) = each(
    ("As you know, I left.", "as [you?] knew, she had left"),
    ("It was Smith, I mean, Jones.", "it had been Smith, she meant, Jones"),
    ("It was Smith, I mean.", "it had been Smith, she meant"),
    ("I phoned the ward, ER, and the office.", "she had phoned the ward, ER, and the office"),
    ("ER, the ward and the office knew.", "ER, the ward and the office had known"),
    ("I saw the nurse, Um.", "she had seen the nurse, Um"),
    ("You know I left.", "[you?] knew she had left"),
    (`I wrote "Um, no, er, never".`, `she had written "Um, no, er, never"`),
  )

  expect answered(spoken) == "Ms Okafor said that {minute}."
  expect asked("What kind of alarm did you have?")
    == "Counsel asked what kind of alarm Ms Okafor had had."
}

test "'sort of' and 'kind of' are hedges, and survive" {
  hedge = each("sort of", "kind of")
  expect answered("It was, {hedge}, a threat.")
    == "Ms Okafor said that it had been, {hedge}, a threat."
  expect answered("Um, {hedge}, I knew.") == "Ms Okafor said that {hedge}, she had known."
  expect answered("I knew, {hedge}, you know.") == "Ms Okafor said that she had known, {hedge}."
}

test "a sentence that would be quoted without its fillers is quoted with them" {
  answer = each("Um.", "Um, er.", "Er, yes.", "Yes, you know.", "Um, because I was late.")
  expect answered(answer) == "Ms Okafor said: “{answer}”"
  expect asked("You checked it, um, didn't you?")
    == "Counsel asked: “You checked it, um, didn't you?”"
  expect asked("Um, you both saw it.") == "Counsel said: “Um, you both saw it.”"
}

test "a sentence that's nothing but fillers keeps them" {
  expect answered("You know.") == "Ms Okafor said that [you?] knew."
  expect answered("Well, you know.") == "Ms Okafor said that [you?] knew."
}

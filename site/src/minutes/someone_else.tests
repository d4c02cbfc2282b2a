// A "she" that was spoken can be told from one that stands for the speaker.
import ./cases { answered, asked, heard, paragraphs, unticked }
import ./lines { lines_of, progress_of }

test "an accusation doesn't read as an admission, and comes back as it went in" {
  minutes = paragraphs(heard("Q. Who gave the dose? / A. She gave it."))
  expect minutes == [
    "Counsel asked who had given the dose.",
    "Ms Okafor replied that she (not Ms Okafor) had given it.",
  ]

  expect paragraphs(unticked(minutes.join("\n\n"))).map(it => it.replace("[Minutes?] ", ""))
    == minutes
}

test "someone who shares the speaker's pronoun is told from her, with nothing to decide" {
  (spoken, minute) = each(
    ("It was her fault.", "it had been her (not Ms Okafor’s) fault"),
    ("She lost her keys.", "she (not Ms Okafor) had lost her keys"),
    ("Mrs Smith cut her wrist.", "Mrs Smith had cut her (not Ms Okafor’s) wrist"),
    ("Mrs Smith cut my wrist.", "Mrs Smith had cut her (Ms Okafor’s) wrist"),
  )

  expect answered(spoken) == "Ms Okafor said that {minute}."
  expect paragraphs(unticked(spoken)) == ["Ms Okafor said that {minute}."]
  expect progress_of(lines_of(heard("A. {spoken}"))).open_doubts == 0
}

test "it goes by whoever's turn it is" {
  expect paragraphs(heard("MR HALE: He was drunk. / MR HALE: She was drunk.")) == [
    "Mr Hale said that he (not Mr Hale) had been drunk.",
    "Mr Hale said that she had been drunk.",
  ]
}

test "nothing is marked where nobody could be mistaken, or in a question or a quotation" {
  (spoken, minute) = each(
    ("I gave it.", "she had given it"),
    ("He gave it.", "he had given it"),
    ("She told me to leave.", "she had told her (Ms Okafor) to leave"),
    ("I told Mrs Smith.", "she had told Mrs Smith"),
    (`The nurse said "she fell".`, `the nurse had said "she fell"`),
  )

  expect answered(spoken) == "Ms Okafor said that {minute}."
  expect asked("Did she give it?") == "Counsel asked whether she had given it."
  expect answered("Did she give it?") == "Ms Okafor asked whether she had given it."
  expect answered("Did Mrs Smith cut my wrist?")
    == "Ms Okafor asked whether Mrs Smith had cut her wrist."
}

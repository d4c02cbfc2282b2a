// A filler in mid-sentence stays unless it's known to be safe, and garbles no question.
import ./cases { answered, is_right_or_quoted }

test "a filler that may part a denial, or mark a correction, stays with its commas" {
  (spoken, minute) = each(
    ("No, um, first aid was given.", "no, um, first aid had been given"),
    ("No, um, 999 call was made.", "no, um, 999 call had been made"),
    ("I gave him 5 mg, er, 10 mg.", "she had given him 5 mg, er, 10 mg"),
    ("It was before, er, after lunch.", "it had been before, er, after lunch"),
    ("I turned it on, er, off.", "she had turned it on, er, off"),
    (
      "I saw him yesterday, er, this morning.",
      "she had seen him on 2 March 2027, er, on the morning of 3 March 2027",
    ),
    ("No, um, I didn't.", "no, she had not"),
    ("I went to the, erm, office.", "she had gone to the office"),
  )

  expect answered(spoken) == "Ms Okafor said that {minute}."
}

test "a pause doesn't garble a question" {
  (question, reported) = each(
    ("Which one did, um, you use?", "which one Ms Okafor had used"),
    ("Where on the ward, um, did you find him?", "where on the ward Ms Okafor had found him"),
    ("Do you accept you, um, got it wrong?", "whether Ms Okafor accepted she had got it wrong"),
  )

  expect is_right_or_quoted(question, reported)
}

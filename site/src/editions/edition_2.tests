import ../minutes/cases { unticked }
import ../minutes/lines { lines_of }
import ../reporting/corrections { Correction }
import ../reporting/doubts { Meaning }
import ../reporting/minuted { whole_sentence }
import ./reopening { downloaded, reopened_from, rewording }

// The minute of a sentence that edition 1 saved with these decisions.
fn from_edition_1(spoken: Str, answers: [(Int, Meaning)], corrections: [Correction] = []) -> Text {
  var record = unticked(spoken)
  for (at, meaning) in answers { record.answer(0, at, meaning) }
  record.correct(0, corrections)
  lines_of(reopened_from(1, record))[0].minute?.text else ""
}

test "the decisions on a numbered sentence stay with their words" {
  (label, size, frame) = each(("12.", 2, 2), ("1.2", 1, 0), ("(a)", 3, 1))
  answers = [(size, Meaning.body), (size + 2, Meaning.others)]
  corrections = [
    rewording(frame, "Ms Okafor said that", "Ms Okafor accepted that", is_frame: true),
    rewording(size + 3, "had left", "had gone"),
  ]

  expect from_edition_1("{label} We know we left.", answers, corrections: corrections)
    == "{label} Ms Okafor accepted that the Trust knew they had gone."
}

test "a label that the clerk had moved by hand is written once" {
  var corrections = [(0, "("), (1, "a"), (2, ")")].map(((at, text)) => rewording(at, text, ""))
  corrections.push(rewording(1, "Ms Okafor said that", "(a) Ms Okafor said that", is_frame: true))
  expect from_edition_1("(a) I left.", [], corrections: corrections)
    == "(a) Ms Okafor said that she had left."
}

test "earlier work that was left as minutes isn't shifted unasked" {
  sentence = "Ms Okafor said that she would ring me."
  expect downloaded(reopened_from(0, unticked(sentence))).ends_with("\n[Minutes?] {sentence}\n")

  // Edition 1 gave this answer to every converted sentence of still earlier work.
  expect from_edition_1(sentence, [(whole_sentence, :spoken)]) == "[Minutes?] {sentence}"
}

test "the decisions after a word that's now taken apart differently stay with their words" {
  (lead, size, minuted) = each(
    ("After IT's call", 4, "after IT's call"),
    ("I dunno if", 3, "she did not know if"),
    ("As is my wont,", 6, "as was her wont,"),
    ("I wont say", 4, "she would not say"),
  )

  answers = [(size, Meaning.body), (size + 2, Meaning.others)]
  corrections = [rewording(size + 3, "had left", "had gone"), rewording(size + 4, ".", "!")]
  expect from_edition_1("{lead} we know we left", answers, corrections: corrections)
    == "Ms Okafor said that {minuted} the Trust knew they had gone!"
}

test "edition 2's decisions stay on their words" {
  var record = unticked("1.2 We know we left.")
  record.answer(0, 2, :body)
  expect reopened_from(2, record) == record
}

// A short "'s" or "'d" gets the verb that it stands for, or else a menu.
import ./cases { answered, heard, paragraphs }

// Its minute with the menu on its second word open, and then with each answer.
fn readings(answer: Str) -> List<Text> {
  var record = heard("A. {answer}"), minutes = paragraphs(record)
  record.answer(0, 1, :past)
  minutes.append(paragraphs(record))
  record.answer(0, 1, :present)
  minutes.append(paragraphs(record))
  minutes.map(minute => "{minute.trim_prefix("Ms Okafor said that ")}")
}

test "an 's that may be 'is' or 'has' is a menu" {
  (spoken, minute) = each(
    ("He's owed an apology.", "he _ owed an apology."),
    ("He's allowed no visitors.", "he _ allowed no visitors."),
    ("She's no family.", "she (not Ms Okafor) _ no family."),
  )

  expect readings(spoken) == ["['s?]", "had", "was"].map(verb => minute.replace("_", verb))
}

test "a short form that the words settle has no menu" {
  (spoken, minute) = each(
    ("I'd no idea.", "she had had no idea"),
    ("I went to my mother's the day before.", "she had gone to her mother's the day before"),
    ("He's been told.", "he had been told"),
    ("My mother's a nurse.", "her mother was a nurse"),
    ("I'd leave.", "she would leave"),
  )

  expect answered(spoken) == "Ms Okafor said that {minute}."
}

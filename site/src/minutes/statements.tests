// The opening words, suppositions, and the "here" and "now" of a witness's statement.
import ./cases { answered, heard, offered }

test "an opening word goes, stands before the frame, or stays in its phrase" {
  (spoken, minute) = each(
    ("Okay, I left.", "Ms Okafor said that she had left."),
    ("Yet I stayed.", "Yet Ms Okafor said that she had stayed."),
    ("So many residents fell.", "Ms Okafor said that so many residents had fallen."),
  )

  expect answered(spoken) == minute
}

test "the past tense of a supposition isn't shifted" {
  (spoken, minute) = each(
    ("I wish I knew.", "she wished she knew"),
    ("If I were the manager, I would close it.", "if she were the manager, she would close it"),
  )

  expect answered(spoken) == "Ms Okafor said that {minute}."
}

test "after a preposition, the readings of 'now' and 'here' bring none of their own" {
  expect offered(heard("A. I kept it until now."), 0) == ["the time of the hearing", "then", "now"]
  expect offered(heard("A. I walked from here."), 0) == ["the hearing", "there"]
}

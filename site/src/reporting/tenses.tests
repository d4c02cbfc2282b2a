import ../reading/words { words_of }
import ./doubts { Meaning }
import ./pieces { pieces_of, text_of }

fn shifted(sentence: Str, answer: Meaning? = none) -> Text {
  words = words_of(sentence)
  var draft = Draft {}
  if answer is some(meaning) { draft.answers = Map.of(words, word => (word.at, meaning)) }
  shift_tenses(edit draft, words, Map())
  text_of(pieces_of(words, draft))
}

test "the present becomes the past" {
  expect shifted("He knows it is late and they are going.")
    == "He knew it was late and they were going."
  expect shifted("He has left and doesn't have it.") == "He had left and did not have it."
  expect shifted("He won't go, but they can and may.")
    == "He would not go, but they could and might."
}

test "the past becomes the past perfect, with its adverbs in their places" {
  (spoken, expected) = each(
    ("He wrote and they replied.", "He had written and they had replied."),
    ("He probably never saw it.", "He had probably never seen it."),
    ("It wasn't badly damaged.", "It had not been badly damaged."),
    ("It was never checked.", "It had never been checked."),
    ("He didn't stop or check the valve.", "He had not stopped or checked the valve."),
    ("He didn't try to stop and check it.", "He had not tried to stop and check it."),
    ("He had no idea what they did.", "He had had no idea what they had done."),
    ("He didn't.", "He had not."),
    ("He sort of knew.", "He had sort of known."),
    ("Only then did he call.", "Only then had he called."),
    (
      "He left, nor did he see it, nor was he told.",
      "He had left, nor had he seen it, nor had he been told.",
    ),
  )

  expect shifted(spoken) == expected
}

test "what can go no further back is left" {
  sentence = each(
    "He had already written.",
    "They would go, could stay and should have asked.",
    "He used to work there.",
    "He must not go, and must have known.",
    "He need not have worried.",
    "If he knew, he would say.",
  )

  expect shifted(sentence) == sentence
}

test "a contraction is read by the verb that follows it" {
  expect shifted("It's late and he's been told.") == "It was late and he had been told."
  expect shifted("He'd gone, and they'd follow.") == "He had gone, and they would follow."
  expect shifted("They ain't going.") == "They were not going."
}

test "a verb with two readings waits for the clerk" {
  expect shifted("They never read it.") == "They never [read?] it."
  expect shifted("They never read it.", answer: :past) == "They had never read it."
  expect shifted("They never read it.", answer: :present) == "They never read it."
  expect shifted("It's broken.") == "It ['s?] broken."
  expect shifted("It's broken.", answer: :past) == "It had broken."
  expect shifted("He lies.", answer: :untruth) == "He lied."
  expect shifted("They must go.", answer: :obligation) == "They had to go."
  expect shifted("He saw a van and a car parked.", answer: :unchanged)
    == "He had seen a van and a car parked."
}

test "a past perfect isn't shifted again when words come between its parts" {
  sentence = each("He had twice written.", "He had by then left.", "Had Smith known, he would go.")
  expect shifted(sentence) == sentence
}

test "an aside inside a verb group makes no difference to how it's shifted" {
  aside = each(
    " yet",
    " once",
    " twice",
    " by then",
    " at that point",
    " at any time",
    " in fact",
    " on two occasions",
    " at first",
    " more or less",
    ", however,",
    ", of course,",
  )

  for (spoken, expected) in [
    ("had never_ written", "had never_ written"),
    ("has not_ checked", "had not_ checked"),
    ("did not_ see", "had not_ seen"),
    ("does not_ know", "did not_ know"),
    ("will not_ publish", "would not_ publish"),
  ] {
    expect shifted("He {spoken.replace("_", aside)} it.") == "He {expected.replace("_", aside)} it."
  }
}

test "'had' and 'did' are still shifted when they're verbs by themselves" {
  expect shifted("He had each pump checked.") == "He had had each pump checked."
  expect shifted("He had at that point no idea.") == "He had had at that point no idea."
  expect shifted("He did much work.") == "He had done much work."
}

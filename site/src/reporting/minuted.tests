import ./helpers { minuted }

test "minutes aren't shifted again when something comes before the speaker" {
  sentence = each(
    "In reply, Ms Okafor said that it was late.",
    "[12] Ms Okafor said that it was late.",
    "Finally, she said that it was late.",
  )

  expect minuted(sentence) == "[Minutes?] {sentence}"
}

test "a sentence that reports the speaker is never shifted unasked, however it's led into" {
  lead = each("", "Asked why, ", "In reply, ", "(a) ", "(12) ", "[12] ", "12 ", "1.2 ", "• ")
  for speaker in ["Ms Okafor", "Ms Okafor, the manager,", "Okafor", "the witness", "she"] {
    for verb in ["said that", "then said", "asked if", "insisted that", "conceded", "told him"] {
      sentence = "{lead}{speaker} {verb} the ward was closed."
      expect minuted(sentence).ends_with(" {verb} the ward was closed.")
    }
  }
}

test "'Ms Okafor said that she would ring me' doesn't pass as finished minutes" {
  expect minuted("Ms Okafor said that she would ring me.")
    == "[Minutes?] Ms Okafor said that she would ring me."
  expect minuted("Ms Okafor said that she was ill.") == "Ms Okafor said that she was ill."
}

import ./helpers { minuted }

test "minutes aren't shifted again when something comes before the speaker" {
  sentence = each(
    "In reply, Ms Okafor said that it was late.",
    "1.2 Ms Okafor said that it was late.",
    "Finally, she said that it was late.",
  )

  expect minuted(sentence) == "[Minutes?] {sentence}"
}

import ./helpers { hearing_of, minuted }
import ./report { report }

test "minutes aren't shifted again when something comes before the speaker" {
  sentence = each(
    "In reply, Ms Okafor said that it was late.",
    "[12] Ms Okafor said that it was late.",
    "Finally, she said that it was late.",
  )

  expect minuted(sentence) == "[Minutes?] {sentence}"
}

test "a sentence that reports the speaker is never shifted unasked, however it's led into" {
  lead = each("", "Asked why, ", "In reply, ", "(a) ", "(12) ", "[12] ", "12 ", "1.2 ", "• ")
  for speaker in ["Ms Okafor", "Ms Okafor, the manager,", "Okafor", "the witness", "she"] {
    for verb in ["said that", "then said", "asked if", "insisted that", "conceded", "told him"] {
      sentence = "{lead}{speaker} {verb} the ward was closed."
      expect minuted(sentence).ends_with(" {verb} the ward was closed.")
    }
  }
}

test "'Ms Okafor said that she would ring me' doesn't pass as finished minutes" {
  expect minuted("Ms Okafor said that she would ring me.")
    == "[Minutes?] Ms Okafor said that she would ring me."
  expect minuted("Ms Okafor said that she was ill.") == "Ms Okafor said that she was ill."
}

test "no first or second person passes as the speaker's minutes, whatever the frame" {
  frame = each(
    "Ms Okafor said that",
    "Ms. Okafor added that",
    "But Ms Okafor explained that",
    "Ms Okafor said:",
    "Ms Okafor asked whether",
    "Ms Okafor asked why",
    "1.2 Ms Okafor said that",
  )

  for rest in [
    "I was late", "I'm late", "she rang me", "my car was late", "it was mine", "it hurt myself",
    "we were late", "she rang us", "our car was late", "it was ours", "it hurt ourselves",
    "you were late", "your car was late", "it was yours", "it hurt yourself", `"no" upset me`,
  ] {
    sentence = "{frame} {rest}."
    expect minuted(sentence) == "[Minutes?] {sentence}"
    expect minuted("[Minutes?] {sentence}") == "[Minutes?] {sentence}"
  }
}

test "a first or second person in a quotation or a name raises no doubt" {
  hearing = Hearing { ..hearing_of(), speaker: each("Ms Okafor", "Witness I") }
  for rest in [
    `he had said "ring me"`,
    "[we?] had left",
    "Your Honour was right",
    "US staff had left",
    "Part I was late",
    "Dr I. Rao had left",
    "the mine was shut",
    "she ({hearing.speaker}) had left",
  ] {
    sentence = "{hearing.speaker} said that {rest}."
    expect report(sentence, Context { hearing }).text == sentence
  }
}

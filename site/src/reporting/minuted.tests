import ./doubts { Meaning }
import ./helpers { hearing_of, minute_answering, minuted, tossed }
import ./report { report }

test "minutes aren't shifted again when something comes before the speaker" {
  sentence = each(
    "In reply, Ms Okafor said that it was late.",
    "[12] Ms Okafor said that it was late.",
    "Finally, she said that it was late.",
  )

  expect minuted(sentence) == "[Minutes?] {sentence}"
}

test "a sentence that reports the speaker is never shifted unasked, however it's led into" {
  lead = each("", "Asked why, ", "In reply, ", "(a) ", "(12) ", "[12] ", "12 ", "1.2 ", "• ")
  for speaker in ["Ms Okafor", "Ms Okafor, the manager,", "Okafor", "the witness", "she"] {
    for verb in ["said that", "then said", "asked if", "insisted that", "conceded", "told him"] {
      sentence = "{lead}{speaker} {verb} the ward was closed."
      expect minuted(sentence).ends_with(" {verb} the ward was closed.")
    }
  }
}

test "'Ms Okafor said that she would ring me' doesn't pass as finished minutes" {
  expect minuted("Ms Okafor said that she would ring me.")
    == "[Minutes?] Ms Okafor said that she would ring me."
  expect minuted("Ms Okafor said that she was ill.") == "Ms Okafor said that she was ill."
}

test "no first or second person passes as the speaker's minutes, whatever the frame" {
  frame = each(
    "Ms Okafor said that",
    "Ms. Okafor added that",
    "But Ms Okafor explained that",
    "Ms Okafor said:",
    "Ms Okafor asked whether",
    "Ms Okafor asked why",
    "1.2 Ms Okafor said that",
  )

  for rest in [
    "I was late", "I'm late", "she rang me", "my car was late", "it was mine", "it hurt myself",
    "we were late", "she rang us", "our car was late", "it was ours", "it hurt ourselves",
    "you were late", "your car was late", "it was yours", "it hurt yourself", `"no" upset me`,
  ] {
    sentence = "{frame} {rest}."
    expect minuted(sentence) == "[Minutes?] {sentence}"
    expect minuted("[Minutes?] {sentence}") == "[Minutes?] {sentence}"
  }
}

test "a first or second person in a quotation or a name raises no doubt" {
  hearing = Hearing { ..hearing_of(), speaker: each("Ms Okafor", "Witness I") }
  for rest in [
    `he had said "ring me"`,
    "[we?] had left",
    "Your Honour was right",
    "US staff had left",
    "Part I was late",
    "Dr I. Rao had left",
    "the mine was shut",
    "she ({hearing.speaker}) had left",
  ] {
    sentence = "{hearing.speaker} said that {rest}."
    expect report(sentence, Context { hearing }).text == sentence
  }
}

test "minutes that are pasted back in are left as they are" {
  sentence = each(
    "Ms Okafor said that she knew that the pump was old.",
    "But ms okafor asked whether it was safe.",
    "Ms Okafor said: “Yes.”",
    "[She?] said that it was late.",
    "Ms Okafor accepted that it was late.",
  )

  expect minuted(sentence) == sentence
}

test "minutes are left however the speaker's name is punctuated, and whatever follows 'said'" {
  name = each("Ms Okafor", "Ms. Okafor", "MS OKAFOR", "3. Ms. Okafor", "But Ms Okafor")
  for frame in [
    "said", "said that", "added,", "asked if", "asked whether", "then said that", "also explained",
    "told the Chair that", "denied that", "said to Your Honour that",
  ] {
    sentence = "{name} {frame} the ward was closed."
    expect minuted(sentence) == sentence
  }
}

test "the page's own minute is left, whatever the speaker is called" {
  speaker =
    each("", "Dr. J.R. Rao", "So Yeon", "Jo (nurse)", "Tom Lee Jr.", "Witness 3", "[X]", "Éa")
  context = Context { hearing: Hearing { ..hearing_of(), speaker } }
  for spoken in ["I am unwell.", "But I am unwell.", "12. Is it late?", "Thank you."] {
    first = report(spoken, context).text
    expect report(first, context).text == first
  }
}

test "a 'Your' in a name doesn't make minutes into testimony" {
  expect minuted("She said that Your Honour was right.")
    == "[She?] said that Your Honour was right."
}

test "the clerk says whether 'She said that' is minutes or testimony about someone else" {
  sentence = "She added that it was late."
  expect minuted(sentence) == "[She?] added that it was late."
  expect minuted(sentence, answer: :minuted) == sentence
  expect minuted(sentence, answer: :spoken)
    == "Ms Okafor said that she (not Ms Okafor) had added that it had been late."
  expect minuted("She said that mine workers knew.") == "[She?] said that mine workers knew."
  expect minuted(`She said: “a " was you “”`).starts_with("[She?] said:")
  expect minuted("She said that I knew.")
    == "Ms Okafor said that she had said that she (Ms Okafor) had known."
}

test "the clerk is asked about any other sentence that could be minutes" {
  (sentence, converted) = each(
    ("She said she was unwell.", "she (not Ms Okafor) had said she had been unwell."),
    ("She then asked if it was shut.", "she (not Ms Okafor) had then asked if it had been shut."),
    ("Mrs Okafor said it was late.", "Mrs Okafor had said it had been late."),
    ("Ms Grace Okafor said that it was.", "Ms Grace Okafor had said that it had been."),
    ("The witness said that it was late.", "the witness had said that it had been late."),
    ("Ms Okafor was unwell.", "Ms Okafor had been unwell."),
  )

  expect minuted(sentence) == "[Minutes?] {sentence}"
  expect minuted("[Minutes?] {sentence}") == "[Minutes?] {sentence}"
  for (answer, expected) in [
    (Meaning.minuted, sentence),
    (Meaning.spoken, "Ms Okafor said that {converted}"),
    (Meaning.past, "[Minutes?] {sentence}"),
  ] {
    var context = Context { hearing: hearing_of() }
    context.answers[whole_sentence] = answer
    expect report(sentence, context).text == expected
  }
}

test "testimony about what someone else said is converted without asking" {
  sentence = each(
    "She said nothing.",
    "She agreed and left.",
    "She said I was late.",
    "He said it was late.",
    "Mr Reid said it was late.",
    "Mr Okafor told me it was late.",
  )

  expect report(sentence, Context { hearing: hearing_of() }).style == :reported
}

test "minutes that open with a pronoun keep even their contractions" {
  rest = each("added that she had seen the Trust’s not.", "said that it's late, and didn't go.")
  expect minuted("She {rest}") == "[She?] {rest}"
  expect minuted("12. But she {rest}") == "12. But [she?] {rest}"
  expect minuted("12. But she {rest}", answer: :minuted) == "12. But she {rest}"
}

test "converting the minutes changes nothing more" (picks: List<u8>, meaning: Meaning) {
  first = minute_answering("I saw {tossed(picks)}", meaning, place: each(0, 1)).text
  expect minute_answering(first, :minuted).text == first
}

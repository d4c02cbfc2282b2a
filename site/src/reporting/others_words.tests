// Someone else's words, with quotation marks or without, are never shifted as the witness's own.
import ./helpers { minuted }

test "a nested quotation is untouched" {
  expect minuted(`He told me, "We won't be here tomorrow, I promise."`)
    == `Ms Okafor said that he had told her, "We won't be here tomorrow, I promise."`
}

test "a nested quotation is untouched, however it opens" {
  quotation = each(
    `,"£40 is what I want today"`,
    ` 'cause of death is unknown, I will check tomorrow'`,
    ` ‘ I will go tomorrow ’`,
    ` ”I will go tomorrow”`,
  )

  expect minuted("He said{quotation}.") == "Ms Okafor said that he had said{quotation}."
}

test "a nested quotation is untouched to its very end" {
  quotation = each(
    `'the drivers' rota is 'wrong' and I will fix it'`,
    `"the 6" pipe is "fine" and I will go tomorrow"`,
    `'a cup o' tea is what I want today'`,
  )

  expect minuted("He said {quotation}.") == "Ms Okafor said that he had said {quotation}."
}

test "the witness's words between 'yes' and a later owner aren't left as if they were quoted" {
  sentence = "He said 'yes' and I checked the patients' notes."
  expect minuted(sentence) == "Ms Okafor said: “{sentence}”"
  expect minuted("He said 'the boys' coats are wet' and I left.")
    == "Ms Okafor said that he had said 'the boys' coats are wet' and she had left."
}

test "whichever marks could end a quotation, its words and the witness's are never mixed" {
  (open, close) = each(("'", "'"), ("‘", "’"), ("\"", "\""), ("“", "”"))
  (inner, owner) =
    ("{open}wrong{close}", "the {if open is "'" | "‘" { "boys" } else { "6" }}{close}")
  for held in ["yes", "4", "no", "I ran", "I want {owner} pipe", "{owner} pipe is {inner} for us"] {
    for rest in [
      "it",
      "{owner} pipe",
      owner,
      "{inner} on {owner} pipe",
      "{open}{owner} pipe{close}",
    ] {
      quotation = "{open}{held}{close}"
      sentence = "He said {quotation} and I saw {rest}."
      text = minuted(sentence)
      expect text == "Ms Okafor said that he had said {quotation} and she had seen {rest}."
        or text == "Ms Okafor said: “{sentence}”"
    }
  }
}

test "a quotation that only one mark could end, or that one surely does, is still reported" {
  said = each(
    "'yes'",
    "'no' to the boys' mother",
    "'yes', not 'no', to the boys' mother",
    "'the boys' and the girls' coats are wet'",
    `"4", "5" or "no"`,
  )

  expect minuted("He said {said} and I left.")
    == "Ms Okafor said that he had said {said} and she had left."
}

test "the doctor's denial isn't minuted as the witness's" {
  sentence = each(
    "The doctor said, I did not give the dose.",
    "The manager told me, we will sack you tomorrow.",
  )

  expect minuted(sentence) == "Ms Okafor said: “{sentence}”"
}

test "words that follow 'said' or 'told' with no marks are never shifted, whoever hears them" {
  lead = each(
    "He said",
    "Smith says",
    "I said",
    "I was told",
    "He said to me",
    "He said to the night nurse",
    "He told us all",
    "He told her",
    "He told her sister",
    "He told Dr. Rao",
    "He told everyone",
    "He told me and my two sisters",
    "He told one of the nurses",
    "He told Smith's deputy",
    "He told the nurse in charge",
    "He told the nurse on the ward",
    "He said to the man from Acme",
    "As I left the doctor said",
    "As soon as he said",
    "HE SAID",
  )

  for mark in [",", ":"] {
    for words in [
      "I did not go", "We will sack you", "that was my fault", "the pump is mine", "don't tell me",
      "if you go I will know", "[pause] I am late", "what I want is this",
    ] {
      sentence = "{lead}{mark} {words}."
      expect minuted(sentence) == "Ms Okafor said: “{sentence}”"
    }
  }
}

test "a sentence is still reported where 'said' or 'told' brings in nobody's words" {
  (spoken, expected) = each(
    ("I told the manager, but he ignored me.", "she had told the manager, but he had ignored her."),
    ("I told the manager, who left.", "she had told the manager, who had left."),
    ("I told him, because it was late.", "she had told him, because it had been late."),
    ("I told him, when he came.", "she had told him, when he had come."),
    ("He said, however, that I knew.", "he had said, however, that she had known."),
    ("He told me to wait, I think.", "he had told her to wait, she thought."),
    ("He told me the rule, I think.", "he had told her the rule, she thought."),
    ("I told Smith it was late, I think.", "she had told Smith it had been late, she thought."),
    ("He said nothing, I think.", "he had said nothing, she thought."),
    (`He said to me: "I will go."`, `he had said to her: "I will go."`),
    ("As I said, I will go.", "as she had said, she would go."),
  )

  expect minuted(spoken) == "Ms Okafor said that {expected}"
}

test "an aside such as 'As I said,' brings in nobody's words" {
  aside = each(
    "As I said",
    "Like I said",
    "But as I have already said",
    "As I told you",
    "As I was told",
    "As the doctor said to me",
    "Just as Dr. Rao says",
    "As I think I said",
    "As said",
    "That said",
    "That being said",
    "All told",
    "Truth be told",
    "It has to be said",
  )

  expect minuted("{aside}, I will go.").ends_with(", she would go.")
  expect minuted("It rained and, {aside.lower_ascii()}, I left.").ends_with(", she had left.")
}

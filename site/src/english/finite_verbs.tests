import ../reading/words { words_of }

// In a marked sentence, * comes before each finite verb, and ? before each doubtful one.
fn marked(sentence: Str) -> Text {
  words = words_of(sentence.replace("*", "").replace("?", ""))
  found = finite_verbs(words)
  words
    .map(word => {
      verb = found.first_where(it => it.at == word.at) else return word.spoken
      mark = if verb.is_doubtful { "?" } else { "*" }
      word.spoken.replace(word.spoken.trim(), mark + word.spoken.trim())
    })
    .join("")
}

test "a verb is found after a pronoun, whether or not it's a known one" {
  sentence = each(
    "I *wrote to you, and we *will publish soon.",
    "She always *calibrates it and I never *tamper with it.",
    "I *think it *failed because they *didn't check.",
    "We engineers *were told that you *know.",
  )

  expect marked(sentence) == sentence
}

test "a verb is found after a noun" {
  sentence = each(
    "The pump *failed.",
    "The manager *said the valve *was fine.",
    "The manager *ignored the warning the engineer *had given.",
    "The pump test results *show a fault.",
    "Residents *call us when the river *rises.",
    "In May the alarm *sounded twice.",
    "One of the pumps *leaks.",
    "The valve that *failed *was old.",
    "The man I *spoke to *told me nothing.",
    "The pump, which *was old, *leaked.",
    "Both of us *agreed.",
    "Our records *show that it *rained and the pumps *stopped working.",
  )

  expect marked(sentence) == sentence
}

test "nouns and participles aren't taken for verbs" {
  sentence = each(
    "The safety checks *were late.",
    "The report published in May *was wrong.",
    "I *saw the damaged valve and *found it locked.",
    "I *told the board that damaged valves *were common.",
    "After two failed tests, we *stopped.",
    "In site reports, I *raised it.",
    "His will *was in a can at 9 am.",
    "We *want to inspect the pump and replace the seal.",
    "I *let them do the work.",
    "A man called Smith *rang.",
    "The documents attached to my statement *explain this.",
    "Having read it, I *felt let down and ignored.",
  )

  expect marked(sentence) == sentence
}

test "a verb after 'and' has a tense only if the one before it has" {
  sentence = each(
    "I *went in and *looked around.",
    "I *was worried and *called him.",
    "I *was tired and frightened.",
    "We *have checked and signed it.",
    "I *accept that and *regret it.",
  )

  expect marked(sentence) == sentence
}

test "a word that could be read either way is doubtful" {
  sentence = each(
    "I *saw a van and a car ?parked outside.",
    "I *think the system ?works.",
    "I *was cold and ?frightened.",
    "The firm ?needs help.",
  )

  expect marked(sentence) == sentence
}

test "once a doubtful word is ruled out, the clause looks further for its verb" {
  words = words_of("The site visits help.")
  expect finite_verbs(words).map(verb => verb.at) == [2]
  expect finite_verbs_given(words, word => word.at == 2).map(verb => verb.at) == [2, 3]
}

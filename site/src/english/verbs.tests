test "a present tense goes into the past" {
  (present, past) = each(
    ("write", "wrote"),
    ("goes", "went"),
    ("tries", "tried"),
    ("stays", "stayed"),
    ("hopes", "hoped"),
    ("stop", "stopped"),
    ("visit", "visited"),
    ("regrets", "regretted"),
    ("fixes", "fixed"),
    ("need", "needed"),
    ("show", "showed"),
    ("passes", "passed"),
    ("dies", "died"),
    ("double-checks", "double-checked"),
    ("re-run", "re-ran"),
  )

  expect past_of(base_of(present)) == past
}

test "an unknown verb is taken to be regular" {
  expect ["calibrates", "scrubs", "quantifies", "flushes"].map(verb => past_of(base_of(verb)))
    == ["calibrated", "scrubbed", "quantified", "flushed"]
}

test "a past tense has its participle" {
  expect ["wrote", "saw", "told", "checked", "showed", "ran"].map(past => participle_of_past(past))
    == ["written", "seen", "told", "checked", "shown", "run"]
}

test "a word that only looks like a verb isn't one" {
  expect not ["need", "indeed", "red", "hundred"].any(word => is_past(word))
  expect not ["bring", "nothing", "morning"].any(word => is_ing_form(word))
  expect not ["pass", "valves"].any(word => is_third_person(word))
  expect is_past("agreed") and is_ing_form("going") and is_third_person("passes")
}

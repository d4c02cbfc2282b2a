// A hedge that's a verb has to change its tense, so it can't be kept letter for letter as
// "probably" is. It can only become another form of the same verb.

// A line for each verb.
const listed = """
  may might
  think thinks thought thinking
  believe believes believed believing
  suppose supposes supposed supposing
  guess guesses guessed guessing
  reckon reckons reckoned reckoning
  suspect suspects suspected suspecting
  assume assumes assumed assuming
  presume presumes presumed presuming
  imagine imagines imagined imagining
  expect expects expected expecting
  understand understands understood
  doubt doubts doubted doubting
  estimate estimates estimated estimating
  recall recalls recalled
  recollect recollects recollected
  remember remembers remembered
  allege alleges alleged alleging
  seem seems seemed seeming
  appear appears appeared appearing
  tend tends tended tending
  """

fn index_wordings() -> Map<Text, List<Text>> {
  var index = Map<Text, List<Text>>()
  for line in listed.lines() {
    forms: List<Text> = line.words().list().map(form => "{form}")
    var wordings = copy forms
    if forms is [_, _, past, ..] { wordings.push("had {past}") }
    for form in forms { index[form] = wordings }
  }

  index
}

const wordings_by_form = index_wordings()

pub fn is_hedging_verb(term: Str) -> Bool { wordings_by_form.has(term) }

// All that a spoken verb may become, such as "thought" and "had thought" for "think".
pub fn wordings_of(spoken: Str) -> List<Text> {
  wordings_by_form.get(spoken.trim().lower_ascii()) else []
}

// A form that's still in doubt stands in brackets, as in "[think?]".
pub fn is_form_of(text: Str, spoken: Str) -> Bool {
  lower = text.lower_ascii()
  wordings_of(spoken).any(wording => lower == wording or lower == "[{wording}?]")
}

test is_form_of {
  "had thought", " think" => true
  "[Reckon?]", "Reckon"   => true
  "might", " may"         => true
  "knew", " think"        => false
  "believed", " think"    => false
  "thoughtless", " think" => false
  "not think", " think"   => false
  "", " may"              => false
}

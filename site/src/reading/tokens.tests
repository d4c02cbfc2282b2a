fn texts(text: Str) -> List<Text> { tokens_of(text).map(token => token.text) }

fn quoted(text: Str) -> List<Text> {
  tokens_of(text).filter(token => token.shape is :quotation(_)).map(token => token.text)
}

test "a number stays in one piece" {
  expect texts("£1,200.50, -3, 9:15, 40%.")
    == ["£1,200.50", ",", "-3", ",", "9:15", ",", "40%", "."]
}

test "a word keeps its apostrophe and its hyphens" {
  expect texts("O’Neill didn't re-check") == ["O’Neill", "didn't", "re-check"]
}

test "a quotation is one token, whichever marks it has" {
  marks = each(("\"", "\""), ("“", "”"), ("'", "'"), ("‘", "’"), ("«", "»"), ("[", "]"))
  quotation = "{marks.0}I can't. We won't go tomorrow.{marks.1}"
  expect texts("He said {quotation} to me") == ["He", "said", quotation, "to", "me"]
}

test "a quotation may hold another" {
  expect quoted(`He said "she told me "I will" today" twice`) == [`"she told me "I will" today"`]
  expect quoted("He said “I heard ‘we are late’ today” twice") == ["“I heard ‘we are late’ today”"]
}

test "two quotations are kept apart" {
  expect quoted(`I said "yes" and he said "no".`) == [`"yes"`, `"no"`]
  expect quoted("I said 'yes' and he said 'no'.") == ["'yes'", "'no'"]
}

test "an apostrophe or an inch mark opens nothing" {
  expect quoted(`The drivers' 6" pipe lasted 'til the '90s.`).is_empty()
}

test "an apostrophe or an inch mark doesn't end a quotation early" {
  expect quoted("He said 'the drivers' rota is mine' to me") == ["'the drivers' rota is mine'"]
  expect quoted(`He said "the 6" pipe is mine" to me`) == [`"the 6" pipe is mine"`]
}

test "a straight mark only ends a curly quotation if no curly one does" {
  expect quoted(`He said “go" and “stay”`) == [`“go"`, "“stay”"]
  expect quoted(`He said “my " key is stuck” to me`) == [`“my " key is stuck”`]
}

test "a quotation that's never closed runs to the end of its paragraph" {
  expect texts("He said \"I will go. I am late.\n\nI left")
    == ["He", "said", "\"I will go. I am late.", "I", "left"]
}

test "a quotation that's closed may span paragraphs" {
  expect quoted("It said “I am late.\n\nI am sorry.” I left") == ["“I am late.\n\nI am sorry.”"]
}

test "any text can be put back together from its tokens" (text: Text) {
  joined = tokens_of(text).map(token => token.gap + token.text).join("")
  expect text.strip_prefix(joined) is some(rest) and tokens_of(rest).is_empty()
}

const pairs_of_marks = [
  ("\"", "\""), ("“", "”"), ("”", "”"), ("'", "'"), ("‘", "’"), ("’", "’"), ("`", "'"),
  ("``", "''"), ("«", "»"), ("‹", "›"),
]

test "a quotation is found whatever touches its marks" {
  (open, close) = each(pairs_of_marks)
  lead = each("", "He said ", "He said,", "He said:", "He said—", "He said (")
  for first in ["I", " I", "£40", "...I", "(I)", "[He]", "cause", "till", "90s"] {
    for last in ["go", "go.", "go ", "40%", "(go)", "[sic]"] {
      for rest in ["", ".", ", and I left", " and I left"] {
        quotation = "{open}{first} will {last}{close}"
        expect quoted(lead + quotation + rest) == [quotation]
      }
    }
  }
}

test "a clipped word or a stray closing mark opens nothing" {
  text = each(
    "I waited 'til the drivers' strike, 'cause I had to.",
    "I waited ’til the ’90s, and told ’em so.",
    `I am late", he said.`,
    `It was 6"x4" in all.`,
  )

  expect quoted(text).is_empty()
}

type Picks = List<u8> where it.size <= 6

test "nothing that a quotation holds ends it early" (picks: Picks) {
  (open, close) = each(("\"", "\""), ("“", "”"), ("'", "'"), ("‘", "’"))
  parts = [
    " the drivers' rota", " the drivers’ rota", " goin' home", " a cup o' tea", ` a 6" pipe`,
    " a 6” pipe", " 'til then", " it's", " 'wrong'", " 'pumps'", " ‘wrong’", ` "fine"`, " “fine”",
    ` " fine "`, " ' fine '", ". So",
  ]

  held = picks.map(pick => parts[Int(pick) % parts.size]).join("")
  ending = each(" too", ".\n\nI will go.")
  quotation = "{open}I saw{held}{ending}{close}"
  expect quoted("He said {quotation} and then {open}no{close}.") == [quotation, "{open}no{close}"]
}

test "quotations that end as an owner or a length would are still kept apart" {
  expect quoted("I said 'yes'.\n\nI saw the drivers' rota. He said 'no'.") == ["'yes'", "'no'"]
  expect quoted(`I said "4", he said "5" and she said "no".`) == [`"4"`, `"5"`, `"no"`]
}

test "a hyphen joins nothing to a day word or a contracted negative" {
  word = each("yesterday", "Today", "tomorrow", "tonight", "don't", "Wasn’t")
  for next in ["I", "it", "ish", "the"] { expect texts("{word}-{next}") == [word, "-", next] }
}

test "an owner's apostrophe after two quotations doesn't make them one" {
  expect quoted("He said 'yes', I said 'no', and the boys' coats were wet.") == ["'yes'", "'no'"]
}

test "the end of a paragraph closes a quotation as the end of the text does" {
  quotation = "'the drivers' rota is 'wrong' for the pumps'"
  expect quoted("He said {quotation}{each("", "\n\nI left.")}") == [quotation]
}

fn split(testimony: Str) -> List<Text> { sentences_of(testimony).map(passage => passage.text) }

test "a sentence ends at a full stop, a question mark or an exclamation mark" {
  expect split("I left. Did you? No!  It rained") == ["I left.", "Did you?", "No!", "It rained"]
  expect split(" \n ").is_empty()
}

test "an abbreviation doesn't end a sentence" {
  sentence = "Dr. J. Rao and Det. Sgt. Lee checked pump No. 4 at 9 a.m. on 3 Jan. 2026, e.g. Bay 2."
  expect split(sentence) == [sentence]
  expect split("I said no. He left at 9 p.m. So did I. It rained.")
    == ["I said no.", "He left at 9 p.m.", "So did I.", "It rained."]
}

test "a stop inside a quotation only ends a sentence if the quotation does" {
  expect split(`He said "Stop. I mean it." I stopped. "Why?" he asked.`)
    == [`He said "Stop. I mean it."`, "I stopped.", `"Why?" he asked.`]
}

test "several stops and a closing bracket stay with their sentence" {
  expect split("Really?! (It was late.) I left...") == ["Really?!", "(It was late.)", "I left..."]
}

test "a wrapped line is joined, and a break between sentences starts a paragraph" {
  passages = sentences_of("I wrote to\nyou. I left.\nIt rained\n\nWe waited.")
  expect passages.map(it => it.text) == ["I wrote to you.", "I left.", "It rained", "We waited."]
  expect passages.map(it => it.starts_paragraph) == [true, false, true, true]
}

test "quotation marks round the whole testimony are taken off" {
  expect split(`"I wrote. He said 'go'."`) == ["I wrote.", "He said 'go'."]
  expect split("[inaudible]") == ["[inaudible]"]
}

test "no token is lost, and each sentence reads alone as it did in place" (picks: List<u8>) {
  parts = ["I", " went", " Dr", ".", "?", " \"", "\"", " '", "s'", " 6", " “", "”", "\n\n", " No"]
  testimony = "So" + picks.map(pick => parts[Int(pick) % parts.size]).join("")
  expect split(testimony).flat_map(sentence => tokens_of(sentence)).map(token => token.text)
    == tokens_of(testimony).map(token => token.text)
}

test "a paragraph's number stays with its first sentence" {
  expect split("1. I left.\n2. I counted. 12. No more.\n3.")
    == ["1. I left.", "2. I counted.", "12.", "No more.", "3."]
}

test "a sentence may end with a letter" {
  expect split("I went to Ward B. I saw him.") == ["I went to Ward B.", "I saw him."]
  expect split("B. I left.\nC. I came.") == ["B. I left.", "C. I came."]
}

test "a letter is an initial only if a name could follow it" {
  lead = each("I saw Witness A.", "It is Exhibit C.", "I met Dr X.")
  for next in ["I left.", "I'm sure.", "She didn’t.", "The pump failed.", "Did you?", "But why?"] {
    expect split("{lead} {next}") == [lead, next]
  }

  for rest in ["Rao there.", "J. Rao there.", "I. Rao there."] {
    expect split("{lead} {rest}") == ["{lead} {rest}"]
  }
}

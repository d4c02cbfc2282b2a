fn spelled_out(sentence: Str) -> Text { words_of(sentence).map(word => word.text).join(" ") }

fn of_kind(sentence: Str, kind: Kind) -> List<Text> {
  words_of(sentence).filter(word => word.kind == kind).map(word => word.text)
}

test "contractions are spelled out" {
  expect spelled_out("I can't, won’t, cannot and didnt")
    == "I can not , will not , can not and did not"
  expect spelled_out("I'm sure we've said they'll go") == "I am sure we have said they will go"
  expect spelled_out("i wont") == "i will not"
  expect spelled_out("you shouldn't've") == "you should not have"
}

test "an owner's apostrophe is no contraction" {
  expect spelled_out("it's the pump's seal") == "it 's the pump's seal"
  expect spelled_out("the pump's been mended") == "the pump 's been mended"
}

test "negatives, numbers, hedges and quotations are recognised" {
  sentence = `Perhaps nobody saw about twenty-five, or 3.5%, but I didn't ask about "no go".`
  expect of_kind(sentence, :negative) == ["nobody", "not"]
  expect of_kind(sentence, :number) == ["twenty-five", "3.5%"]
  expect of_kind(sentence, :hedge) == ["perhaps", "about"]
  expect of_kind(sentence, :quotation) == [`"no go"`]
}

test "a hedge of several words is recognised, apart from its pronoun" {
  (sentence, hedge) = each(
    ("Sort of knew", "sort of"),
    ("It was some kind of valve", "kind of"),
    ("What sort of valve is that kind of thing?", ""),
    ("I'm pretty sure it was a pretty garden", "pretty sure"),
    ("I'm fairly certain", "fairly certain"),
    ("I can't be sure", "be sure"),
    ("I didn't make sure", ""),
    ("To the best of my knowledge", "to the best of knowledge"),
    ("As far as I know it ran as far as Leeds", "as far as"),
    ("It was up to 40 or so, but it was up to him", "up to or so"),
  )

  expect of_kind(sentence, :hedge).join(" ") == hedge
}

test "a name that's spelled like a pronoun or a verb is still a name" {
  names = words_of("Will told US staff in May that I wrote Part I").filter(word => word.is_name())
  expect names.map(word => word.at) == [0, 2, 5, 9, 10]
}

test "the words as spoken add up to the sentence" (picks: List<u8>) {
  parts = [" I", "'m", "n’t", " can", "not", "'s", ",", " \"no\"", " É", "’ve", " 3"]
  sentence = "So" + picks.map(pick => parts[Int(pick) % parts.size]).join("")
  expect words_of(sentence).map(word => word.spoken).join("") == sentence
}

test "every contracted negative is read as its verb and 'not', however it's typed" {
  plain = "do does did is are was were has have had could would should might must need ought dare"
  changed = [("ca", "can"), ("wo", "will"), ("sha", "shall"), ("ai", "'s")]
  (stem, verb) = each(plain.words().list().map(it => (it, it)) + changed)
  for apostrophe in ["'", "’", "‘", "´", "`", "ʼ", ""] {
    sentence = "It {stem}n{apostrophe}t go"
    expect spelled_out(sentence) == "It {verb} not go"
    expect of_kind(sentence, :negative) == ["not"]
  }
}

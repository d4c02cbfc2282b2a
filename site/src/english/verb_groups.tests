import ../reading/words { words_of }

fn group(sentence: Str, first: Int) -> (Text, Ending) {
  words = words_of(sentence)
  found = group_from(words, first)
  (words[found.last].text, found.ending)
}

test "a group runs from its auxiliary to its main verb, past any adverbs" {
  expect group("I would probably not have been told about it", 1) == ("told", :passive)
  expect group("I have no longer checked it", 1) == ("checked", :perfect)
  expect group("I didn't calibrate it", 1) == ("calibrate", :infinitive)
  expect group("to be sure", 0) == ("be", :infinitive)
}

test "a verb that governs no other is a group by itself" {
  expect group("I did the checks", 1) == ("did", :finite)
  expect group("I had no idea", 1) == ("had", :finite)
  expect group("I was cold", 1) == ("was", :linking)
}

test "a group passes over a subject that follows its auxiliary" {
  expect group("Nor did I see it", 1) == ("see", :infinitive)
  expect group("Had we known", 0) == ("known", :perfect)
}

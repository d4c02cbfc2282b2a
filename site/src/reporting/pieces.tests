import ../reading/words { words_of }
import ./doubts { Doubt, Meaning, Reading }

test "words are replaced, left out and inserted, with the spaces that they need" {
  words = words_of("Well (never saw it) I wasn't.")
  var draft = Draft {}
  draft.replace(0, "", :frame, "")
  draft.insert(2, "had", :tense, "")
  draft.replace(3, "seen", :tense, "")
  draft.insert(9, "there", :tense, "")
  expect text_of(pieces_of(words, draft)) == "(had never seen it) I was not there."
}

test "a rule that tries to change a protected word is ignored" {
  words = words_of(`I probably didn't say "I will" 3 times`)
  var draft = Draft {}
  for at in 0..words.size { draft.replace(at, "", :tense, "") }
  expect text_of(pieces_of(words, draft)) == `probably not "I will" 3`
}

test "a doubt stays in brackets until it has an answer that's one of its readings" {
  (answer, expected) = each(
    (none, "[we?] left"),
    (some(Meaning.body), "[we?] left"),
    (some(Meaning.others), "they left"),
  )

  words = words_of("we left")
  doubt = Doubt {
    question: "Who?",
    readings: [Reading { meaning: :others, text: "they", note: "" }],
  }

  var draft = Draft {}
  if answer is some(meaning) { draft.answers[0] = meaning }
  draft.ask(words, 0, doubt, :person)
  pieces = pieces_of(words, draft)
  expect text_of(pieces) == expected
  expect pieces[0].is_open() == (answer != :others)
}

test "a draft that gives way loses its change and its doubt, and inserts after the other" {
  words = words_of("this log ended")
  var draft = Draft {}, days = Draft {}
  draft.ask(words, 0, Doubt { question: "What?", readings: [] }, :day)
  draft.insert(2, "had", :tense, "")
  days.replace(0, "the", :day, "")
  days.insert(2, "of May", :day, "")
  draft.give_way_to(days)
  pieces = pieces_of(words, draft)
  expect text_of(pieces) == "the log of May had ended"
  expect pieces.all(piece => piece.choice is none)
}

import ../reading/words { words_of }
import ./hearing { Gender }
import ./helpers { hearing_of }
import ./pieces { pieces_of, text_of }
import ./tenses { shift_tenses }

fn resolved(sentence: Str, answers: [(Int, Meaning)] = [], gender: Gender = :she) -> Text {
  words = words_of(sentence)
  var draft = Draft { answers: Map.of(answers, answer => answer) }
  plurals = resolve_pronouns(edit draft, words, hearing_of(gender: gender)).plurals
  shift_tenses(edit draft, words, plurals)
  text_of(pieces_of(words, draft))
}

test "the speaker takes their own pronouns, and the verb agrees" {
  sentence = "I am sure my notes help me, and the fault is mine"
  expect resolved(sentence) == "she was sure her notes helped her, and the fault was hers"
  expect resolved(sentence, gender: :he)
    == "he was sure his notes helped him, and the fault was his"
  expect resolved(sentence, gender: :they)
    == "they were sure their notes helped them, and the fault was theirs"
}

test "the speaker is named when someone else has the same pronoun" {
  expect resolved("so she has my keys") == "so she had her (Ms Okafor’s) keys"
  expect resolved("so she has my keys", gender: :he) == "so she had his keys"
}

test "a mine isn't the speaker's" {
  expect resolved("the coal mine is near mine") == "the coal mine was near hers"
}

test "'we' waits for the clerk, and its verb then agrees with the answer" {
  sentence = "we are proud of our work"
  expect resolved(sentence) == "[we?] were proud of [our?] work"
  expect resolved(sentence, answers: [(0, :body)]) == "the Trust was proud of its work"
  expect resolved(sentence, answers: [(0, :colleagues)])
    == "she and her colleagues were proud of their work"
  expect resolved(sentence, answers: [(0, :with_listener), (4, :body)])
    == "she and the Chair were proud of the Trust’s work"
}

test "a name is repeated where its pronoun would be mistaken" {
  expect resolved("we own it and we run it", answers: [(0, :body)])
    == "the Trust owned it and the Trust ran it"
}

test "'you' waits for the clerk too" {
  sentence = "you are in your office"
  expect resolved(sentence) == "[you?] were in [your?] office"
  expect resolved(sentence, answers: [(0, :listener)]) == "the Chair was in the Chair’s office"
  expect resolved(sentence, answers: [(0, :anyone)]) == "one was in one’s office"
}

test "a verb stays plural when a pronoun is only a part of its subject" {
  expect resolved("so Smith and I are late") == "so Smith and she were late"
  expect resolved("some of you are late", answers: [(2, :inquiry)])
    == "some of the Inquiry were late"
}

// A short "'s" or "'d" gets the verb that it stands for, or else a menu.
import ./cases { answered, asked, heard, paragraphs }

// Its minute with the menu on its second word open, and then with each answer.
fn readings(answer: Str) -> List<Text> {
  var record = heard("A. {answer}"), minutes = paragraphs(record)
  record.answer(0, 1, :past)
  minutes.append(paragraphs(record))
  record.answer(0, 1, :present)
  minutes.append(paragraphs(record))
  minutes.map(minute => "{minute.trim_prefix("Ms Okafor said that ")}")
}

test "an 's that may be 'is' or 'has' is a menu" {
  (spoken, minute) = each(
    ("He's owed an apology.", "he _ owed an apology."),
    ("He's allowed no visitors.", "he _ allowed no visitors."),
    ("She's no family.", "she (not Ms Okafor) _ no family."),
  )

  expect readings(spoken) == ["['s?]", "had", "was"].map(verb => minute.replace("_", verb))
}

test "a short form that the words settle has no menu" {
  (spoken, minute) = each(
    ("I'd no idea.", "she had had no idea"),
    ("I went to my mother's the day before.", "she had gone to her mother's the day before"),
    ("I went to my mother's a fortnight later.", "she had gone to her mother's a fortnight later"),
    ("He's been told.", "he had been told"),
    ("My mother's a nurse.", "her mother was a nurse"),
    ("I'd leave.", "she would leave"),
  )

  expect answered(spoken) == "Ms Okafor said that {minute}."
}

test "where an 's could be either verb, the clerk can have the minute of each full form" {
  subject = each("He", "She", "It", "That")
  adverb = each("", " not", " never", " probably")
  for verb in ["owed", "allowed", "given", "paid", "told", "considered", "left", "taught"] {
    for rest in [
      "", " an apology", " no visitors", " him", " nothing", " Smith", " this", " money",
    ] {
      minutes = readings("{subject}'s{adverb} {verb}{rest}.")
      expect minutes[0].contains("['s?]")
      for (index, full) in [(1, "has"), (2, "is")] {
        expect "Ms Okafor said that {minutes[index]}"
          == answered("{subject} {full}{adverb} {verb}{rest}.")
      }
    }
  }
}

// The "_" of the sentence is minuted alike as the short form and as the full one.
fn expect_as_in_full(sentence: Str, short: Str, full: Str) {
  spoken = sentence.replace("_", short)
  expect (spoken, answered(spoken)) == (spoken, answered(sentence.replace("_", " {full}")))
}

test "an 's that can be only one verb is minuted as its full form is" {
  (sentence, full) = each(
    ("He_ been told.", "has"),
    ("He_ got a key.", "has"),
    ("He_ had a fall.", "has"),
    ("He_ had enough.", "has"),
    ("He_ no longer there.", "is"),
    ("There_ no key.", "is"),
    ("It_ no use.", "is"),
    ("My birthday_ the day before.", "is"),
    ("The man at the desk_ a nurse.", "is"),
    ("I think my mother_ a nurse.", "is"),
    ("I think the man at the desk_ a nurse.", "is"),
    ("I heard my mother_ the night nurse.", "is"),
    ("I said to him my mother_ not well.", "is"),
    ("I found out my mother_ a nurse.", "is"),
    ("I went in and the ward_ a mess.", "is"),
    ("At the moment staffing_ a problem.", "is"),
    ("I went to the shop that_ the nearest.", "is"),
  )

  expect_as_in_full(sentence, each("'s", "’s"), full)
}

const owned = [
  "no idea", "a key", "an idea", "the keys", "my doubts", "two residents", "4 keys", "some time",
  "nothing to do", "time to check", "concerns", "doubts about it", "reason to go", "permission",
  "good reason", "serious concerns", "absolutely no idea", "not a clue", "no doubt that he left",
  "Smith's key", "little time", "safeguarding training", "enough staff",
]

test "a 'd before a noun is minuted as 'had' is" {
  sentence = each("I_ #.", "He_ # and left.", "I left because they_ #.", "If he came, I_ #.")
  expect_as_in_full(sentence.replace("#", each(owned)), "'d", "had")
}

test "a 'd before a verb, known or not, is minuted as 'would' is" {
  rest = each(
    "leave",
    "unlock it",
    "reschedule",
    "never discuss it",
    "much rather go",
    "much prefer that",
    "focus on it",
    "document it",
    "mention it",
    "no longer go",
    "no sooner go than stay",
    "no doubt go",
    "first check it",
    "either go or stay",
    "best go",
    "staff the ward",
  )

  expect_as_in_full("I_ {rest}.", "'d", "would")
}

test "an 's with no noun after it stays where its clause has no room for another verb" {
  owner = each("my mother's", "Smith's", "the old doctor’s", "Mr Smith's")
  for sentence in [
    "I went to _ the day before.",
    "My son stayed at _ a week later.",
    "I left _ the next morning.",
    "I went round _ a lot.",
    "The key was _ not theirs.",
    "I went to Jo's and _ the day before.",
    "I was at _ not at home.",
    "I drove from _ a different way.",
    "At _ the door was locked.",
    "I went to _ the day he fell and slept.",
    "The visit to _ the day before was short.",
  ] {
    // A name is minuted as it's spoken, and so should the owner be.
    as_name = answered(sentence.replace("_", "Leeds"))
    expect answered(sentence.replace("_", owner))
      == as_name.replace("Leeds", owner.replace("my", "her"))
  }

  expect asked("Did you go to {owner.replace("my", "your")} the day before?")
    == "Counsel asked whether Ms Okafor had gone to {owner.replace("my", "her")} the day before."
}

// Fillers, such as "um" and "you know", are left out of the minutes.
import ../reading/words { words_of }
import ../reporting/context { Context }
import ../reporting/helpers { hearing_of, overwritten, tossed }
import ../reporting/report { report }
import ./cases { answered, asked, expect_pastes_back, heard, paragraphs, unticked }
import ./lines { lines_of, progress_of }

test "a filler at either end goes with its comma, and leaves nothing to decide" {
  (spoken, minute) = each(
    ("Um, the door was locked.", "the door had been locked"),
    ("I mean, I did my best.", "she had done her best"),
    ("I locked it, you know.", "she had locked it"),
    ("What I did was right, you know.", "what she had done had been right"),
    ("Um, well, I left at 9.", "she had left at 9"),
    ("Um, I mean, you know, Smith left, er, erm.", "Smith had left"),
    ("UH, I left yesterday, um.", "she had left on 2 March 2027"),
  )

  expect answered(spoken) == "Ms Okafor said that {minute}."
  expect progress_of(lines_of(heard("A. {spoken}"))).open_doubts == 0
}

test "what follows an opening filler opens the sentence" {
  expect asked("Um, did you check it?") == "Counsel asked whether Ms Okafor had checked it."
  expect asked("You know, you signed your name.")
    == "Counsel said that Ms Okafor had signed her name."
  expect answered("Um, but I left.") == "But Ms Okafor said that she had left."
  expect paragraphs(unticked("(Um, I left, you know.)")) == ["(Ms Okafor said that she had left.)"]
}

test "the same words stay where they aren't fillers" {
  (spoken, minute) = each(
    ("As you know, I left.", "as [you?] knew, she had left"),
    ("It was Smith, I mean, Jones.", "it had been Smith, she meant, Jones"),
    ("It was Smith, I mean.", "it had been Smith, she meant"),
    ("I phoned the ward, ER, and the office.", "she had phoned the ward, ER, and the office"),
    ("ER, the ward and the office knew.", "ER, the ward and the office had known"),
    ("I saw the nurse, Um.", "she had seen the nurse, Um"),
    ("You know I left.", "[you?] knew she had left"),
    (`I wrote "Um, no, er, never".`, `she had written "Um, no, er, never"`),
  )

  expect answered(spoken) == "Ms Okafor said that {minute}."
  expect asked("What kind of alarm did you have?")
    == "Counsel asked what kind of alarm Ms Okafor had had."
}

test "'sort of' and 'kind of' are hedges, and survive" {
  hedge = each("sort of", "kind of")
  expect answered("It was, {hedge}, a threat.")
    == "Ms Okafor said that it had been, {hedge}, a threat."
  expect answered("Um, {hedge}, I knew.") == "Ms Okafor said that {hedge}, she had known."
  expect answered("I knew, {hedge}, you know.") == "Ms Okafor said that she had known, {hedge}."
}

test "a sentence that would be quoted without its fillers is quoted with them" {
  answer = each("Um.", "Um, er.", "Er, yes.", "Yes, you know.", "Um, because I was late.")
  expect answered(answer) == "Ms Okafor said: “{answer}”"
  expect asked("You checked it, um, didn't you?")
    == "Counsel asked: “You checked it, um, didn't you?”"
  expect asked("Um, you both saw it.") == "Counsel said: “Um, you both saw it.”"
}

test "a sentence that's nothing but fillers keeps them" {
  expect answered("You know.") == "Ms Okafor said that [you?] knew."
  expect answered("Well, you know.") == "Ms Okafor said that [you?] knew."
}

test "both commas go where the phrase runs straight on" {
  (spoken, minute) = each(
    ("Um, it was, you know, a busy night.", "it had been a busy night"),
    ("I, er, checked it.", "she had checked it"),
    ("I had, uh, 4 residents.", "she had had 4 residents"),
    ("I went to the, erm, office yesterday.", "she had gone to the office on 2 March 2027"),
    ("Well, um, er, I left at 9.", "she had left at 9"),
    ("I saw the,um,£4 fee.", "she had seen the £4 fee"),
  )

  expect answered(spoken) == "Ms Okafor said that {minute}."
  expect asked("Did you, you know, check it?") == "Counsel asked whether Ms Okafor had checked it."
}

test "one comma stays between two clauses, two items or a repeated word, and after 'Yes'" {
  (spoken, minute) = each(
    ("When I arrived, um, he had gone.", "when she had arrived, he had gone"),
    ("I took the keys, um, the log and the rota.", "she had taken the keys, the log and the rota"),
    ("Yes, er, I did.", "yes, she had done"),
    ("I, er, I left at 9.", "she, she had left at 9"),
  )

  expect answered(spoken) == "Ms Okafor said that {minute}."
}

// The marked sentence gives the same minute with a filler at any one mark, or at all of them, as it
// does with none, apart from any filler that stays. A "|" stands for a comma, and a "_" for a
// space.
fn expect_as_unspoken(marked: Str) {
  plain = marked.replace("|", ", ").replace("_", " ")
  minute = asked(plain)
  expect not minute.contains("“")
  everywhere = asked(marked.replace("_", "|").replace("|", ", er, you know, "))
  expect everywhere.replace(", er, you know,", "").replace(",", "") == minute.replace(",", "")
  for at, mark in marked.bytes {
    if mark is not '|' | '_' { continue }
    spoken = "{marked[..at]}, um, {marked[at + 1..]}".replace("|", ", ").replace("_", " ")
    expect (spoken, asked(spoken).replace(", um,", if mark == '|' { "," } else { "" }))
      == (spoken, minute)
  }
}

test "a filler goes from each of the safe forms" {
  marked = each(
    "It was in the_old room with a_nurse and Mr_Smith.",
    "I saw the_4 keys at_the desk of_my_ward.",
    "We_never locked it and_he_left because_I_was_late.",
    "I did not_lock it, but_I had_checked it, and they could_see.",
    "It_was_a mess, and he had_2 keys.",
    "It was_yesterday, or last_Friday_night, or this_morning.",
    "Did you_lock it?",
    "So|did you lock it?",
    "No|the door was locked.",
    "If he fell|I rang.",
    "I saw the|the log.",
  )

  expect_as_unspoken(marked)
  expect not asked(marked.replace("_", "|").replace("|", ", um, ")).contains("um,")
}

test "a filler that may part one day from another has its sentence quoted" {
  sentence = each("I left the day before, er, yesterday.", "I go the day, um, after tomorrow.")
  expect answered(sentence) == "Ms Okafor said: “{sentence}”"
}

test "a statement is minuted as it is with its fillers unspoken" {
  expect_as_unspoken(
    each(
      "I_did_not_lock_the_door_at_9.",
      "Yes|the_old_door_was_locked_last_night.",
      "When_I_got_in|the_door_was_not_open.",
      "When he said that|I_left.",
      "I think the_key to_the_door was_lost.",
      "I_came_in|locked_the_door|and_left.",
      "I_knocked|the_porter_came.",
      "It_was_a_very_busy_night|but_we_never_saw_Mr_Smith.",
      "Smith|the_porter|locked_it.",
      "The_nurse|who_was_new|left.",
      "On ward 4|residents_were_asleep.",
      "Two_nurses_came_for_4_hours.",
      "I_looked_in_the_office|in_the_hall and_in_the_ward.",
      "I_was_tired|hungry and cold.",
      "I_left|at 9 I came back.",
      "I_left_the day before yesterday.",
      "I_saw_her_three_days_ago.",
      "I_was_there_this_morning.",
      "I could_have_been_told_to_check_it.",
      "I don't_know_why_he_left.",
      "He said_that_it_was_locked.",
      "I_told_my_manager_about_it.",
      "Smith did|not me.",
      "I did|no|I didn't.",
      "It was|sort of, a threat.",
      "It was, sort of|a threat.",
      "It was Smith|I mean|Jones.",
      "However|I_left.",
      "Look|the door was open.",
    )
  )
}

test "a question is minuted as it is with its fillers unspoken" {
  expect_as_unspoken(
    each(
      "Didn't_you_check_it?",
      "Did_the_nurse_lock_the_door_yesterday?",
      "Was_the_door_open?",
      "Was_it_a_busy_night?",
      "Is_that_your_signature?",
      "Why_did_you_leave?",
      "Which_door_did_the_nurse_use?",
      "What_kind of_alarm_did_you_have?",
      "On the night|did_you_lock_it?",
      "When_you_came|was_the_door_locked?",
      "So|did you check it?",
    )
  )
}

test "a filler doesn't hide what has a sentence quoted" {
  sentence = each(
    "He said, um, I will go.",
    "He said, er, my fault.",
    "He said, you know, on Monday I will go.",
    "He, um, told me, um, we will sack you.",
    "I was told, um, lock your door.",
    "I go tomorrow, um, week.",
    "Did you, um, both see it?",
    "Did either, er, of you call?",
    "Didn't, um, anyone check?",
    "Did you lock it, um, did you leave?",
  )

  expect asked(sentence).ends_with(": “{sentence}”")
}

test "a transcript loses its fillers, and comes back as it went in" {
  minutes = paragraphs(
    heard(
      "Q. Um, did you, you know, lock the door? / A. Er, yes. / Q. When? / "
        + "A. It was, erm, yesterday, you know."
    )
  )

  expect minutes == [
    "Counsel asked whether Ms Okafor had locked the door.",
    "Ms Okafor replied: “Er, yes.”",
    "Counsel asked: “When?”",
    "Ms Okafor replied that it had been on 2 March 2027.",
  ]

  expect_pastes_back(minutes)
}

test "plain testimony loses its fillers too" {
  expect paragraphs(unticked("1.2 Erm, I wrote to the, uh, council yesterday."))
    == ["1.2 Ms Okafor said that she had written to the council on 2 March 2027."]
  record = unticked("Um, we, you know, locked it.")
  expect paragraphs(record) == ["Ms Okafor said that [we?] had locked it."]
  expect progress_of(lines_of(record)).open_doubts == 1
}

test "a filler stays where leaving it out could change the evidence" {
  (sentence, kept) = each(
    ("I gave 5, er, 10 mg.", "5, er, 10 mg"),
    ("There were twenty, um, five.", "twenty, um, five"),
    ("It was two, um, hundred and five.", "two, um, hundred"),
    ("It was Smith, er, Jones.", "Smith, er, Jones"),
    ("Smith, er, Jones locked it.", ", er, Jones"),
    ("I left yesterday, er, today.", "2027, er, on 3 March"),
    ("No, um, staff came.", "no, um, staff"),
    ("No, er, one came.", "no, er, one"),
    ("No, er, CCTV was working.", "no, er, CCTV"),
    ("I said no, um, more than once.", "no, um, more"),
    ("Not, um, everyone came.", "not, um, everyone"),
    ("It was not, um, because he left.", ", um, because"),
    ("I saw nobody, um, but Smith.", "nobody, um, but"),
    ("I don't think, um, it was locked.", "think, um, it"),
    ("I'm not sure, um, he came.", "sure, um, he"),
    ("I had been there before, um, I knew it.", "before, um, she"),
    ("He said, um.", "said, um.”"),
    ("What happened next, you know.", "next, [you?] knew"),
    ("You know, and I know, that it was locked.", "[you?] knew, and she knew"),
    ("You know, of course, why he left.", "[you?] knew, of course"),
    ("You know, um, that it was locked.", "[you?] knew, um, that"),
    ("He is someone, er, you know.", "someone, er, [you?] knew"),
    ("As, um, you know, he left.", ", um, you know, he"),
    ("You know, don't you?", "know, don't you?”"),
    ("You know, er, don't you?", "know, er, don't you?”"),
  )

  expect answered(sentence).contains(kept)
  expect answered(
    "Um, {sentence.replace("No", "no").replace("You", "you").replace("What", "what")}"
  ).contains(kept)
}

test "a filler beside a negative, a number or a name upsets none of the other words" {
  expect_as_unspoken(
    each(
      "No|I didn't.",
      "No|the door was locked.",
      "No|Smith locked it.",
      "No|nobody came.",
      "There_was_no_alarm.",
      "It was not|it was open.",
      "I didn't|but Smith did.",
      "I don't know|I wasn't there.",
      "I had 4|4 residents.",
      "I checked rooms 4|5 and 6.",
      "I saw Smith|Mr Jones and Ms Roe.",
      "When I saw Smith|Jones left.",
      "I saw Smith_yesterday.",
      "I saw Smith_last_Friday.",
      "I left_before_9.",
      "I didn't see anything_unusual.",
      "I didn't give him_the keys.",
      "There was nobody_there.",
      "I saw nothing|there was smoke.",
      "Anyway|Smith left.",
      "Do you know_who locked it?",
    )
  )
}

test "a hedge with a filler in it is still a hedge" {
  expect_as_unspoken("I left about_three_days_ago.")
  (spoken, kept) = each(
    ("There were about, um, 40.", "about 40"),
    ("It took at, er, you know, least an hour.", "at least"),
    ("I am not, uh, sure.", "not sure"),
    ("I did that, um, sort of quickly.", "sort of"),
  )

  expect overwritten(spoken, "") == kept
}

test "a filler neither raises nor hides the question whether a sentence is minutes" {
  expect answered("He left because, um, she said it was late.")
    == "Ms Okafor said that he had left because she (not Ms Okafor) had said it had been late."
  expect answered("She, er, said it was late.") == "[Minutes?] She, er, said it was late."
  var record = unticked("Um, she said that it was, you know, late.")
  expect paragraphs(record) == ["Um, [she?] said that it was, you know, late."]
  record.answer(0, 2, :spoken)
  expect paragraphs(record)
    == ["Ms Okafor said that she (not Ms Okafor) had said that it had been late."]
}

test "earlier minutes that kept a filler aren't changed when they're pasted back" {
  minute = each(
    "Ms Okafor said that she had gone to the, erm, office.",
    "Ms Okafor said that [Um?], it had been, [you?] knew, a busy night.",
  )

  expect paragraphs(unticked(minute)) == [minute]
  expect answered("Um, Ms Okafor said that it was.") == "[Minutes?] Um, Ms Okafor said that it was."
}

const hesitations = [
  " ", " ", " ", ", um, ", ", er, erm, ", ", you know, ", ", sort of, ", ", I mean, ", ", ",
]

type Picks = List<(u8, u8)> where it.size <= 12

fn hesitant(picks: Picks) -> Text {
  parts = picks.map(((word, gap)) => hesitations[Int(gap) % hesitations.size] + tossed([word]))
  parts.join("").trim_prefix(",").trim()
}

test "whatever stands round a filler, only fillers and their commas are left out" (picks: Picks) {
  sentence = each("I saw _, uh.", "Uh, _.", "Did _?").replace("_", hesitant(picks))
  spoken = words_of(sentence)
  minute = report(sentence, Context { hearing: hearing_of() })
  if minute.style != :reported { return }
  var missing = ""
  for word in spoken {
    is_kept = minute.pieces.any(piece => piece.slot.at == word.at)
    missing.add(if is_kept or word.text == "," { "|" } else { word.text.lower_ascii() })
  }

  for part in missing.split('|') {
    expect part is "" | "um" | "er" | "erm" | "uh" | "youknow" | "imean"
  }

  expect minute.text.count("sort of") == sentence.count("sort of")
}

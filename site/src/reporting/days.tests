import time
import ../reading/words { words_of }
import ./context { Context }
import ./doubts { Meaning }
import ./hearing { Hearing }
import ./helpers { hearing_of, minute_answering, minuted, plain_meanings, salad, tossed }
import ./pieces { pieces_of, text_of }
import ./report { report }

// The hearing is on Wednesday 3 March 2027.
fn dated(sentence: Str, answer: Meaning? = none) -> Text {
  words = words_of(sentence)
  var draft = Draft {}
  if answer is some(meaning) { draft.answers = Map.of(words, word => (word.at, meaning)) }
  resolve_days(edit draft, words, hearing_of().date)
  text_of(pieces_of(words, draft))
}

test "a day word becomes a date" {
  (spoken, expected) = each(
    ("yesterday", "on 2 March 2027"),
    ("today", "on 3 March 2027"),
    ("tomorrow afternoon", "on the afternoon of 4 March 2027"),
    ("the day before yesterday", "on 1 March 2027"),
    ("the day after tomorrow", "on 5 March 2027"),
    ("last night", "on the night of 2 March 2027"),
    ("this morning", "on the morning of 3 March 2027"),
    ("tonight", "on the night of 3 March 2027"),
    ("this week", "in the week beginning 1 March 2027"),
    ("this month", "in March 2027"),
    ("next month", "in April 2027"),
    ("this year", "in 2027"),
    ("last year", "in 2026"),
    ("next February", "in February 2028"),
    ("next weekend", "at the weekend after the hearing"),
    ("last week", "in the week beginning 22 February 2027"),
    ("next week", "in the week beginning 8 March 2027"),
    ("last month", "in February 2027"),
    ("next year", "in 2028"),
    ("last June", "in June 2026"),
    ("last summer", "in the summer before the hearing"),
    ("last Friday", "on Friday 26 February 2027"),
    ("next Monday", "on Monday 8 March 2027"),
  )

  expect dated("I go {spoken}.") == "I go {expected}."
}

test "a date fits the words round it" {
  expect dated("It has leaked since yesterday") == "It has leaked since 2 March 2027"
  expect dated("the man I spoke to yesterday") == "the man I spoke to on 2 March 2027"
  expect dated("Yesterday was wet") == "2 March 2027 was wet"
  expect dated("Yesterday's site visit ended") == "the site visit of 2 March 2027 ended"
  expect dated("I told her yesterday") == "I told her on 2 March 2027"
}

test "'ago' keeps its number, and gives a date only for an exact count of days" {
  expect dated("three days ago") == "three days before the hearing (28 February 2027)"
  expect minuted("12. Two days ago I left.")
    == "12. Ms Okafor said that two days before the hearing (1 March 2027) she had left."
  expect dated("about 3 days ago") == "about 3 days before the hearing"
  expect dated("two or three days ago") == "two or three days before the hearing"
  expect dated("two years ago") == "two years before the hearing"
}

test "'ago' is counted from a day that comes straight after it, and not from the hearing" {
  span = each("a week", "three days", "about 3 days", "two years")
  for (day, date) in [
    ("yesterday", "2 March 2027"),
    ("today", "3 March 2027"),
    ("tomorrow", "4 March 2027"),
    ("the day before yesterday", "1 March 2027"),
    ("last night", "the night of 2 March 2027"),
    ("this morning", "the morning of 3 March 2027"),
    ("last Friday", "Friday 26 February 2027"),
    ("last Monday", "Monday 1 March 2027"),
    ("Friday", "Friday 26 February 2027"),
    ("Friday 14 June", "Friday 14 June"),
    ("this week", "the week beginning 1 March 2027"),
    ("last June", "June 2026"),
  ] {
    expect dated("{span} ago {day}.", answer: :past) == "{span} before {date}."
  }
}

test "'ago' is counted from the hearing when the day after it starts something else" {
  expect dated("years ago today's rules were new")
    == "years before the hearing the rules of 3 March 2027 were new"
  expect dated("years ago This Morning was new") == "years before the hearing This Morning was new"
}

test "a time that isn't counted from the hearing is left" {
  sentence = each("in the last week of May", "on Monday 3 May", "every Friday", "This may be so")
  expect dated(sentence) == sentence
}

test "a weekday is dated, or asked about, when the number after it isn't its date" {
  number = each("1", "20", "31", "400", "1,200", "4.15", "£40", "20%", "twenty")
  gap = each(" ", ", ", " the ", ", the ")
  for rest in [
    "staff left", "of them left", "walked out", "may have left", "or 50 left", "or so left",
    "to 50 left",
  ] {
    expect dated("Last Friday{gap}{number} {rest}")
      == "on Friday 26 February 2027{gap}{number} {rest}"
    expect dated("On Friday{gap}{number} {rest}") == "On [Friday?]{gap}{number} {rest}"
  }

  expect dated("Last Friday{gap}2nd shift left") == "on Friday 26 February 2027{gap}2nd shift left"
}

test "a weekday that's followed by its own date is left" {
  date = each(
    " 14 June",
    ", 14 June",
    " 14 Jun",
    " June 14",
    ", June 14th",
    " June the 14th",
    " the first of June",
    " the 14th of June",
    " 14-15 June",
    " 14/6/2024",
    " 14.6.24",
    " 2024-06-14",
    " the 26th",

    " 1st",
    " the 22nd",
    " 26",
    " 14 to Sunday 16 June",
  )

  for weekday in ["Friday", "last Friday", "this Friday"] {
    for rest in [
      "", ".", " I left", ", Smith left", " the pump failed", " was wet", " went badly",
    ] {
      // A bare figure before a verb may be its subject.
      if date == " 26" and rest is " was wet" | " went badly" { continue }
      expect dated("On {weekday}{date}{rest}") == "On {weekday}{date}{rest}"
    }
  }
}

test "a day word in a name is left, but a capital alone doesn't make a name" {
  for name in [
    "the Today programme", "the TODAY programme", "the Radio 4 Today programme", "USA Today",
    "Tomorrow's World", "This Morning", "the This Week programme", "The Day After Tomorrow",
  ] {
    expect dated("I saw {name} today") == "I saw {name} on 3 March 2027"
  }

  expect dated("I spoke on Today") == "I spoke on Today"
  expect dated("I saw this Yesterday") == "I saw this on 2 March 2027"
  expect dated("I told Smith YESTERDAY") == "I told Smith on 2 March 2027"
  expect dated("But Yesterday Smith called") == "But on 2 March 2027 Smith called"
  expect dated("I saw Yesterday's report.") == "I saw the report of 2 March 2027."
}

test "a day that could be either of two waits for the clerk" {
  expect dated("last Monday") == "[last Monday?]"
  expect dated("last Monday", answer: :past) == "on Monday 1 March 2027"
  expect dated("last Monday", answer: :further) == "on Monday 22 February 2027"
  expect dated("next Friday", answer: :further) == "on Friday 12 March 2027"
  expect dated("on Friday", answer: :future) == "on Friday 5 March 2027"
  expect dated("on Friday night", answer: :unchanged) == "on Friday night"
  expect dated("last January", answer: :present) == "in January 2027"
  expect dated("last January", answer: :further) == "in January 2026"
  expect dated("in her last week") == "in her [last week?]"
}

const steps_and_units = [
  "last night", "last week", "next week", "last month", "next year", "next weekend", "last summer",
  "last Monday", "last Friday", "next Friday", "last Friday night", "last January", "next June",
]

// What the clerk is offered, in a sentence with one day phrase.
fn days_offered(sentence: Str, hearing: HearingDate) -> List<Text> {
  words = words_of(sentence)
  var draft = Draft {}
  resolve_days(edit draft, words, hearing)
  open = pieces_of(words, draft).filter(piece => piece.is_open())
  open.flat_map(piece => piece.choice?.doubt.readings.map(reading => reading.text) else [])
}

test "a day that may belong to the story offers its dates and the words as spoken" (
  hearing: HearingDate,
) {
  for phrase in steps_and_units {
    forms = phrase.lower_ascii()
    dates = (phrase_at(forms.words().list(), hearing) else panic("not a day phrase")).occasions
    for lead in ["this", "that", "one", "the same", "her", "no", "at Smith's", "to Jo’s"] {
      expect days_offered("I saw {lead} {phrase}.", hearing)
        == dates.map(date => "{date.preposition} {date.name}") + [phrase]
      expect days_offered("I saw {lead} {phrase}'s log.", hearing)
        == dates.map(date => "{date.name}’s") + ["{phrase}'s"]
    }
  }
}

test "a day that can only belong to the story is left" {
  phrase = each(steps_and_units)
  for lead in ["his", "my", "the", "Smith's", "that same"] {
    expect dated("on {lead} {phrase} in Leeds") == "on {lead} {phrase} in Leeds"
  }

  expect dated("I left that Friday.") == "I left that Friday."
}

test "'a week last Friday' isn't minuted as that Friday without asking" {
  (spoken, answer, expected) = each(
    ("I wrote a week last Friday.", Meaning.past, "written a week before Friday 26 February 2027."),
    ("I will write a week tomorrow.", Meaning.future, "write a week after 4 March 2027."),
    (
      "I wrote a week ago on Friday.",
      Meaning.past,
      "written a week before Friday 26 February 2027.",
    ),
  )

  expect minuted(spoken, answer: answer).ends_with(expected)
}

test "a span of time before a day is asked about, and reads as the clerk answers" {
  span = each("a week", "two weeks", "a fortnight", "a month", "3 years")
  for (day, date) in [
    ("yesterday", "2 March 2027"),
    ("today", "3 March 2027"),
    ("tomorrow night", "the night of 4 March 2027"),
    ("last Friday", "Friday 26 February 2027"),
    ("next Monday", "Monday 8 March 2027"),
    ("on Friday 14 June", "Friday 14 June"),
  ] {
    expect minuted("I go {span} {day}.").ends_with("?] {date}.")
    for (answer, link) in [
      (Meaning.past, "before"),
      (Meaning.future, "after"),
      (Meaning.present, "on"),
    ] {
      expect minuted("I go {span} {day}.", answer: answer).ends_with("went {span} {link} {date}.")
    }
  }
}

test "a span before a longer period, or an owner, isn't counted from it" {
  expect minuted("I took a week last year.").ends_with("taken a week in 2026.")
  expect minuted("For a week today's log is kept.")
    .ends_with("a week the log of 3 March 2027 was kept.")
}

test "'ago' never gives the hearing a date that the witness spoke of" {
  span = each("a week", "three days", "two years")
  for day in ["Friday", "Friday 14 June", "5 May", "the 5th"] {
    for answer in plain_meanings {
      expect not minuted("I wrote {span} ago on {day}.", answer: answer).contains("hearing on")
    }
  }
}

test "a day isn't guessed at after 'her', 'no' or 'at Smith's'" {
  expect dated("Her next week was worse.") == "Her [next week?] was worse."
  expect dated("I said no last night.") == "I said no [last night?]."
  expect dated("I was at Smith's last week.") == "I was at Smith's [last week?]."
}

test "a date neither swallows an 'on' nor leaves 'the' without a noun" {
  expect dated("The heating was on yesterday.") == "The heating was on on 2 March 2027."
  expect dated("I read yesterday's.") == "I read 2 March 2027’s."
}

test "a date reads the same whichever way the words before it end" {
  day = each("yesterday", "today", "tomorrow", "last night", "this morning", "last Friday")
  date = dated("I go {day}").trim_prefix("I go on ")
  for lead in ["It was on", "I turned the pump on", "I turned it on", "It went on", "It was off"] {
    expect dated("{lead} {day}.") == "{lead} on {date}."
  }

  for lead in ["I left later on", "It depends on"] {
    expect dated("{lead} {day}.") == "{lead} {date}."
  }

  for rest in [".", " was worse.", " and others.", " very long log."] {
    expect dated("So {day}'s{rest}") == "So {date}’s{rest}"
  }
}

test "the page adds no date that the witness's own words rule out" {
  expect dated("I left last Friday, June 14.") == "I left last Friday, June 14."
  expect dated("I left last June 14.") == "I left last June 14."
  expect dated("three, four days ago") == "three, four days before the hearing"
  expect dated("-9223372036854775808 days ago") == "-9223372036854775808 days before the hearing"
}

test "a month that's followed by its own day or year is left, but not by a count" {
  for rest in [" 14.", " 14th.", " the 14th.", " 2019.", " 2019 I left."] {
    expect dated("So last June{rest}") == "So last June{rest}"
  }

  for rest in [" 14 staff left.", " 2000 staff left.", ", 14 left."] {
    expect dated("So last June{rest}") == "So in June 2026{rest}"
  }
}

test "a range of days is given no date, however it's joined" {
  joint = each(" or ", " to ", ", ", ", maybe ", "-", " - ", " -", "–", "—", "/", "...")
  for (low, high) in [("3", "4"), ("three", "four")] {
    expect dated("{low}{joint}{high} days ago") == "{low}{joint}{high} days before the hearing"
  }
}

test "a day word or a negative isn't hidden by a hyphen after it" {
  expect minuted("I left yesterday-it was late.")
    .ends_with("left on 2 March 2027-it had been late.")
  expect minuted("I don't-I didn't see it.").ends_with("she did not-she had not seen it.")
}

test "'tomorrow week' isn't dated as tomorrow" {
  expect minuted("I will go tomorrow week.") == "Ms Okafor said: “I will go tomorrow week.”"
}

test "a day with a span straight after it is never given its own date" {
  day = each("yesterday", "today", "tomorrow", "Tomorrow", "tonight", "Friday", "next Friday")
  for span in [" week", " fortnight", "-week"] {
    for form in ["I will go _.", "_ I will go.", "It is _, I think.", "Will he go _?"] {
      sentence = form.replace("_", day + span)
      expect minuted(sentence).ends_with(": “{sentence}”")
    }
  }
}

test "a week that only stands near a day leaves it dated" {
  expect minuted("Yesterday, week 3 began.").contains("on 2 March 2027, week 3")
  expect minuted("Yesterday weeks of work ended.").contains("on 2 March 2027 weeks of work")
  expect minuted("I began yesterday's week.").contains("the week of 2 March 2027")
}

test "yesterday is the day before any hearing date" (date: HearingDate) {
  context = Context { hearing: Hearing { ..hearing_of(), date } }
  day = date.plus_days(-1) else panic("no such day")
  written = "{day.day} {time.month_names[day.month - 1]} {day.year}"
  expect report("I left yesterday.", context).text
    == "Ms Okafor said that she had left on {written}."
}

test "a day word is dated after a word that points or describes" {
  (spoken, expected) = each(
    ("I only saw this yesterday.", "she had only seen that on 2 March 2027."),
    ("I will check this tomorrow.", "she would check that on 4 March 2027."),
    ("I said the same yesterday.", "she had said the same on 2 March 2027."),
    ("I was shown this this morning.", "she had been shown that on the morning of 3 March 2027."),
    ("I saw this this week.", "she had seen that in the week beginning 1 March 2027."),
    ("I went to Smith's yesterday.", "she had gone to Smith's on 2 March 2027."),
    (
      "I missed the tomorrow evening shift.",
      "she had missed the shift of the evening of 4 March 2027.",
    ),
    ("I saw it on the Today programme.", "she had seen it on the Today programme."),
  )

  expect minuted(spoken) == "Ms Okafor said that {expected}"
}

test "a count after a weekday doesn't stop it being dated" {
  expect minuted("Last Friday, 20 staff walked out.")
    == "Ms Okafor said that on Friday 26 February 2027, 20 staff had walked out."
  expect minuted("I left on Friday 14 June.")
    == "Ms Okafor said that she had left on Friday 14 June."
}

test "the clerk says whether 'that last night' is counted from the hearing" {
  (spoken, open, meaning, settled) = each(
    (
      "I sat with him on that last night.",
      "on that [last night?].",
      Meaning.unchanged,
      "on that last night.",
    ),
    (
      "I said that last Friday.",
      "said that [last Friday?].",
      Meaning.past,
      "said that on Friday 26 February 2027.",
    ),
    (
      "I only saw this last week.",
      "seen that [last week?].",
      Meaning.present,
      "seen that in the week beginning 22 February 2027.",
    ),
    ("Was that last Friday?", "been [last Friday?].", Meaning.unchanged, "been last Friday."),
  )

  expect minuted(spoken).ends_with(open)
  expect minuted(spoken, answer: meaning).ends_with(settled)
}

test "'a week ago yesterday' is counted from yesterday" {
  expect minuted("I wrote a week ago yesterday.")
    == "Ms Okafor said that she had written a week before 2 March 2027."
  expect minuted("I wrote two weeks ago last Friday.")
    == "Ms Okafor said that she had written two weeks before Friday 26 February 2027."
}

test "a question never parts 'ago' from the day that it's counted from" {
  day = each(
    "yesterday",
    "today",
    "yesterday morning",
    "this morning",
    "last Friday",
    "last night",
    "Friday",
  )
  for form in ["Did the visit _ help?", "Was the visit _ minuted?", "Was _ the day?", "Was it _?"] {
    expect not minuted(form.replace("_", "a week ago {day}")).contains("the hearing")
  }
}

test "a question is given the date of its day phrase, or else is quoted" {
  (day, date) = each(
    ("yesterday morning", "the morning of 2 March 2027"),
    ("this morning", "the morning of 3 March 2027"),
    ("last night", "the night of 2 March 2027"),
    ("the day before yesterday", " 1 March 2027"),
    ("the day after tomorrow", " 5 March 2027"),
    ("this week", "the week beginning 1 March 2027"),
    ("last Friday", "Friday 26 February 2027"),
    ("Friday night", "the night of Friday 26 February 2027"),
    ("next month", "April 2027"),
  )

  for form in [
    "Was the meeting _?", "When was _?", "How was _?", "Where was Smith _?", "Was the ward busy _?",
    "Was _ wet?", "Did the visit _ help?", "Has the nurse _ gone?", "Did _ go well?",
  ] {
    question = form.replace("_", day)
    text = minuted(question, answer: :past)
    expect text.contains(date) or text == "Ms Okafor asked: “{question}”"
  }

  expect minuted("Was it {day}?", answer: :past).contains(date)
}

test "the 'last' of 'last night' is no verb" {
  (spoken, expected) = each(
    ("Did the one last night work?", "asked whether the one [last night?] had worked."),
    ("I didn't last Friday.", "said that she had not on Friday 26 February 2027."),
    (
      "I didn't go today or last Friday.",
      "said that she had not gone on 3 March 2027 or on Friday 26 February 2027.",
    ),
    ("Did it last long?", "asked whether it had lasted long."),
  )

  expect minuted(spoken) == "Ms Okafor {expected}"
}

// Words that a day phrase might be taken to belong to, as well as those of the salad.
const neighbours =
  "{salad} that one each every no his her Smith's same following previous on the_same"

test "a day word gets its date whatever word comes before it" {
  word = each(neighbours.words().list())

  // By itself, "'s" would open a quotation.
  neighbour = if word == "'s" { "it's" } else { word.replace("_", " ") }
  for (day, date) in [
    ("yesterday", "2 March 2027"),
    ("today", "3 March 2027"),
    ("tomorrow", "4 March 2027"),
    ("tonight", "the night of 3 March 2027"),
    ("this morning", "the morning of 3 March 2027"),
    ("this afternoon", "the afternoon of 3 March 2027"),
    ("this evening", "the evening of 3 March 2027"),
  ] {
    expect minuted("I saw {neighbour} {day}.").contains(date)
  }
}

test "a reported sentence has no 'yesterday', 'today' or 'tomorrow', whatever stands round it" (
  before: List<u8>,
  after: List<u8>,
  meaning: Meaning,
) {
  day = each("yesterday", "today", "tomorrow's")
  minute = minute_answering("I saw {tossed(before)} {day} {tossed(after)}", meaning)
  if minute.style != :reported { return }
  for piece in minute.pieces.filter(piece => piece.kind != :quotation) {
    expect not ["yesterday", "today", "tomorrow"].any(word => piece.text.contains(word))
  }
}

test "no other rule takes a day out of the minute" {
  neighbour = each(neighbours.words().list()).replace("_", " ")
  for day in ["last Friday", "last week", "last night", "last June", "next year"] {
    for form in [
      "I saw _.",
      "I _ left.",
      "I didn't go _.",
      "Did _ help?",
      "Did the visit _ help?",
    ] {
      text = minuted(form.replace("_", "{neighbour} {day}"))
      expect text.contains(day) or ["2026", "2027", "2028"].any(year => text.contains(year))
    }
  }
}

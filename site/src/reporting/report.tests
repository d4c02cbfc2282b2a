import time
import ./capitals { names_in }
import ./corrections { corrections_for }
import ./doubts { Meaning }
import ./hearing { Hearing, HearingDate }
import ./helpers { hearing_of, minute_answering, minuted, overwritten, salad, tossed }

test "the brief's own example" {
  sentence = "I wrote to you yesterday, and we will publish soon"
  expect report(sentence, Context { hearing: hearing_of() }).text
    == "Ms Okafor said that she had written to [you?] on 2 March 2027, and [we?] would publish soon."
  expect minuted(sentence)
    == "Ms Okafor said that she had written to the Chair on 2 March 2027, and the Trust would publish soon."
}

test "the frame varies through a paragraph, and names the speaker where it has to" {
  expect minuted("I agree!", place: 1) == "She added that she agreed."
  expect minuted("But I agree.", place: 2) == "But she said that she agreed."
  expect minuted("Well, this is new.", place: 2) == "She said that that was new."
  expect minuted("She agrees.", place: 2) == "Ms Okafor said that she (not Ms Okafor) agreed."
}

test "a paragraph's number stays in front of the frame" {
  expect minuted("12. The pump failed.") == "12. Ms Okafor said that the pump had failed."
  expect minuted("A: Did it fail?") == "A: Ms Okafor asked whether it had failed."
}

test "a number keeps its sign and its decimal point" {
  (spoken, expected) = each(
    ("–5 was the reading.", "–5 had been the reading."),
    ("<5 came.", "<5 had come."),
    ("£ 40 was missing.", "£ 40 had been missing."),
    (".5 was the reading.", ".5 had been the reading."),
  )

  expect minuted(spoken) == "Ms Okafor said that {expected}"
}

test "a simple question becomes a statement" {
  (spoken, expected) = each(
    ("Did you read my letter?", "asked whether the Chair had read her letter."),
    ("Why wasn't I told?!", "asked why she had not been told."),
    ("Didn't the two pumps fail?", "asked whether the two pumps had not failed."),
    ("What do you want?", "asked what the Chair wanted."),
    ("Doesn't it matter?", "asked whether it did not matter."),
    ("Shall I go on?", "asked whether she should go on."),
    ("Would you agree?", "asked whether the Chair would agree."),
    ("Are we late?", "asked whether the Trust was late."),
    ("Who signed it?", "asked who had signed it."),
    ("If it was safe, did they say so?", "asked, if it had been safe, whether they had said so."),
  )

  expect minuted(spoken) == "Ms Okafor {expected}"
}

test "'Didn't anyone check?' is quoted, since the minute would ask something else" {
  question = each("Didn't anyone check?", "Why wasn't anything done?", "Why didn't anyone call me?")
  expect minuted(question) == "Ms Okafor asked: “{question}”"
}

test "any other negative question is reported" {
  (spoken, expected) = each(
    ("Didn't the nurse see anyone?", "whether the nurse had not seen anyone."),
    ("Did anyone not sign?", "whether anyone had not signed."),
    ("Wasn't there anyone on duty?", "whether there had not been anyone on duty."),
    ("Who hasn't any money?", "who had not any money."),
    ("Did he know there wasn't any water?", "whether he had known there had not been any water."),
  )

  expect minuted(spoken) == "Ms Okafor asked {expected}"
}

test "yesterday is the day before any hearing date" (date: HearingDate) {
  context = Context { hearing: Hearing { ..hearing_of(), date } }
  day = date.plus_days(-1) else panic("no such day")
  written = "{day.day} {time.month_names[day.month - 1]} {day.year}"
  expect report("I left yesterday.", context).text
    == "Ms Okafor said that she had left on {written}."
}

test "a day word is dated after a word that points or describes" {
  (spoken, expected) = each(
    ("I only saw this yesterday.", "she had only seen that on 2 March 2027."),
    ("I will check this tomorrow.", "she would check that on 4 March 2027."),
    ("I said the same yesterday.", "she had said the same on 2 March 2027."),
    ("I was shown this this morning.", "she had been shown that on the morning of 3 March 2027."),
    ("I saw this this week.", "she had seen that in the week beginning 1 March 2027."),
    ("I went to Smith's yesterday.", "she had gone to Smith's on 2 March 2027."),
    (
      "I missed the tomorrow evening shift.",
      "she had missed the shift of the evening of 4 March 2027.",
    ),
    ("I saw it on the Today programme.", "she had seen it on the Today programme."),
  )

  expect minuted(spoken) == "Ms Okafor said that {expected}"
}

test "a count after a weekday doesn't stop it being dated" {
  expect minuted("Last Friday, 20 staff walked out.")
    == "Ms Okafor said that on Friday 26 February 2027, 20 staff had walked out."
  expect minuted("I left on Friday 14 June.")
    == "Ms Okafor said that she had left on Friday 14 June."
}

test "the clerk says whether 'that last night' is counted from the hearing" {
  (spoken, open, meaning, settled) = each(
    (
      "I sat with him on that last night.",
      "on that [last night?].",
      Meaning.unchanged,
      "on that last night.",
    ),
    (
      "I said that last Friday.",
      "said that [last Friday?].",
      Meaning.past,
      "said that on Friday 26 February 2027.",
    ),
    (
      "I only saw this last week.",
      "seen that [last week?].",
      Meaning.present,
      "seen that in the week beginning 22 February 2027.",
    ),
    ("Was that last Friday?", "been [last Friday?].", Meaning.unchanged, "been last Friday."),
  )

  expect minuted(spoken).ends_with(open)
  expect minuted(spoken, answer: meaning).ends_with(settled)
}

test "'a week ago yesterday' is counted from yesterday" {
  expect minuted("I wrote a week ago yesterday.")
    == "Ms Okafor said that she had written a week before 2 March 2027."
  expect minuted("I wrote two weeks ago last Friday.")
    == "Ms Okafor said that she had written two weeks before Friday 26 February 2027."
}

test "a question never parts 'ago' from the day that it's counted from" {
  day = each(
    "yesterday",
    "today",
    "yesterday morning",
    "this morning",
    "last Friday",
    "last night",
    "Friday",
  )
  for form in ["Did the visit _ help?", "Was the visit _ minuted?", "Was _ the day?", "Was it _?"] {
    expect not minuted(form.replace("_", "a week ago {day}")).contains("the hearing")
  }
}

test "a question is given the date of its day phrase, or else is quoted" {
  (day, date) = each(
    ("yesterday morning", "the morning of 2 March 2027"),
    ("this morning", "the morning of 3 March 2027"),
    ("last night", "the night of 2 March 2027"),
    ("the day before yesterday", " 1 March 2027"),
    ("the day after tomorrow", " 5 March 2027"),
    ("this week", "the week beginning 1 March 2027"),
    ("last Friday", "Friday 26 February 2027"),
    ("Friday night", "the night of Friday 26 February 2027"),
    ("next month", "April 2027"),
  )

  for form in [
    "Was the meeting _?", "When was _?", "How was _?", "Where was Smith _?", "Was the ward busy _?",
    "Was _ wet?", "Did the visit _ help?", "Has the nurse _ gone?", "Did _ go well?",
  ] {
    question = form.replace("_", day)
    text = minuted(question, answer: :past)
    expect text.contains(date) or text == "Ms Okafor asked: “{question}”"
  }

  expect minuted("Was it {day}?", answer: :past).contains(date)
}

test "'this' may be a question's whole subject, even before a weekday" {
  expect minuted("Is this Friday?") == "Ms Okafor asked whether that was [Friday?]."
}

test "the 'last' of 'last night' is no verb" {
  (spoken, expected) = each(
    ("Did the one last night work?", "asked whether the one [last night?] had worked."),
    ("I didn't last Friday.", "said that she had not on Friday 26 February 2027."),
    (
      "I didn't go today or last Friday.",
      "said that she had not gone on 3 March 2027 or on Friday 26 February 2027.",
    ),
    ("Did it last long?", "asked whether it had lasted long."),
  )

  expect minuted(spoken) == "Ms Okafor {expected}"
}

test "a negative survives an odd apostrophe, or none" {
  (spoken, expected) = each(
    ("I didn´t see it.", "she had not seen it."),
    ("I didn‘t see it.", "she had not seen it."),
    ("I mustnt go.", "she must not go."),
    ("I didnae see it.", "she had not seen it."),
    ("I didn`t see yesterday`s log.", "she had not seen the log of 2 March 2027."),
  )

  expect minuted(spoken) == "Ms Okafor said that {expected}"
}

test "a hedge that's a verb is shifted, and still hedges" {
  expect minuted("I think it may have leaked, or so it seems.")
    == "Ms Okafor said that she thought it might have leaked, or so it seemed."
}

// The minute once the clerk has put `wording` in place of one mark.
fn with_mark_reworded(sentence: Str, mark: Str, wording: Str) -> Text {
  context = Context { hearing: hearing_of() }
  pieces = report(sentence, context).pieces
  wordings: List<Text> = pieces.map(piece => if piece.text == mark { wording } else { piece.text })
  report(sentence, Context { ..context, corrections: corrections_for(pieces, wordings) }).text
}

test "rewording a mark never runs a negative or a number into another word" {
  (spoken, mark, wording, expected) = each(
    ("I saw 4 (50 in all).", "(", "", "4 50 in all)."),
    ("I saw 4,(500).", "(", "", "4, 500)."),
    ("I paid (£40).", "(", "", "paid £40)."),
    ("I saw it (no more).", "(", "k", "it k no more)."),
    ("I saw it (no more).", "(", "café", "it café no more)."),
    ("I saw 4—not 5.", "—", "but", "4 but not 5."),
    ("I saw it (no more).", "(", "[", "it [no more)."),
  )

  expect with_mark_reworded(spoken, mark, wording).ends_with(expected)
}

test "a hedge of several words is converted, but can't be reworded away" {
  (spoken, expected, kept) = each(
    ("I sort of knew.", "she had sort of known.", "sort of"),
    ("I'm pretty sure it was.", "she was pretty sure it had been.", "pretty sure"),
    ("I'm not quite certain.", "she was not quite certain.", "not quite certain"),
    ("In my view it is safe.", "in her view it was safe.", "in view"),
    ("So far as I know, it is.", "so far as she knew, it was.", "so far as"),
    ("It is more or less full.", "it was more or less full.", "more or less"),
    ("At least 40 came.", "at least 40 had come.", "at least 40"),
    ("It is 9, give or take an hour.", "it was 9, give or take an hour.", "9 give or take"),
    ("It is possible.", "it was possible.", "possible"),
  )

  expect minuted(spoken) == "Ms Okafor said that {expected}"
  expect overwritten(spoken, "") == kept
}

test "a hedge that's a verb can't be reworded away, or into another verb" {
  sentence = "I think it may have leaked, or so it seemed, and I don't recall why."
  expect overwritten(sentence, "") == "thought might or so had seemed not recall"
  expect overwritten(sentence, "knew").replace("knew", "").words().list().join(" ")
    == "thought might or so had seemed not recall"
  expect overwritten("I think so.", "thinks") == "thinks thinks thinks thinks thinks"
}

test "each hedging verb is still shifted in every tense" {
  (base, present, past) = each(
    ("think", "thinks", "thought"),
    ("believe", "believes", "believed"),
    ("suppose", "supposes", "supposed"),
    ("guess", "guesses", "guessed"),
    ("reckon", "reckons", "reckoned"),
    ("suspect", "suspects", "suspected"),
    ("assume", "assumes", "assumed"),
    ("presume", "presumes", "presumed"),
    ("imagine", "imagines", "imagined"),
    ("expect", "expects", "expected"),
    ("understand", "understands", "understood"),
    ("doubt", "doubts", "doubted"),
    ("estimate", "estimates", "estimated"),
    ("recall", "recalls", "recalled"),
    ("recollect", "recollects", "recollected"),
    ("remember", "remembers", "remembered"),
    ("allege", "alleges", "alleged"),
    ("seem", "seems", "seemed"),
    ("appear", "appears", "appeared"),
    ("tend", "tends", "tended"),
  )

  for (spoken, expected, kept) in [
    ("I {base} so.", "said that she {past} so.", past[..]),
    ("He {present} so.", "said that he {past} so.", past),
    ("I {past} so.", "said that she had {past} so.", "had {past}"),
    ("I never {past} so.", "said that she had never {past} so.", "never {past}"),
    ("I didn't {base} so.", "said that she had not {past} so.", "not {past}"),
    ("Do they {base} so?", "asked whether they {past} so.", past),
  ] {
    expect minuted(spoken) == "Ms Okafor {expected}"
    expect overwritten(spoken, "") == kept
  }
}

test "the month of May is no hedge" {
  expect overwritten("I left in May.", "") == ""
  expect overwritten("May I go?", "") == "might"
}

test "a nested quotation is untouched" {
  expect minuted(`He told me, "We won't be here tomorrow, I promise."`)
    == `Ms Okafor said that he had told her, "We won't be here tomorrow, I promise."`
}

test "a nested quotation is untouched, however it opens" {
  quotation = each(
    `,"£40 is what I want today"`,
    ` 'cause of death is unknown, I will check tomorrow'`,
    ` ‘ I will go tomorrow ’`,
    ` ”I will go tomorrow”`,
  )

  expect minuted("He said{quotation}.") == "Ms Okafor said that he had said{quotation}."
}

test "a nested quotation is untouched to its very end" {
  quotation = each(
    `'the drivers' rota is 'wrong' and I will fix it'`,
    `"the 6" pipe is "fine" and I will go tomorrow"`,
    `'a cup o' tea is what I want today'`,
  )

  expect minuted("He said {quotation}.") == "Ms Okafor said that he had said {quotation}."
}

test "what can't safely be reworded is quoted" {
  sentence =
    each("Yes.", "Thank you.", "Please read what I wrote.", "Because I was late.", "Don't go.")
  expect minuted(sentence) == "Ms Okafor said: “{sentence}”"
  expect minuted("You knew, didn't you?") == "Ms Okafor asked: “You knew, didn't you?”"
}

test "the first word keeps its capital only if it's a name" {
  expect minuted("Residents called.") == "Ms Okafor said that residents had called."
  expect minuted("Mr Reid called.") == "Ms Okafor said that Mr Reid had called."
  expect minuted("Kelly called.") == "Ms Okafor said that [Kelly?] had called."
  expect minuted("Silt fell.", answer: :common) == "Ms Okafor said that silt had fallen."
  context = Context { hearing: hearing_of(), names: names_in(["I met Kelly."]) }
  expect report("Kelly called.", context).text == "Ms Okafor said that Kelly had called."
}

test "'here' and 'now' wait for the clerk" {
  expect minuted("I am here now.") == "Ms Okafor said that she was [here?] [now?]."
  expect minuted("I am here.", answer: :at_hearing) == "Ms Okafor said that she was at the hearing."
  expect minuted("It was late by now.", answer: :elsewhere)
    == "Ms Okafor said that it had been late by then."
}

test "minutes that are pasted back in are left as they are" {
  sentence = each(
    "Ms Okafor said that she knew that the pump was old.",
    "But ms okafor asked whether it was safe.",
    "Ms Okafor said: “Yes.”",
    "[She?] said that it was late.",
    "Ms Okafor accepted that it was late.",
  )

  expect minuted(sentence) == sentence
}

test "minutes are left however the speaker's name is punctuated, and whatever follows 'said'" {
  name = each("Ms Okafor", "Ms. Okafor", "MS OKAFOR", "3. Ms. Okafor", "But Ms Okafor")
  for frame in [
    "said", "said that", "added,", "asked if", "asked whether", "then said that", "also explained",
    "told the Chair that", "denied that", "said to Your Honour that",
  ] {
    sentence = "{name} {frame} the ward was closed."
    expect minuted(sentence) == sentence
  }
}

test "the page's own minute is left, whatever the speaker is called" {
  speaker =
    each("", "Dr. J.R. Rao", "So Yeon", "Jo (nurse)", "Tom Lee Jr.", "Witness 3", "[X]", "Éa")
  context = Context { hearing: Hearing { ..hearing_of(), speaker } }
  for spoken in ["I am unwell.", "But I am unwell.", "12. Is it late?", "Thank you."] {
    first = report(spoken, context).text
    expect report(first, context).text == first
  }
}

test "a 'Your' in a name doesn't make minutes into testimony" {
  expect minuted("She said that Your Honour was right.")
    == "[She?] said that Your Honour was right."
}

test "the clerk says whether 'She said that' is minutes or testimony about someone else" {
  sentence = "She added that it was late."
  expect minuted(sentence) == "[She?] added that it was late."
  expect minuted(sentence, answer: :minuted) == sentence
  expect minuted(sentence, answer: :spoken)
    == "Ms Okafor said that she (not Ms Okafor) had added that it had been late."
  expect minuted("She said that mine workers knew.") == "[She?] said that mine workers knew."
  expect minuted(`She said: “a " was you “”`).starts_with("[She?] said:")
  expect minuted("She said that I knew.")
    == "Ms Okafor said that she had said that she (Ms Okafor) had known."
}

test "the clerk is asked about any other sentence that could be minutes" {
  (sentence, converted) = each(
    ("She said she was unwell.", "she (not Ms Okafor) had said she had been unwell."),
    ("She then asked if it was shut.", "she (not Ms Okafor) had then asked if it had been shut."),
    ("Mrs Okafor said it was late.", "Mrs Okafor had said it had been late."),
    ("Ms Grace Okafor said that it was.", "Ms Grace Okafor had said that it had been."),
    ("The witness said that it was late.", "the witness had said that it had been late."),
    ("Ms Okafor was unwell.", "Ms Okafor had been unwell."),
  )

  expect minuted(sentence) == "[Minutes?] {sentence}"
  expect minuted("[Minutes?] {sentence}") == "[Minutes?] {sentence}"
  for (answer, expected) in [
    (Meaning.minuted, sentence),
    (Meaning.spoken, "Ms Okafor said that {converted}"),
    (Meaning.past, "[Minutes?] {sentence}"),
  ] {
    var context = Context { hearing: hearing_of() }
    context.answers[whole_sentence] = answer
    expect report(sentence, context).text == expected
  }
}

test "testimony about what someone else said is converted without asking" {
  sentence = each(
    "She said nothing.",
    "She agreed and left.",
    "She said I was late.",
    "He said it was late.",
    "Mr Reid said it was late.",
    "Mr Okafor told me it was late.",
  )

  expect report(sentence, Context { hearing: hearing_of() }).style == :reported
}

test "minutes that open with a pronoun keep even their contractions" {
  rest = each("added that she had seen the Trust’s not.", "said that it's late, and didn't go.")
  expect minuted("She {rest}") == "[She?] {rest}"
  expect minuted("12. But she {rest}") == "12. But [she?] {rest}"
  expect minuted("12. But she {rest}", answer: :minuted) == "12. But she {rest}"
}

// This counts by spelling alone, so that it shares nothing with the code that recognises words. The
// mark on someone else's "she" denies nothing that was said.
fn times_in(text: Str, word: Str) -> Int {
  unmarked = text.replace("(not Ms Okafor", "")
  spelled_out = unmarked.replace("n't", " not").replace("“", "").replace("”", "").lower_ascii()
  spelled_out.split_in(ascii_set(" ,.?!()")).count(part => part == word)
}

test "no negative, number or hedge is lost or added" (picks: List<u8>, meaning: Meaning) {
  sentence = tossed(picks)
  text = minute_answering(sentence, meaning).text
  for word in ["not", "never", "nobody", "probably", "perhaps", "about", "three", "40"] {
    expect times_in(text, word) == times_in(sentence, word)
  }

  expect text.count(`"I am late"`) == sentence.count(`"I am late"`)
}

test "no negative, number or hedge is lost, however the clerk rewords" (
  picks: List<u8>,
  choices: List<u8>,
) {
  // Brackets and dashes touch the words beside them.
  sentence = "I saw {tossed(picks)}".replace("( ", "(").replace(" ! ", "—")
  context = Context { hearing: hearing_of() }
  pieces = report(sentence, context).pieces
  var wordings = pieces.map(piece => piece.text)
  for index, choice in choices {
    if index < wordings.size { wordings[index] = ["", "k", "0", ","][Int(choice) % 4] }
  }

  text =
    report(sentence, Context { ..context, corrections: corrections_for(pieces, wordings) }).text
  (written, spoken) = (text.replace("—", " "), sentence.replace("—", " "))
  for word in ["not", "never", "nobody", "probably", "perhaps", "three", "40"] {
    expect times_in(written, word) == times_in(spoken, word)
  }
}

test "converting the minutes changes nothing more" (picks: List<u8>, meaning: Meaning) {
  first = minute_answering("I saw {tossed(picks)}", meaning, place: each(0, 1)).text
  expect minute_answering(first, :minuted).text == first
}

test "a reported sentence has no 'I', 'we' or 'you' outside its quotations and doubts" (
  picks: List<u8>,
  meaning: Meaning,
) {
  minute = minute_answering(tossed(picks), meaning)
  if minute.style != :reported { return }
  for piece in minute.pieces {
    expect piece.text.lower_ascii() is not "i" | "me" | "my" | "we" | "our" | "you" | "your"
  }
}

// Words that a day phrase might be taken to belong to, as well as those of the salad.
const neighbours =
  "{salad} that one each every no his her Smith's same following previous on the_same"

test "a day word gets its date whatever word comes before it" {
  word = each(neighbours.words().list())

  // By itself, "'s" would open a quotation.
  neighbour = if word == "'s" { "it's" } else { word.replace("_", " ") }
  for (day, date) in [
    ("yesterday", "2 March 2027"),
    ("today", "3 March 2027"),
    ("tomorrow", "4 March 2027"),
    ("tonight", "the night of 3 March 2027"),
    ("this morning", "the morning of 3 March 2027"),
    ("this afternoon", "the afternoon of 3 March 2027"),
    ("this evening", "the evening of 3 March 2027"),
  ] {
    expect minuted("I saw {neighbour} {day}.").contains(date)
  }
}

test "a reported sentence has no 'yesterday', 'today' or 'tomorrow', whatever stands round it" (
  before: List<u8>,
  after: List<u8>,
  meaning: Meaning,
) {
  day = each("yesterday", "today", "tomorrow's")
  minute = minute_answering("I saw {tossed(before)} {day} {tossed(after)}", meaning)
  if minute.style != :reported { return }
  for piece in minute.pieces.filter(piece => piece.kind != :quotation) {
    expect not ["yesterday", "today", "tomorrow"].any(word => piece.text.contains(word))
  }
}

test "no other rule takes a day out of the minute" {
  neighbour = each(neighbours.words().list()).replace("_", " ")
  for day in ["last Friday", "last week", "last night", "last June", "next year"] {
    for form in [
      "I saw _.",
      "I _ left.",
      "I didn't go _.",
      "Did _ help?",
      "Did the visit _ help?",
    ] {
      text = minuted(form.replace("_", "{neighbour} {day}"))
      expect text.contains(day) or ["2026", "2027", "2028"].any(year => text.contains(year))
    }
  }
}

// "Not anyone" is nobody, but "anyone not" is somebody.
const swayed_subjects = [
  "anyone", "anybody", "anything", "everyone", "everybody", "everything", "any nurse",
  "any of them", "either nurse", "every nurse", "one nurse", "one of them", "a single nurse",
  "anyone's nurse", "ANYONE", "someone", "somebody", "something", "some nurses", "each nurse",
  "many nurses", "most nurses", "several nurses", "nobody", "two nurses", "a few nurses",
  "Smith or Jones", "they or anyone", "the nurse or the doctor", "a member of any team",
]

test "a negative that was asked before 'anyone', or its like, is never minuted after it" {
  lead = each("", "why ", "what ", "which pump ", "But ", "If so, why ", "Did he go, and ")
  (auxiliary, rest) = each(
    ("didn't", "check"),
    ("did not", "check it"),
    ("doesnt", "know"),
    ("can’t", "help me"),
    ("cannot", "say"),
    ("wasn't", "told"),
    ("hasn't", "been seen"),
    ("won't", "recalibrate"),
    ("didn't", "call, who was on duty"),
  )

  for subject in swayed_subjects {
    question = "{lead}{auxiliary} {subject} {rest}?"
    expect minuted(question) == "Ms Okafor asked: “{question}”"
  }
}

test "a question with no negative before 'anyone', or its like, is still reported" {
  subject = each(swayed_subjects)
  expect minuted("Did {subject} check?") == "Ms Okafor asked whether {subject} had checked."
  expect minuted("Did {subject} not check?") == "Ms Okafor asked whether {subject} had not checked."
  expect minuted("Didn't he see {subject}?") == "Ms Okafor asked whether he had not seen {subject}."
}

// A sentence that's built from parts whose minutes are known.
data Parts { subject: u8, verb: u8, rest: u8, is_hedged: Bool }

fn clause_from(parts: Parts) -> (Text, Text) {
  subjects = [
    ("I", "she"), ("they", "they"), ("the engineers", "the engineers"), ("we", "the Trust"),
  ]
  verbs = [
    ("_saw", "had _seen"), ("_checked", "had _checked"), ("_know", "_knew"),
    ("_didn't see", "_had not seen"), ("will _check", "would _check"),
    ("have _seen", "had _seen"), ("had _seen", "had _seen"), ("_can't see", "_could not see"),
  ]

  rests = [
    ("the valve", "the valve"),
    ("my 2 notes", "her 2 notes"),
    ("the gate yesterday", "the gate on 2 March 2027"),
    (`the sign "I am out"`, `the sign "I am out"`),
  ]

  subject = subjects[Int(parts.subject) % subjects.size]
  verb = verbs[Int(parts.verb) % verbs.size]
  rest = rests[Int(parts.rest) % rests.size]
  hedge = if parts.is_hedged { "probably " } else { "" }
  (
    "{subject.0} {verb.0.replace("_", hedge)} {rest.0}",
    "{subject.1} {verb.1.replace("_", hedge)} {rest.1}",
  )
}

test "two clauses are each reported as a clerk would" (first: Parts, second: Parts) {
  link = each(", and", " but", " because", " when")
  (a, b) = (clause_from(first), clause_from(second))

  // The Trust is "it" once it's been named.
  second_minute = if a.0.starts_with("we") { b.1.replace("the Trust", "it") } else { b.1 }
  expect minuted("So {a.0}{link} {b.0}.") == "So Ms Okafor said that {a.1}{link} {second_minute}."
}

test "the doctor's denial isn't minuted as the witness's" {
  sentence = each(
    "The doctor said, I did not give the dose.",
    "The manager told me, we will sack you tomorrow.",
  )

  expect minuted(sentence) == "Ms Okafor said: “{sentence}”"
}

test "words that follow 'said' or 'told' with no marks are never shifted, whoever hears them" {
  lead = each(
    "He said",
    "Smith says",
    "I said",
    "I was told",
    "He said to me",
    "He said to the night nurse",
    "He told us all",
    "He told her",
    "He told her sister",
    "He told Dr. Rao",
    "He told everyone",
    "He told me and my two sisters",
    "He told one of the nurses",
    "He told Smith's deputy",
    "He told the nurse in charge",
    "He told the nurse on the ward",
    "He said to the man from Acme",
    "As I left the doctor said",
    "As soon as he said",
    "HE SAID",
  )

  for mark in [",", ":"] {
    for words in [
      "I did not go", "We will sack you", "that was my fault", "the pump is mine", "don't tell me",
      "if you go I will know", "[pause] I am late", "what I want is this",
    ] {
      sentence = "{lead}{mark} {words}."
      expect minuted(sentence) == "Ms Okafor said: “{sentence}”"
    }
  }
}

test "a sentence is still reported where 'said' or 'told' brings in nobody's words" {
  (spoken, expected) = each(
    ("I told the manager, but he ignored me.", "she had told the manager, but he had ignored her."),
    ("I told the manager, who left.", "she had told the manager, who had left."),
    ("I told him, because it was late.", "she had told him, because it had been late."),
    ("I told him, when he came.", "she had told him, when he had come."),
    ("He said, however, that I knew.", "he had said, however, that she had known."),
    ("He told me to wait, I think.", "he had told her to wait, she thought."),
    ("He told me the rule, I think.", "he had told her the rule, she thought."),
    ("I told Smith it was late, I think.", "she had told Smith it had been late, she thought."),
    ("He said nothing, I think.", "he had said nothing, she thought."),
    (`He said to me: "I will go."`, `he had said to her: "I will go."`),
    ("As I said, I will go.", "as she had said, she would go."),
  )

  expect minuted(spoken) == "Ms Okafor said that {expected}"
}

test "an aside such as 'As I said,' brings in nobody's words" {
  aside = each(
    "As I said",
    "Like I said",
    "But as I have already said",
    "As I told you",
    "As I was told",
    "As the doctor said to me",
    "Just as Dr. Rao says",
    "As I think I said",
    "As said",
    "That said",
    "That being said",
    "All told",
    "Truth be told",
    "It has to be said",
  )

  expect minuted("{aside}, I will go.").ends_with(", she would go.")
  expect minuted("It rained and, {aside.lower_ascii()}, I left.").ends_with(", she had left.")
}

test "the witness's words between 'yes' and a later owner aren't left as if they were quoted" {
  sentence = "He said 'yes' and I checked the patients' notes."
  expect minuted(sentence) == "Ms Okafor said: “{sentence}”"
  expect minuted("He said 'the boys' coats are wet' and I left.")
    == "Ms Okafor said that he had said 'the boys' coats are wet' and she had left."
}

test "whichever marks could end a quotation, its words and the witness's are never mixed" {
  (open, close) = each(("'", "'"), ("‘", "’"), ("\"", "\""), ("“", "”"))
  (inner, owner) =
    ("{open}wrong{close}", "the {if open is "'" | "‘" { "boys" } else { "6" }}{close}")
  for held in ["yes", "4", "no", "I ran", "I want {owner} pipe", "{owner} pipe is {inner} for us"] {
    for rest in [
      "it",
      "{owner} pipe",
      owner,
      "{inner} on {owner} pipe",
      "{open}{owner} pipe{close}",
    ] {
      quotation = "{open}{held}{close}"
      sentence = "He said {quotation} and I saw {rest}."
      text = minuted(sentence)
      expect text == "Ms Okafor said that he had said {quotation} and she had seen {rest}."
        or text == "Ms Okafor said: “{sentence}”"
    }
  }
}

test "a quotation that only one mark could end, or that one surely does, is still reported" {
  said = each(
    "'yes'",
    "'no' to the boys' mother",
    "'yes', not 'no', to the boys' mother",
    "'the boys' and the girls' coats are wet'",
    `"4", "5" or "no"`,
  )

  expect minuted("He said {said} and I left.")
    == "Ms Okafor said that he had said {said} and she had left."
}

test "an opening 'IT' is the department" {
  expect minuted("IT told me to wait.") == "Ms Okafor said that IT had told her to wait."
}

test "a name that's spelled like a pronoun is minuted as any other is, wherever it stands" {
  name = each("IT", "US", "WHO")
  for form in [
    "_ told me.", "_ staff rang us.", "_ is slow.", "(_ rang.)", "But _ rang.", "1.2 _ rang.",
    "_'s advice was clear.", "I read _'s advice.", "_'s been slow.", "Did _ ring?",
  ] {
    expect minuted(form.replace("_", name))
      == minuted(form.replace("_", "NHS")).replace("NHS", name)
  }
}

test "a sentence that's all in capitals opens with no such name" {
  expect minuted("IT WAS LATE.") == "Ms Okafor said that it had been LATE."
  expect minuted("(a) WHO IS SMITH?") == "(a) Ms Okafor asked who SMITH was."
}

test "'dunno' keeps its negative, and the noun 'wont' gains none" {
  (spoken, expected) = each(
    ("I dunno who signed it.", "she did not know who had signed it."),
    ("As is my wont, I left early.", "as was her wont, she had left early."),
    ("I wont go.", "she would not go."),
  )

  expect minuted(spoken) == "Ms Okafor said that {expected}"
}

test "'dunno' is minuted just as 'don't know' is" {
  for form in [
    "I _.",
    "They _ why.",
    "I really _ if it was.",
    "He left and I _ when.",
    "We _, sorry.",
  ] {
    (short, plain) = (form.replace("_", "dunno"), form.replace("_", "don't know"))
    expect minuted(short) == minuted(plain)
    expect overwritten(short, "") == "not"
  }
}

test "'wont' and 'cant' are negatives just where a verb could stand" {
  for noun in [
    "It is my wont.", "Our wont is to wait.", "He left, as is his wont.", "It is her wont to wait.",
    "As was Smith's wont he left.", "Their wont was to wait.", "I was wont to wait.",
    "It is my usual wont.", "I checked the cant of the rail.",
  ] {
    text = minuted(noun)
    expect text.starts_with("Ms Okafor said that") and times_in(text, "not") == 0
  }

  for form in [
    "I _.",
    "Those who know her _ say.",
    "A friend of his _ come.",
    "The trouble is his _ start.",
    "Mine will start but his _.",
    "Their _ be time.",
    "Smith's _ start.",
    "Plan A _ work.",
    "I _ to be honest.",
    "The usual _ work.",
    "The trouble is his _ ever start.",
    "What I _ is lie.",
  ] {
    for (short, plain) in [("wont", "won't"), ("cant", "can't")] {
      sentence = form.replace("_", short)
      expect words_of(sentence).count(word => word.kind == :negative) == 1

      // A sentence that's quoted keeps its spelling.
      expect minuted(sentence).replace(short, plain) == minuted(form.replace("_", plain))
    }
  }
}

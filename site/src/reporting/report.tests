import ./capitals { names_in }
import ./corrections { corrections_for }
import ./doubts { Meaning }
import ./helpers { hearing_of, minute_answering, minuted, overwritten, tossed }

test "the brief's own example" {
  sentence = "I wrote to you yesterday, and we will publish soon"
  expect report(sentence, Context { hearing: hearing_of() }).text
    == "Ms Okafor said that she had written to [you?] on 2 March 2027, and [we?] would publish soon."
  expect minuted(sentence)
    == "Ms Okafor said that she had written to the Chair on 2 March 2027, and the Trust would publish soon."
}

test "the frame varies through a paragraph, and names the speaker where it has to" {
  expect minuted("I agree!", place: 1) == "She added that she agreed."
  expect minuted("But I agree.", place: 2) == "But she said that she agreed."
  expect minuted("Well, this is new.", place: 2) == "She said that that was new."
  expect minuted("She agrees.", place: 2) == "Ms Okafor said that she (not Ms Okafor) agreed."
}

test "a paragraph's number stays in front of the frame" {
  expect minuted("12. The pump failed.") == "12. Ms Okafor said that the pump had failed."
  expect minuted("A: Did it fail?") == "A: Ms Okafor asked whether it had failed."
}

test "a number keeps its sign and its decimal point" {
  (spoken, expected) = each(
    ("–5 was the reading.", "–5 had been the reading."),
    ("<5 came.", "<5 had come."),
    ("£ 40 was missing.", "£ 40 had been missing."),
    (".5 was the reading.", ".5 had been the reading."),
  )

  expect minuted(spoken) == "Ms Okafor said that {expected}"
}

test "a negative survives an odd apostrophe, or none" {
  (spoken, expected) = each(
    ("I didn´t see it.", "she had not seen it."),
    ("I didn‘t see it.", "she had not seen it."),
    ("I mustnt go.", "she must not go."),
    ("I didnae see it.", "she had not seen it."),
    ("I didn`t see yesterday`s log.", "she had not seen the log of 2 March 2027."),
  )

  expect minuted(spoken) == "Ms Okafor said that {expected}"
}

test "a hedge that's a verb is shifted, and still hedges" {
  expect minuted("I think it may have leaked, or so it seems.")
    == "Ms Okafor said that she thought it might have leaked, or so it seemed."
}

// The minute once the clerk has put `wording` in place of one mark.
fn with_mark_reworded(sentence: Str, mark: Str, wording: Str) -> Text {
  context = Context { hearing: hearing_of() }
  pieces = report(sentence, context).pieces
  wordings: List<Text> = pieces.map(piece => if piece.text == mark { wording } else { piece.text })
  report(sentence, Context { ..context, corrections: corrections_for(pieces, wordings) }).text
}

test "rewording a mark never runs a negative or a number into another word" {
  (spoken, mark, wording, expected) = each(
    ("I saw 4 (50 in all).", "(", "", "4 50 in all)."),
    ("I saw 4,(500).", "(", "", "4, 500)."),
    ("I paid (£40).", "(", "", "paid £40)."),
    ("I saw it (no more).", "(", "k", "it k no more)."),
    ("I saw it (no more).", "(", "café", "it café no more)."),
    ("I saw 4—not 5.", "—", "but", "4 but not 5."),
    ("I saw it (no more).", "(", "[", "it [no more)."),
  )

  expect with_mark_reworded(spoken, mark, wording).ends_with(expected)
}

test "a hedge of several words is converted, but can't be reworded away" {
  (spoken, expected, kept) = each(
    ("I sort of knew.", "she had sort of known.", "sort of"),
    ("I'm pretty sure it was.", "she was pretty sure it had been.", "pretty sure"),
    ("I'm not quite certain.", "she was not quite certain.", "not quite certain"),
    ("In my view it is safe.", "in her view it was safe.", "in view"),
    ("So far as I know, it is.", "so far as she knew, it was.", "so far as"),
    ("It is more or less full.", "it was more or less full.", "more or less"),
    ("At least 40 came.", "at least 40 had come.", "at least 40"),
    ("It is 9, give or take an hour.", "it was 9, give or take an hour.", "9 give or take"),
    ("It is possible.", "it was possible.", "possible"),
  )

  expect minuted(spoken) == "Ms Okafor said that {expected}"
  expect overwritten(spoken, "") == kept
}

test "a hedge that's a verb can't be reworded away, or into another verb" {
  sentence = "I think it may have leaked, or so it seemed, and I don't recall why."
  expect overwritten(sentence, "") == "thought might or so had seemed not recall"
  expect overwritten(sentence, "knew").replace("knew", "").words().list().join(" ")
    == "thought might or so had seemed not recall"
  expect overwritten("I think so.", "thinks") == "thinks thinks thinks thinks thinks"
}

test "each hedging verb is still shifted in every tense" {
  (base, present, past) = each(
    ("think", "thinks", "thought"),
    ("believe", "believes", "believed"),
    ("suppose", "supposes", "supposed"),
    ("guess", "guesses", "guessed"),
    ("reckon", "reckons", "reckoned"),
    ("suspect", "suspects", "suspected"),
    ("assume", "assumes", "assumed"),
    ("presume", "presumes", "presumed"),
    ("imagine", "imagines", "imagined"),
    ("expect", "expects", "expected"),
    ("understand", "understands", "understood"),
    ("doubt", "doubts", "doubted"),
    ("estimate", "estimates", "estimated"),
    ("recall", "recalls", "recalled"),
    ("recollect", "recollects", "recollected"),
    ("remember", "remembers", "remembered"),
    ("allege", "alleges", "alleged"),
    ("seem", "seems", "seemed"),
    ("appear", "appears", "appeared"),
    ("tend", "tends", "tended"),
  )

  for (spoken, expected, kept) in [
    ("I {base} so.", "said that she {past} so.", past[..]),
    ("He {present} so.", "said that he {past} so.", past),
    ("I {past} so.", "said that she had {past} so.", "had {past}"),
    ("I never {past} so.", "said that she had never {past} so.", "never {past}"),
    ("I didn't {base} so.", "said that she had not {past} so.", "not {past}"),
    ("Do they {base} so?", "asked whether they {past} so.", past),
  ] {
    expect minuted(spoken) == "Ms Okafor {expected}"
    expect overwritten(spoken, "") == kept
  }
}

test "the month of May is no hedge" {
  expect overwritten("I left in May.", "") == ""
  expect overwritten("May I go?", "") == "might"
}

test "what can't safely be reworded is quoted" {
  sentence =
    each("Yes.", "Thank you.", "Please read what I wrote.", "Because I was late.", "Don't go.")
  expect minuted(sentence) == "Ms Okafor said: “{sentence}”"
  expect minuted("You knew, didn't you?") == "Ms Okafor asked: “You knew, didn't you?”"
}

test "the first word keeps its capital only if it's a name" {
  expect minuted("Residents called.") == "Ms Okafor said that residents had called."
  expect minuted("Mr Reid called.") == "Ms Okafor said that Mr Reid had called."
  expect minuted("Kelly called.") == "Ms Okafor said that [Kelly?] had called."
  expect minuted("Silt fell.", answer: :common) == "Ms Okafor said that silt had fallen."
  context = Context { hearing: hearing_of(), names: names_in(["I met Kelly."]) }
  expect report("Kelly called.", context).text == "Ms Okafor said that Kelly had called."
}

test "'here' and 'now' wait for the clerk" {
  expect minuted("I am here now.") == "Ms Okafor said that she was [here?] [now?]."
  expect minuted("I am here.", answer: :at_hearing) == "Ms Okafor said that she was at the hearing."
  expect minuted("It was late by now.", answer: :elsewhere)
    == "Ms Okafor said that it had been late by then."
}

// This counts by spelling alone, so that it shares nothing with the code that recognises words. The
// mark on someone else's "she" denies nothing that was said.
fn times_in(text: Str, word: Str) -> Int {
  unmarked = text.replace("(not Ms Okafor", "")
  spelled_out = unmarked.replace("n't", " not").replace("“", "").replace("”", "").lower_ascii()
  spelled_out.split_in(ascii_set(" ,.?!()")).count(part => part == word)
}

test "no negative, number or hedge is lost or added" (picks: List<u8>, meaning: Meaning) {
  sentence = tossed(picks)
  text = minute_answering(sentence, meaning).text
  for word in ["not", "never", "nobody", "probably", "perhaps", "about", "three", "40"] {
    expect times_in(text, word) == times_in(sentence, word)
  }

  expect text.count(`"I am late"`) == sentence.count(`"I am late"`)
}

test "no negative, number or hedge is lost, however the clerk rewords" (
  picks: List<u8>,
  choices: List<u8>,
) {
  // Brackets and dashes touch the words beside them.
  sentence = "I saw {tossed(picks)}".replace("( ", "(").replace(" ! ", "—")
  context = Context { hearing: hearing_of() }
  pieces = report(sentence, context).pieces
  var wordings = pieces.map(piece => piece.text)
  for index, choice in choices {
    if index < wordings.size { wordings[index] = ["", "k", "0", ","][Int(choice) % 4] }
  }

  text =
    report(sentence, Context { ..context, corrections: corrections_for(pieces, wordings) }).text
  (written, spoken) = (text.replace("—", " "), sentence.replace("—", " "))
  for word in ["not", "never", "nobody", "probably", "perhaps", "three", "40"] {
    expect times_in(written, word) == times_in(spoken, word)
  }
}

test "a reported sentence has no 'I', 'we' or 'you' outside its quotations and doubts" (
  picks: List<u8>,
  meaning: Meaning,
) {
  minute = minute_answering(tossed(picks), meaning)
  if minute.style != :reported { return }
  for piece in minute.pieces {
    expect piece.text.lower_ascii() is not "i" | "me" | "my" | "we" | "our" | "you" | "your"
  }
}

// A sentence that's built from parts whose minutes are known.
data Parts { subject: u8, verb: u8, rest: u8, is_hedged: Bool }

fn clause_from(parts: Parts) -> (Text, Text) {
  subjects = [
    ("I", "she"), ("they", "they"), ("the engineers", "the engineers"), ("we", "the Trust"),
  ]
  verbs = [
    ("_saw", "had _seen"), ("_checked", "had _checked"), ("_know", "_knew"),
    ("_didn't see", "_had not seen"), ("will _check", "would _check"),
    ("have _seen", "had _seen"), ("had _seen", "had _seen"), ("_can't see", "_could not see"),
  ]

  rests = [
    ("the valve", "the valve"),
    ("my 2 notes", "her 2 notes"),
    ("the gate yesterday", "the gate on 2 March 2027"),
    (`the sign "I am out"`, `the sign "I am out"`),
  ]

  subject = subjects[Int(parts.subject) % subjects.size]
  verb = verbs[Int(parts.verb) % verbs.size]
  rest = rests[Int(parts.rest) % rests.size]
  hedge = if parts.is_hedged { "probably " } else { "" }
  (
    "{subject.0} {verb.0.replace("_", hedge)} {rest.0}",
    "{subject.1} {verb.1.replace("_", hedge)} {rest.1}",
  )
}

test "two clauses are each reported as a clerk would" (first: Parts, second: Parts) {
  link = each(", and", " but", " because", " when")
  (a, b) = (clause_from(first), clause_from(second))

  // The Trust is "it" once it's been named.
  second_minute = if a.0.starts_with("we") { b.1.replace("the Trust", "it") } else { b.1 }
  expect minuted("So {a.0}{link} {b.0}.") == "So Ms Okafor said that {a.1}{link} {second_minute}."
}

test "an opening 'IT' is the department" {
  expect minuted("IT told me to wait.") == "Ms Okafor said that IT had told her to wait."
}

test "a name that's spelled like a pronoun is minuted as any other is, wherever it stands" {
  name = each("IT", "US", "WHO")
  for form in [
    "_ told me.", "_ staff rang us.", "_ is slow.", "(_ rang.)", "But _ rang.", "1.2 _ rang.",
    "_'s advice was clear.", "I read _'s advice.", "_'s been slow.", "Did _ ring?",
  ] {
    expect minuted(form.replace("_", name))
      == minuted(form.replace("_", "NHS")).replace("NHS", name)
  }
}

test "a sentence that's all in capitals opens with no such name" {
  expect minuted("IT WAS LATE.") == "Ms Okafor said that it had been LATE."
  expect minuted("(a) WHO IS SMITH?") == "(a) Ms Okafor asked who SMITH was."
}

test "'dunno' keeps its negative, and the noun 'wont' gains none" {
  (spoken, expected) = each(
    ("I dunno who signed it.", "she did not know who had signed it."),
    ("As is my wont, I left early.", "as was her wont, she had left early."),
    ("I wont go.", "she would not go."),
  )

  expect minuted(spoken) == "Ms Okafor said that {expected}"
}

test "'dunno' is minuted just as 'don't know' is" {
  for form in [
    "I _.",
    "They _ why.",
    "I really _ if it was.",
    "He left and I _ when.",
    "We _, sorry.",
  ] {
    (short, plain) = (form.replace("_", "dunno"), form.replace("_", "don't know"))
    expect minuted(short) == minuted(plain)
    expect overwritten(short, "") == "not"
  }
}

test "'wont' and 'cant' are negatives just where a verb could stand" {
  for noun in [
    "It is my wont.", "Our wont is to wait.", "He left, as is his wont.", "It is her wont to wait.",
    "As was Smith's wont he left.", "Their wont was to wait.", "I was wont to wait.",
    "It is my usual wont.", "I checked the cant of the rail.",
  ] {
    text = minuted(noun)
    expect text.starts_with("Ms Okafor said that") and times_in(text, "not") == 0
  }

  for form in [
    "I _.",
    "Those who know her _ say.",
    "A friend of his _ come.",
    "The trouble is his _ start.",
    "Mine will start but his _.",
    "Their _ be time.",
    "Smith's _ start.",
    "Plan A _ work.",
    "I _ to be honest.",
    "The usual _ work.",
    "The trouble is his _ ever start.",
    "What I _ is lie.",
  ] {
    for (short, plain) in [("wont", "won't"), ("cant", "can't")] {
      sentence = form.replace("_", short)
      expect words_of(sentence).count(word => word.kind == :negative) == 1

      // A sentence that's quoted keeps its spelling.
      expect minuted(sentence).replace(short, plain) == minuted(form.replace("_", plain))
    }
  }
}

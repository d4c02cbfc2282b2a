// Each entry as its turn's tag and its words, or just the words of a note. A " / " is a new line.
fn read(testimony: Str) -> List<Text> {
  transcript = transcript_of(testimony.replace(" / ", "\n"))
  transcript.entries.map(entry => match entry.turn {
    some(turn) => "{transcript.tags[turn]}|{entry.passage.text}"
    none => entry.passage.text
  })
}

test "a tag starts a turn and a paragraph, even if the line before broke off" {
  tag = each(
    "Q.",
    "Q:",
    "A.",
    "A:",
    "MR HALE:",
    "MR. HALE :",
    "USHER:",
    "COUNSEL TO THE INQUIRY:",
    "MS O’NEIL-LEE:",
    "DR ÖZIL:",
    "MR McDONALD:",
    "WITNESS 12:",
    "W1:",
  )

  for (line_break, gap) in [("\n", " "), ("\r\n  ", "\t"), ("\n\n", "\n"), ("\n\u{a0}", "")] {
    testimony = "THE CHAIR: I came at{line_break}{tag}{gap}so I left. It\nrained."
    expect read(testimony) == ["THE CHAIR:|I came at", "{tag}|so I left.", "{tag}|It rained."]
    expect transcript_of(testimony).entries.map(it => it.passage.starts_paragraph)
      == [true, true, false]
  }
}

test "nothing else is a tag" {
  line = each(
    "Mr Hale: no",
    "MR HALE no",
    "MR HALE. No",
    "B. No",
    "q. no",
    "A pump: no",
    "A.M. or so",
    "ONE TWO THREE FOUR FIVE: no",
    "AT 10:30 or so",
    "12: no",
    ": no",
    "so MR HALE: no",
    "so Q. no",
  )

  expect transcript_of("Q. Was it\n{line}").tags == ["Q."]
}

test "a tag or a note inside a closed quotation is only quoted words" {
  (open, close) = each((`"`, `"`), ("“", "”"), ("'", "'"), ("‘", "’"), ("[", "]"))
  quotation = "{open}Ring me.\n(Pause)\n\nMR HALE: call tomorrow.{close}"
  expect read("A. It said, {quotation} in red. / Q. Why?")
    == ["A.|It said, {quotation} in red.", "Q.|Why?"]
}

test "a quotation that isn't surely closed ends with its turn" {
  (question, answer) = each(
    (`Did he say "go now?`, "I left yesterday."),
    (`Did he say "go now?`, `He said "stop" twice.`),
    (`Did he say "go now?`, `It was a 6" pipe.`),
    ("Did he say 'go now?", "I saw the boys' coats."),
    ("Did he say 'yes'?", "I checked the patients' notes."),
    ("Did he say 'yes'?", "They were the patients'."),
    ("Did you wait 'til noon?", "They were the patients'."),
    ("Was it [inaudible?", "No."),
  )

  expect read("Q. {question} / A. {answer}") == ["Q.|{question}", "A.|{answer}"]
  expect read("Q. {question} / (Pause) / {answer}") == ["Q.|{question}", "(Pause)", "Q.|{answer}"]
}

test "marks round the whole transcript are taken off, but not those round a turn" {
  expect read(`"Q. Did you? / A. I did."`) == ["Q.|Did you?", "A.|I did."]
  expect read(`Q. What did it say? / A. "I left."`) == ["Q.|What did it say?", `A.|"I left."`]
}

test "each line before the first tag is a note, and so is one that's wholly in round brackets" {
  expect read("DAY  3 /  / MS OKAFOR (sworn) / A. I left / (She stood. I saw (twice).) / at 9.")
    == ["DAY  3", "MS OKAFOR (sworn)", "A.|I left", "(She stood. I saw (twice).)", "A.|at 9."]
  for line in ["(a) the pump (old)", "(I left", "(I left.) Yes", "Yes (I left)"] {
    expect read("A. No. / {line}").all(entry => entry.starts_with("A.|"))
  }
}

test "a figure that answers a question is no label" {
  expect read("A. 12. I counted. / 13. I left.") == ["A.|12.", "A.|I counted.", "A.|13. I left."]
}

test "a turn in which nothing is said keeps its tag" {
  transcript = transcript_of("MR HALE:\nQ. Why?")
  expect transcript.tags == ["MR HALE:", "Q."] and transcript.entries.map(it => it.turn) == [1]
  expect transcript_of(" \n") == Transcript {}
}

test looks_like_transcript {
  "Q. Why?\nA. I left."                  => true
  "NAME: Adaeze Okafor\nROLE: Manager"   => true
  "A. I left."                           => false
  "A. I left.\nA: I came."               => false
  "MR HALE: Go.\nMR. HALE: Stay."        => false
  "A. It said \"go.\nMR HALE: call me\"" => false
}

test "nothing but white space is lost, whatever the text" (picks: List<u8>) {
  parts = ["I", " went", ".", "\nQ.", "\nMR X:", " \"", "\"", " '", "s'", "\n", "(", ")", "é", " "]
  testimony = "So" + picks.map(pick => parts[Int(pick) % parts.size]).join("")
  transcript = transcript_of(testimony)
  kept = transcript.tags.join("") + transcript.entries.map(it => it.passage.text).join("")
  expect kept.words().list().flat_map(it => it.char_list()).sorted()
    == testimony.words().list().flat_map(it => it.char_list()).sorted()
}

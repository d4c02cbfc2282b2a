import ../reporting/corrections { corrections_for }
import ./cases { heard, in_lines, paragraphs, unticked }
import ./lines { Progress, lines_of, progress_of, uncorrected_pieces }

fn transcript_minutes(transcript: Str) -> List<Text> { paragraphs(heard(transcript)) }

fn listed(record: Record) -> List<Text> { cast_of(record).people.map(person => person.name) }

test "notes stand unchanged, and an answer that breaks off is quoted" {
  record = heard(
    "MS ADAEZE OKAFOR (sworn) / Q. Who had the keys? / A. I had one set, and I -- / "
      + "Q. Was it locked? / A. I think so. / (Pause) / I locked it at 9. / "
      + "(The hearing adjourned at 4.15 pm)"
  )

  expect paragraphs(record) == [
    "MS ADAEZE OKAFOR (sworn)",
    "Counsel asked who had had the keys.",
    "Ms Okafor replied: “I had one set, and I --”",
    "Counsel asked whether it had been locked.",
    "Ms Okafor replied that she thought so.",
    "(Pause)",
    "Ms Okafor said that she had locked it at 9.",
    "(The hearing adjourned at 4.15 pm)",
  ]

  expect progress_of(lines_of(record)) == Progress { sentences: 5, converted: 5, open_doubts: 0 }
  expect lines_of(record).filter_map(line => line.remark().map(it => "{it}"))
    == ["This breaks off at the end of its turn, so it’s quoted as it was spoken."]
}

test "anyone's sentence is quoted if it breaks off with any dash, but only at the end of a turn" {
  dash = each(" --", "-", " –", "—", " --.")
  expect transcript_minutes("MR HALE: I left. I had it{dash} / (Pause) / A. I had it{dash}") == [
    "Mr Hale said that he had left. He said: “I had it{dash}”",
    "(Pause)",
    "Ms Okafor replied: “I had it{dash}”",
  ]

  expect transcript_minutes("A. I had it{dash} / (Pause) / I left.")[0]
    .starts_with("Ms Okafor said that")
}

test "a sentence that opens its turn with a dash is quoted" {
  dash = each("--", "—")
  expect transcript_minutes(
    "A. I locked it {dash} / Q. {dash} did you check it? / A. {dash} and then I left. I was tired."
  )
    == [
      "Ms Okafor said: “I locked it {dash}”",
      "Counsel asked: “{dash} did you check it?”",
      "Ms Okafor replied: “{dash} and then I left.” She added that she had been tired.",
    ]
}

test "a minus sign is no dash, and any other opening dash is read as it's written" {
  expect transcript_minutes("A. -5 was the reading.")
    == ["Ms Okafor said that -5 had been the reading."]
  expect transcript_minutes("A. --5 people came.") == ["Ms Okafor said: “--5 people came.”"]
  expect lines_of(heard("A. -- and I left."))[0].remark()
    == "This carries on after a dash at the start of its turn, so it’s quoted."
  expect transcript_minutes("A. I did this. /  / - I left.")[1]
    == "- Ms Okafor said that she had left."
  expect paragraphs(unticked("-- and I left.")) == ["-- and Ms Okafor said that she had left."]
}

test "a tag inside a quotation is nobody's, and an unclosed quotation ends with its turn" {
  record = heard(
    `Q. What did the note say? / A. The note said, "Ring me. / MR HALE: call tomorrow." I kept it.`
  )

  expect record.turns.size == 2 and listed(record) == ["Ms Okafor", "Counsel"]
  expect paragraphs(record)[1]
    == "Ms Okafor replied that the note had said, \"Ring me.\nMR HALE: call tomorrow.\" She added that she had kept it."
  expect transcript_minutes(`Q. Did he say "go now? / A. I left yesterday.`)[1..]
    == ["Ms Okafor replied that she had left on 2 March 2027."]
}

test "only the witness's first sentence after someone else's turn is a reply" {
  expect transcript_minutes(
    "A. I came. / MR HALE: I see. / (Pause) / A. No. I left. / A. I sat. / Q. Why? / A. Am I late? I ran."
  )
    == [
      "Ms Okafor said that she had come.",
      "Mr Hale said that he saw.",
      "(Pause)",
      "Ms Okafor replied: “No.” She added that she had left.",
      "Ms Okafor said that she had sat.",
      "Mr Hale asked: “Why?”",
      "Ms Okafor asked whether she was late. She added that she had run.",
    ]

  expect transcript_minutes("Q. How many? / A. / A. 12. I counted.")[1]
    == "Ms Okafor replied: “12.” She added that she had counted."
}

test "a turn that's given away takes its frame, its 'I' and the next reply with it" {
  var record = heard("MR HALE: I have the log. / A. I have my keys. / A. I left.")
  record.give_turn(1, :other("MR HALE"))
  expect paragraphs(record)[1..]
    == ["Mr Hale said that he had his keys.", "Ms Okafor replied that she had left."]

  // He's still listed, though his tag has gone.
  record.revise(in_lines("A. I have my keys."), is_transcript: true)
  expect paragraphs(record) == ["Mr Hale said that he had his keys."]
  expect listed(record) == ["Ms Okafor", "Mr Hale"]
}

test "the minutes follow a person's details, and a blank name is the one they started with" {
  var record = heard("THE CHAIR: I am late. I left yesterday.")
  expect paragraphs(record)
    == ["The Chair said that they were late. They added that they had left on 2 March 2027."]
  (name, written) = each(("Sir John ", "Sir John"), (" ", "The Chair"))
  record.set_details("THE CHAIR", Details { name, gender: :he })
  expect paragraphs(record)
    == ["{written} said that he was late. He added that he had left on 2 March 2027."]
}

test "counsel's words about the witness aren't taken for her minutes" {
  expect transcript_minutes("MS ROE: Ms Okafor said that it was wet. The witness said it was late.")
    == [
      "Ms Roe said that Ms Okafor had said that it had been wet. "
        + "She added that the witness had said it had been late.",
    ]

  expect transcript_minutes("A. Ms Okafor said that it was wet.")
    == ["Ms Okafor said that it was wet."]
}

fn reword_frame(edit record: Record, index: Int, wording: Str) {
  pieces = uncorrected_pieces(record, index)
  wordings: List<Text> = pieces.map(it => if it.slot.is_insertion { wording } else { it.text })
  record.correct(index, corrections_for(pieces, wordings))
}

test "a reworded frame holds when its sentence becomes a reply, or stops being one" {
  (before, after) = each(("A.", "Q."), ("Q.", "A."))
  var record = heard("{before} Go on. / A. I left.")
  reword_frame(edit record, 1, "Ms Okafor explained that")
  record.revise(in_lines("{after} Go on. / A. I left."), is_transcript: true)
  expect paragraphs(record)[1] == "Ms Okafor explained that she had left."
}

test "a reworded frame can't keep a turn with the person that it's been taken from" {
  var record = heard("MS ROE: Go on. / A. I came. I left.")
  reword_frame(edit record, 2, "Ms Okafor explained that")
  record.give_turn(1, :other("MS ROE"))
  expect paragraphs(record)[1] == "Ms Roe said that she had come. Ms Roe added that she had left."
  record.give_turn(1, :witness)
  expect paragraphs(record)[1].ends_with("Ms Okafor explained that she had left.")
}

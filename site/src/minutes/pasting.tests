import ../reporting/helpers { hearing_of }
import ./cases { expect_pastes_back, heard, in_lines, paragraphs, unticked, without_menus }

const transcripts = [
  "MR HALE: I have the log. / Q. Did you check your notes yesterday? / A. No, I didn't. I was probably asleep.",
  "Q. Didn't you hear the alarm? / A. No. / Q. Didn't anyone check? / A. Who told you that?",
  "MS ROE: I have the log. / THE CHAIR: Can you speak up? / Q. Are you sure that you left? / A. Yes, I am. / THE CHAIR: We will resume tomorrow.",
  "Q. Who had the keys? / A. I had one set, and I -- / Q. Was it locked? / A. I think so. / (Pause) / I locked it at 9. / (The hearing adjourned at 4.15 pm)",
  "A. I locked it -- / Q. -- did you check it? / A. -- and then I left. I was tired.",
  "MS ROE: I see. It is late. Thank you. / Q. But is it? / A. It is. / (She stands. It rains.)",
]

test "a transcript's fair copy comes back word for word, with or without its empty lines" {
  expect_pastes_back(paragraphs(heard(each(transcripts))), gap: each("\n\n", "\n", "\r\n"))
}

test "stops that stand in front of a frame are pasted back as a part of its minute" {
  minutes = paragraphs(heard(each("A. ... then I left.", "A. ? wrote", "A. ( ? then I left.")))
  expect paragraphs(unticked(minutes.join("\n"))) == minutes
}

test "a fair copy is known wherever its first line has a word that begins as a pronoun does" {
  word = each("week", "youth", "meeting", "user")
  for size in 1..40 {
    minutes = paragraphs(heard("MS ROE: -- / A. I saw {"x".repeat(size)} {word} 4. / (Pause)"))
    expect_pastes_back(minutes, gap: "\n")
  }
}

test "with none of the witness's minutes beside it, someone else's is her testimony" {
  expect paragraphs(unticked("Mr Hale asked whether it was locked.\n\n(It rained.)")) == [
    "Ms Okafor said that Mr Hale had asked whether it had been locked.",
    "(Ms Okafor said that it had rained.)",
  ]

  // Here it's counsel who quotes her.
  expect paragraphs(
    heard("Q. Ms Okafor said that it was wet. / A. No. / Mr Hale said it was dry.")
  )[2] == "Ms Okafor said that Mr Hale had said it had been dry."
}

test "the clerk says whether each sentence of someone else's paragraph is minutes" {
  var record = unticked("Mr Hale said it was late. I left.\nMs Okafor said so.\nI came back.")
  expect paragraphs(record) == [
    "[Minutes?] Mr Hale said it was late. [Minutes?] I left.",
    "Ms Okafor said so.",
    "Ms Okafor said that she had come back.",
  ]

  record.answer(0, whole_sentence, :minuted)
  record.answer(1, whole_sentence, :spoken)
  expect paragraphs(record)[0] == "Mr Hale said it was late. She added that she had left."
}

test "the Speaker may be named after the fair copy has been pasted" {
  minutes = paragraphs(heard(transcripts[0]))
  var record = unticked(minutes.join("\n\n"), hearing: Hearing { ..hearing_of(), speaker: "" })
  record.set_hearing(hearing_of())
  expect without_menus(record) == minutes
}

test "an unfinished fair copy isn't shifted again" {
  var record = heard("Q. Go on. Is it late? / A. It is. / Q. Is it wet?")
  for index in [0, 2] { record.put_back(index) }
  minutes = paragraphs(record)
  again = without_menus(unticked(minutes.join("\n\n")))
  expect again[0] == minutes[0] and again[2] == minutes[2]
}

test "nor is one that's pasted at the end of counsel's turn" {
  minutes = paragraphs(heard(transcripts[0]))
  expect without_menus(heard("Q. Why? / {minutes.join("\n")}"))[1..] == minutes
}

test "a heading doesn't take in the first paragraph, and a wrapped line is still joined" {
  record = unticked(
    in_lines(
      "DAY 3 / Counsel asked why it was / wet. / Ms Okafor replied that / the men said that it leaked."
    )
  )
  expect without_menus(record)[1..]
    == ["Counsel asked why it was wet.", "Ms Okafor replied that the men said that it leaked."]
  expect unticked("I saw him\n(twice)\nand Smith said that it was late.").sentences.size == 1
}

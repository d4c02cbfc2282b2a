// Who "you" and "we" are in a transcript.
import ../reporting/doubts { Meaning }
import ../reporting/hearing { Gender, Hearing }
import ../reporting/helpers { hearing_of }
import ../reporting/people { Details }
import ./cases { heard, in_lines, offered, paragraphs }
import ./lines { lines_of, progress_of }

test "the 'you' of a question is the witness, however her answer is tagged" {
  record = heard(
    "MR HALE: I have the log. / Q. Did you check your notes yesterday? / "
      + "{each("A.", "MS OKAFOR:", "THE WITNESS:")} No, I didn't. I was probably asleep."
  )

  expect paragraphs(record) == [
    "Mr Hale said that he had the log.",
    "Mr Hale asked whether Ms Okafor had checked her notes on 2 March 2027.",
    "Ms Okafor replied that no, she had not. She added that she had probably been asleep.",
  ]

  expect progress_of(lines_of(record)).is_finished()
}

test "an answer is never filled out, and the witness's own 'you' is asked about" {
  record = heard(
    "Q. Didn't you hear the alarm? / A. No. / Q. Didn't anyone check? / A. Who told you that?"
  )
  expect paragraphs(record) == [
    "Counsel asked whether Ms Okafor had not heard the alarm.",
    "Ms Okafor replied: “No.”",
    "Counsel asked: “Didn't anyone check?”",
    "Ms Okafor asked who had told [you?] that.",
  ]

  expect offered(record, 3) == ["Counsel", "the Chair", "the Inquiry", "one"]
}

test "the Chair's 'you' and 'we' are open, and offer neither the Chair nor the Trust" {
  record = heard(
    "MS ROE: I have the log. / THE CHAIR: Can you speak up? / Q. Are you sure that you left? / "
      + "A. Yes, I am. / THE CHAIR: We will resume tomorrow."
  )

  expect paragraphs(record) == [
    "Ms Roe said that she had the log.",
    "The Chair asked whether [you?] could speak up.",
    "Ms Roe asked whether Ms Okafor was sure that she (Ms Okafor) had left.",
    "Ms Okafor replied that yes, she was.",
    "The Chair said that [we?] would resume on 4 March 2027.",
  ]

  expect offered(record, 1) == ["Ms Roe", "Ms Okafor", "the Inquiry", "one"]
  expect offered(record, 4) == ["they and their colleagues", "they"]
}

test "only the witness's 'we' can be her organisation" {
  var record = heard("MR HALE: Go on. / A. We left.")
  record.answer(1, 0, :body)
  expect paragraphs(record)[1] == "Ms Okafor replied that the Trust had left."
  record.give_turn(1, :other("MR HALE"))
  expect offered(record, 1) == ["he and his colleagues", "he and the Chair", "they"]
  expect paragraphs(record)[1] == "Mr Hale said that [we?] had left."
}

test "'ourselves' and 'ours' follow the answer for 'we'" {
  (meaning, minute) = each(
    (Meaning.body, "the Trust had blamed itself, and the fault was its own"),
    (Meaning.colleagues, "she and her colleagues had blamed themselves, and the fault was theirs"),
  )

  var record = heard("A. We blamed ourselves, and the fault is ours.")
  record.answer(0, 0, meaning)
  expect paragraphs(record) == ["Ms Okafor said that {minute}."]
}

test "the witness is named once in each sentence, and verbs agree with what she's called" {
  (gender, pronoun) =
    each((Gender.she, "she was"), (Gender.he, "he (Mx Lee) was"), (Gender.they, "they were"))
  hearing = Hearing { ..hearing_of(gender: gender), speaker: "Mx Lee" }
  expect paragraphs(
    heard("MR HALE: Go on. / Q. Are you sure you are right? You are late.", hearing: hearing)
  )[1] == "Mr Hale asked whether Mx Lee was sure {pronoun} right. He added that Mx Lee was late."
}

test "a pronoun that could be someone else's has a name beside it" {
  (question, minute) = each(
    ("Did you tell him that you left?", "Ms Okafor had told him that she had left"),
    ("Did you give her your keys?", "Ms Okafor had given her her (Ms Okafor’s) keys"),
    ("Did you tell Mrs Rao you left?", "Ms Okafor had told Mrs Rao she (Ms Okafor) had left"),
    ("Did you tell Mr Rao you left?", "Ms Okafor had told Mr Rao she had left"),
    ("Did your manager blame you?", "Ms Okafor’s manager had blamed her"),
    ("Did you hurt yourself?", "Ms Okafor had hurt herself"),
    ("Did anyone go with yourself?", "anyone had gone with Ms Okafor herself"),
    ("Did you hear Your Honour?", "Ms Okafor had heard [your?] Honour"),
  )

  expect paragraphs(heard("Q. {question}")) == ["Counsel asked whether {minute}."]
}

test "a later 'you' is 'she' or 'her' by its place in the sentence" {
  (clause, written) = each(
    ("he saw you leave", "he had seen her leave"),
    ("he told you to go", "he had told her to go"),
    ("he gave you the keys", "he had given her the keys"),
    ("he said you left", "he had said she had left"),
    ("he told you you were late", "he had told her she had been late"),
    ("he told you and he left", "he had told her and he had left"),
    ("he rang you and Smith", "he had rung her and Smith"),
    ("he rang you, and you never replied", "he had rung her, and she had never replied"),
    ("he left before you", "he had left before her"),
    ("he left before you came", "he had left before she had come"),
    ("he found out you were late", "he had found out she had been late"),
    ("he thought you and Smith knew", "he had thought she and Smith had known"),
    ("the man with you was late", "the man with her had been late"),
    ("you and Smith are late", "she and Smith were late"),
    ("you, as manager, knew", "she, as manager, had known"),
    ("you're late", "she was late"),
    ("it was you", "it had been her"),
  )

  expect paragraphs(heard("Q. You have said that {clause}."))
    == ["Counsel said that Ms Okafor had said that {written}."]
}

test "the questioner is named too, after a witness who shares her pronoun" {
  expect paragraphs(heard("MS ROE: Go on. / Q. Did you say that I was late?"))[1]
    == "Ms Roe asked whether Ms Okafor had said that she (Ms Roe) had been late."
}

test "a question's 'you' can be changed, and is open once the turn is the witness's" {
  var record = heard("MR HALE: Go on. / THE CHAIR: Yes. / Q. Did you sign your name?")
  expect offered(record, 2) == ["Ms Okafor", "the Chair", "the Inquiry", "one"]
  record.give_turn(2, :witness)
  expect paragraphs(record)[2] == "Ms Okafor asked whether [you?] had signed [your?] name."
  expect offered(record, 2) == ["the Chair", "Mr Hale", "the Inquiry", "one"]
  record.give_turn(2, :other("MR HALE"))
  record.answer(2, 1, :inquiry)
  expect paragraphs(record)[2] == "Mr Hale asked whether the Inquiry had signed its name."
}

test "nobody is offered twice, and an answer holds when two turn out to be one" {
  var record = heard("Q. Why? / A. I told you. I rang you.")
  record.answer(1, 2, :listener)
  record.answer(2, 2, :person(:other("COUNSEL")))
  record.revise(
    in_lines("Q. Why? / THE CHAIR: Go on. / MR HALE: Yes. / A. I told you. I rang you."),
    is_transcript: true,
  )
  record.set_details("COUNSEL", Details { name: "Mr Hale", gender: :he })
  record.set_details("THE CHAIR", Details { name: "Sir John", gender: :he })
  expect offered(record, 3) == ["Mr Hale", "Sir John", "the Inquiry", "one"]
  expect paragraphs(record)[3]
    == "Ms Okafor replied that she had told Sir John. She added that she had rung Mr Hale."
}

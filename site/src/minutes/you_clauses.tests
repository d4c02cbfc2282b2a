// A "you" that opens a clause with nothing to announce it, as in "the statement you made".
import ../reporting/helpers { hearing_of }
import ./cases { convert_all, heard, paragraphs }
import ./lines { lines_of, progress_of }
import ./record { Record }

fn unticked(testimony: Str) -> Record {
  var record = Record(hearing_of())
  record.revise(testimony)
  convert_all(edit record)
  record
}

test "a 'you' that opens a clause is 'she', and its verb is shifted" {
  (spoken, minute) = each(
    (
      "Do you stand by the statement you made?",
      "asked whether Ms Okafor stood by the statement she had made.",
    ),
    (
      "Did you keep the emails you sent yesterday?",
      "asked whether Ms Okafor had kept the emails she had sent on 2 March 2027.",
    ),
    (
      "Do you accept you probably missed 2 checks?",
      "asked whether Ms Okafor accepted she had probably missed 2 checks.",
    ),
    (
      "You say in your statement you never received it.",
      "said that Ms Okafor said in her statement she had never received it.",
    ),
    (
      "Is there anything you want to add?",
      "asked whether there was anything Ms Okafor wanted to add.",
    ),
    ("Is it right you joined in 2019?", "asked whether it was right Ms Okafor had joined in 2019."),
    (
      "The letter you received is at page 4.",
      "said that the letter Ms Okafor had received was at page 4.",
    ),
  )

  record = heard("Q. {spoken}")
  expect paragraphs(record) == ["Counsel {minute}"]
  expect progress_of(lines_of(record)).is_finished()
}

test "its verb is shifted whoever speaks, and isn't shifted again when it's pasted back" {
  minutes = paragraphs(
    heard(
      "MS ROE: I have the log. / Q. Do you stand by the statement you made? / "
        + "A. I never saw the letter you mentioned."
    )
  )

  expect minutes == [
    "Ms Roe said that she had the log.",
    "Ms Roe asked whether Ms Okafor stood by the statement she (Ms Okafor) had made.",
    "Ms Okafor replied that she had never seen the letter [you?] had mentioned.",
  ]

  expect paragraphs(unticked(minutes.join("\n\n"))).map(it => it.replace("[Minutes?] ", ""))
    == minutes
  expect paragraphs(unticked("I never saw the letter you mentioned."))
    == ["Ms Okafor said that she had never seen the letter [you?] had mentioned."]
}

test "a 'you' that's an object is still 'her'" {
  (question, minute) = each(
    ("Did you want him to keep you informed?", "Ms Okafor had wanted him to keep her informed"),
    ("Did you know he saw you leave?", "Ms Okafor had known he had seen her leave"),
    ("Did you say he offered you help?", "Ms Okafor had said he had offered her help"),
    ("Did you think he wanted you sacked?", "Ms Okafor had thought he had wanted her sacked"),
    ("Did the man behind you shout?", "the man behind Ms Okafor had shouted"),
  )

  expect paragraphs(heard("Q. {question}")) == ["Counsel asked whether {minute}."]
}

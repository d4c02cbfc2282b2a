import json
import test_tabs { css }
import ../minutes/cases { heard, paragraphs, unticked }
import ../minutes/turns { Turn }
import ../reporting/doubts { Meaning }
import ../reporting/hearing { Hearing }
import ./reopening { opened_on, read_back, reopened_from, reword, rewording }

with test_tabs

// The minute of a turn of one sentence, which edition 4 saved with these decisions. Each rewording
// has its word's place, what the page wrote, and what the clerk did.
fn from_edition_4(
  turn: Str,
  rewordings: [(Int, Text, Text)],
  answers: [(Int, Meaning)] = [],
) -> Text {
  var record = heard(turn)
  for (at, meaning) in answers { record.answer(0, at, meaning) }
  record.correct(0, rewordings.map(((at, was, wording)) => rewording(at, was, wording)))
  paragraphs(reopened_from(4, record))[0].trim_prefix("Ms Okafor said that ")
}

test "a rewording of 'ago' holds now that the page writes 'earlier'" {
  expect from_edition_4("A. I left an hour ago.", [(4, "before the hearing", "previously")])
    == "she had left an hour previously."
  expect from_edition_4("A. I left an hour ago today.", [(5, "3 March 2027", "that day")])
    == "she had left an hour earlier that day."
  expect from_edition_4("A. I left an hour ago today.", [(5, "1 March 2027", "that day")])
    == "she had left an hour earlier on 3 March 2027."
}

// As saved by a page that left a spoken "she" unmarked.
const work_with_she = [
  `{"hearing":{"speaker":"Ms Okafor","gender":"she","body":"the Trust","listener":"the Chair",`,
  `"date":"2027-03-03"},"testimony":"A. She gave it to us.","sentences":[`,
  `{"spoken":"She gave it to us.","starts_paragraph":true,"stage":"converted",`,
  `"answers":[[4,"body"]],"corrections":[{"slot":{"at":0,"is_insertion":false},`,
  `"instead_of":"she","wording":"the manager"}],"turn":0,"tag":"A.","is_note":false}],`,
  `"edition":4,"is_transcript":true,"turns":[{"tag":"A."}],"people":{}}`,
].join("")

test "a saved rewording of 'she' holds, whoever the speaker turns out to be" {
  tab = opened_on(work_with_she)
  tab.click("Fair copy")
  expect tab.texts(css(".paragraph"))
    == ["Ms Okafor said that the manager had given it to the Trust."]
  expect tab.count(css(".unfinished")) == 0
  tab.type("Speaker", "Ms Obi")
  expect tab.texts(css(".paragraph")) == ["Ms Obi said that the manager had given it to the Trust."]
  tab.type("Pronouns", "he / him")
  expect tab.texts(css(".paragraph")) == ["Ms Obi said that the manager had given it to the Trust."]
}

test "a rewording of a mark lapses with the speaker's name only if it's a mark itself" {
  (wording, renamed) = each(("she", "she"), ("the RN (not Ms Okafor)", "she (not Ms Obi)"))
  var record = unticked("Then she left.")
  reword(edit record, 0, 1, wording)
  expect paragraphs(record) == ["Ms Okafor said that then {wording} had left."]
  record.set_hearing(Hearing { ..record.hearing, speaker: "Ms Obi" })
  expect paragraphs(record) == ["Ms Obi said that then {renamed} had left."]
}

test "a rewording of 'my' holds now that the speaker is named after a title" {
  expect from_edition_4("A. Mrs Smith cut my wrist.", [(3, "her", "the witness’s")])
    == "Mrs Smith had cut the witness’s wrist."
}

test "a rewording of a short form holds, and leaves nothing to decide" {
  expect from_edition_4("A. He's owed an apology.", [(1, "had", "was")])
    == "he was owed an apology."
  expect from_edition_4("A. He's no family.", [(1, "was", "had")]) == "he had no family."
  expect from_edition_4("A. I'd no idea.", [(1, "would", "had")]) == "she had no idea."
  (rewordings, place) = each(
    ([(4, "mother", "mother's"), (5, "was", "")], "mother's"),
    ([(4, "mother", "mother's"), (5, "was", "house")], "mother's house"),
    ([(4, "mother", "aunt"), (5, "was", "'s")], "aunt's"),
  )

  saved: List<(Int, Text, Text)> =
    rewordings.map(((at, was, wording)) => (at, "{was}", "{wording}"))
  expect from_edition_4(
    "A. I went to my mother's the day before we left.",
    saved + [(10, "had left", "had gone")],
    answers: [(9, :body)],
  ) == "she had gone to her {place} the day before the Trust had gone."
}

test "a rewording beside a short form stays lapsed if an answer made it lapse" {
  expect from_edition_4("A. He's gone.", [(1, "had", "had long")], answers: [(1, :present)])
    == "he was gone."
  expect from_edition_4("A. It's true we are late.", [(4, "were", "ran")], answers: [(3, :body)])
    == "it was true the Trust was late."
}

test "saved work gets its fillers back, unless the clerk had dealt with the pause" {
  expect from_edition_4("A. We left before, er, after lunch.", [(7, "lunch", "tea")], answers: [
    (0, :body),
  ]) == "the Trust had left before, er, after tea."
  expect from_edition_4("A. It was before, er, after lunch.", [(2, "before", "")])
    == "it had been after lunch."
  expect from_edition_4("A. It was 5 mg, er, 10 mg.", [(4, ",", "or rather")])
    == "it had been 5 mg or rather 10 mg."
}

test "a question that the clerk had put right isn't quoted for its filler" {
  question = "Which one did, um, you use?"
  expect from_edition_4("Q. {question}", []) == "Counsel asked: “{question}”"
  expect from_edition_4("Q. {question}", [
    (2, "had done", ""), (3, ",", ""), (7, "used", "had used"),
  ]) == "Counsel asked which one Ms Okafor had used."
}

test "a reworded frame holds when a 'you know' before it comes back" {
  var record = heard("Q. You know, um, that it was locked.")
  record.correct(0, [rewording(5, "Counsel said that", "Counsel put it that", is_frame: true)])
  expect paragraphs(reopened_from(4, record))
    == ["Counsel put it that Ms Okafor knew, um, that it had been locked."]
}

// As saved by a page that took '98 to open a quotation, which here runs over two more turns.
const work_with_year = [
  `{"hearing":{"speaker":"Ms Okafor","gender":"she","body":"the Trust","listener":"the Chair",`,
  `"date":"2027-03-03"},"testimony":"THE CHAIR: We left.\nA. We joined in '98. We left.\n`,
  `Q. Whose were they?\nA. They were the residents', and we lost them. We left.","sentences":[`,
  `{"spoken":"We left.","starts_paragraph":true,"stage":"quoted",`,
  `"answers":[],"corrections":[],"turn":0,"tag":"THE CHAIR:"},`,
  `{"spoken":"We joined in '98. We left.\nQ. Whose were they?\nA. They were the residents', `,
  `and we lost them.","starts_paragraph":true,"stage":"converted",`,
  `"answers":[[0,"others"],[6,"body"]],"corrections":[`,
  `{"slot":{"at":1,"is_insertion":false},"instead_of":"had joined","wording":"had begun"},`,
  `{"slot":{"at":8,"is_insertion":false},"instead_of":"them","wording":"the notes"}],`,
  `"turn":1,"tag":"A."},`,
  `{"spoken":"We left.","starts_paragraph":false,"stage":"converted",`,
  `"answers":[[0,"colleagues"]],"corrections":[],"turn":1}],`,
  `"edition":4,"is_transcript":true,"turns":[{"tag":"THE CHAIR:"},{"tag":"A."}],"people":{}}`,
].join("")

test "saved work gets back what a year swallowed, and each decision stays with its word" {
  tab = opened_on(work_with_year)
  tab.click("Fair copy")
  expect tab.texts(css(".paragraph")) == [
    "The Chair said: “We left.”",
    "Ms Okafor replied that they had begun in '98. She added that [we?] had left.",
    "Counsel asked whose they had been.",
    "Ms Okafor replied that they had been the residents', and the Trust had lost the notes. "
      + "She added that she and her colleagues had left.",
  ]
}

test "a rewording of the speaker holds where a new sentence leaves her unnamed" {
  saved = work_with_year
    .replace("We joined", "I joined")
    .replace("we lost", "she lost")
    .replace(
      `{"at":8,"is_insertion":false},"instead_of":"them","wording":"the notes"`,
      `{"at":0,"is_insertion":false},"instead_of":"she (Ms Okafor)","wording":"the witness"`,
    )

  expect paragraphs(read_back(saved))[1]
    .starts_with("Ms Okafor replied that the witness had begun in '98.")
}

test "a turn that's divided afresh stays with whoever it was given to" {
  given = json.encode(Turn { tag: "A.", given_to: :other("THE CHAIR") })
  opened = read_back(work_with_year.replace(`{"tag":"A."}`, given))
  expect paragraphs(opened)[1].starts_with("The Chair said that they had begun in '98.")
  expect read_back(json.encode(opened)) == opened
}

test "the decisions after a curly year stay with their words, now that it's one word" {
  expect from_edition_4(
    "A. In ’98 we left",
    [(4, "had left", "had gone"), (5, ".", "!")],
    answers: [(3, :body)],
  ) == "in ’98 the Trust had gone!"
}

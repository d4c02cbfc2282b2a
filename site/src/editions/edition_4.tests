import test_tabs { css }
import ../minutes/cases { unticked }
import ../minutes/lines { lines_of }
import ../reporting/corrections { Correction }
import ../reporting/doubts { Meaning }
import ../reporting/minuted { whole_sentence }
import ./reopening { opened_on, reopened_from, rewording }

with test_tabs

// As saved by a page that minuted fillers.
const work_with_fillers = [
  `{"hearing":{"speaker":"Ms Okafor","gender":"she","body":"the Trust","listener":"the Chair",`,
  `"date":"2027-03-03"},"testimony":"We locked the, um, door, you know.","sentences":[`,
  `{"spoken":"We locked the, um, door, you know.","starts_paragraph":true,"stage":"converted",`,
  `"answers":[[0,"body"]],"corrections":[{"slot":{"at":6,"is_insertion":false},`,
  `"instead_of":"door","wording":"gate"}],"tag":"","is_note":false}],`,
  `"edition":3,"is_transcript":false,"turns":[],"people":{}}`,
].join("")

test "saved work loses its fillers, and keeps its answer and its rewording" {
  tab = opened_on(work_with_fillers)
  tab.click("Fair copy")
  expect tab.texts(css(".paragraph")) == ["Ms Okafor said that the Trust had locked the gate."]
  expect tab.count(css(".unfinished")) == 0
}

// The minute of the last sentence, which edition 3 saved with these decisions.
fn from_edition_3(spoken: Str, corrections: [Correction], answers: [(Int, Meaning)] = []) -> Text {
  var record = unticked(spoken)
  last = record.sentences.size - 1
  for (at, meaning) in answers { record.answer(last, at, meaning) }
  record.correct(last, corrections)
  record.set_quoted(last, true)
  var opened = reopened_from(3, record)
  opened.set_quoted(last, false)
  lines_of(opened)[last].minute?.text else ""
}

test "a reworded frame holds when the fillers before it go" {
  (spoken, at) = each(("Um, I left.", 0), ("Well, um, I left.", 2), ("I, er, I left.", 0))
  frame = rewording(at, "Ms Okafor said that", "Ms Okafor accepted that", is_frame: true)
  expect from_edition_3(spoken, [frame]).starts_with("Ms Okafor accepted that she")
  later = rewording(0, "She added that", "She agreed that", is_frame: true)
  expect from_edition_3("I left. Um, but I came.", [later]) == "But she agreed that she had come."
}

test "a rewording holds where the page words it differently without the filler" {
  (spoken, corrections, minute) = each(
    ("I never, um, saw it.", [(5, "had seen", "had noticed")], "she never, um, had noticed it"),
    ("I was, um, not there.", [(1, "had been", "had stood")], "she had stood, um, not there"),
    ("I was, um, not there.", [(6, "there", "in")], "she had, um, not been in"),
    ("I left since, um, today.", [(6, "on 3 March 2027", "then")], "she had left since, um, then"),
  )

  saved = corrections.map(((at, instead_of, wording)) => rewording(at, instead_of, wording))
  expect from_edition_3(spoken, saved) == "Ms Okafor said that {minute}."
}

test "a rewording that had lapsed stays lapsed, and none takes the place of a new date" {
  expect from_edition_3("Um, I left today.", [rewording(4, "on 1 March 2027", "then")])
    == "Ms Okafor said that she had left on 3 March 2027."
  removed = rewording(2, "last", "")
  expect from_edition_3("I left last, um, Friday.", [removed], answers: [(6, :past)])
    == "Ms Okafor said that she had left on Friday 26 February 2027."
}

test "a filler that the clerk took out by hand leaves the comma that they left" {
  (removed, comma) = each(([4, 5], ","), ([3, 4], ","), ([3, 4, 5], ""))
  corrections = removed.map(at => rewording(at, if at == 4 { "um" } else { "," }, ""))
  expect from_edition_3("When I arrived, um, he had gone.", corrections)
    == "Ms Okafor said that when she had arrived{comma} he had gone."
}

test "a 'you' keeps the answer that it took from 'you know'" {
  expect from_edition_3("You know, you signed it.", [], answers: [(0, :listener)])
    == "Ms Okafor said that the Chair had signed it."
}

test "a sentence with a filler isn't asked about again once it's settled" {
  shifted = "Ms Okafor said that she (not Ms Okafor) had said that it had been late."
  expect from_edition_3("She said that it was, you know, late.", []) == shifted
  spoken = "Um, she said that it was late."
  expect from_edition_3(spoken, [], answers: [(whole_sentence, :spoken)]) == shifted
  expect from_edition_3(spoken, [], answers: [(whole_sentence, :minuted)]) == spoken
  expect from_edition_3(spoken, []) == "Um, [she?] said that it was late."
}

import json
import ../reporting/helpers { hearing_of }
import ../reporting/people { Who }
import ./cases { convert_all, heard, in_lines }
import ./record { Record }

const hale = Who.other("MR HALE")

fn edit_to(edit record: Record, transcript: Str) {
  record.revise(in_lines(transcript), is_transcript: true)
}

fn given(record: Record) -> List<Who?> { record.turns.map(turn => turn.given_to) }

test "only a turn's first sentence shows its tag, and a note never waits" {
  var record = Record(hearing_of())
  edit_to(edit record, "DAY 3 / Q: / (Pause) / Why? And when? / (Pause) / Well?")
  expect record.sentences.map(it => it.with_tag())
    == ["DAY 3", "(Pause)", "Q: Why?", "And when?", "(Pause)", "Well?"]
  expect record.next_waiting() == 2
}

test "a turn that's been given away stays so through an edit elsewhere" {
  var record = heard("Q. Why? / A. No. / Q. Why? / A. Yes. / Q. Why? / A. No.")
  record.give_turn(2, hale)
  record.put_back(2)
  edit_to(
    edit record,
    "MS ROE: Go on. / Q. Why? / A. No. / Q. Why? / A. Yes. / Q. Why? / A. Never.",
  )
  expect given(record) == [none, none, none, hale, none, none, none]
  edit_to(edit record, "Q: Why? / A. Yes. / Q. Why? / A. Never.")
  expect given(record) == [hale, none, none, none]
}

test "a turn stays given while any sentence of it is left, unless its tag is changed" {
  var record = heard("Q. Why? When?")
  record.give_turn(0, hale)
  edit_to(edit record, "Q. How? When?")
  expect given(record) == [hale]
  edit_to(edit record, "MS ROE: How? When?")
  expect given(record) == [none] and record.sentences.map(it => it.is_waiting()) == [true, false]
}

test "a sentence isn't given the decisions on someone else's twin" {
  var record = heard("Q. We left. / A. We left.")
  record.answer(0, 0, :others)
  record.answer(1, 0, :body)
  edit_to(edit record, "A. We left.")
  expect record.sentences[0].answers.get(0) == :body
}

test "ticking the box keeps the decisions on the witness's sentences, and no others" {
  testimony = "Q. Was it dark? Did you leave? / A. We left. We came."
  var record = Record(hearing_of())
  record.revise(in_lines(testimony))
  convert_all(edit record)
  for index in 0..4 { record.answer(index, 0, :others) }
  edit_to(edit record, testimony)
  expect record.sentences.map(it => it.answers.size) == [0, 0, 1, 1]
  record.revise(in_lines(testimony))
  expect record.sentences.map(it => it.answers.size) == [0, 0, 1, 1] and record.turns.is_empty()
}

test "saved work whose sentence has no such turn can't be read" {
  saved = json.encode(heard("Q. Why?"))
  expect json.try_decode<Record>(saved) == heard("Q. Why?")
  expect json.try_decode<Record>(saved.replace(`"turn":0`, `"turn":1`)) is none
}

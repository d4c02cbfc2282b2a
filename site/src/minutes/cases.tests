// The helpers for tests that go from pasted text to its minutes.
import ../reporting/hearing { Hearing }
import ../reporting/helpers { hearing_of }
import ./fair_copy { fair_text, paragraphs_of }
import ./lines { lines_of }
import ./record { Record }

// A " / " is a new line, so that a short transcript fits on one.
pub fn in_lines(text: Str) -> Text { text.replace(" / ", "\n") }

pub fn convert_all(edit record: Record) {
  for index in 0..record.sentences.size { record.convert(index) }
}

// A transcript that's been converted, with nothing answered.
pub fn heard(transcript: Str, hearing: Hearing = hearing_of()) -> Record {
  var record = Record(hearing)
  record.revise(in_lines(transcript), is_transcript: true)
  convert_all(edit record)
  record
}

// The same, with the Transcript box unticked.
pub fn unticked(testimony: Str, hearing: Hearing = hearing_of()) -> Record {
  var record = Record(hearing)
  record.revise(testimony)
  convert_all(edit record)
  record
}

pub fn paragraphs(record: Record) -> List<Text> {
  paragraphs_of(lines_of(record)).map(paragraph => paragraph.map(fair_text).join(" "))
}

// Its paragraphs, without the menus that ask whether a sentence is minutes.
pub fn without_menus(record: Record) -> List<Text> {
  paragraphs(record).map(paragraph => paragraph.replace("[Minutes?] ", ""))
}

// A fair copy that's pasted in and converted comes back word for word.
pub fn expect_pastes_back(minutes: List<Text>, gap: Str = "\n\n") {
  expect without_menus(unticked(minutes.join(gap))) == minutes
}

// The minute of one of the witness's answers.
pub fn answered(answer: Str) -> Text { paragraphs(heard("A. {answer}"))[0] }

// The minute of one of counsel's questions.
pub fn asked(question: Str) -> Text { paragraphs(heard("Q. {question}"))[0] }

// Whether the question is minuted as "Counsel asked" and then `reported`, or else is quoted whole.
pub fn is_right_or_quoted(question: Str, reported: Str) -> Bool {
  ["Counsel asked {reported}.", "Counsel asked: “{question}”"].has(asked(question))
}

// What the first menu of a sentence offers.
pub fn offered(record: Record, index: Int) -> List<Text> {
  pieces = lines_of(record)[index].minute?.pieces else panic("it's waiting")
  pieces.filter_map(piece => piece.choice)[0].doubt.readings.map(reading => reading.text)
}

import ../reporting/hearing { Hearing }
import ../reporting/helpers { hearing_of }
import ./fair_copy { fair_text, paragraphs_of }
import ./lines { lines_of }
import ./record { Record }

// A " / " is a new line, as it is in the ticket's cases.
pub fn in_lines(text: Str) -> Text { text.replace(" / ", "\n") }

pub fn convert_all(edit record: Record) {
  for index in 0..record.sentences.size { record.convert(index) }
}

// A transcript that's been converted, with nothing answered.
pub fn heard(transcript: Str, hearing: Hearing = hearing_of()) -> Record {
  var record = Record(hearing)
  record.revise(in_lines(transcript), is_transcript: true)
  convert_all(edit record)
  record
}

// The same, with the Transcript box unticked.
pub fn unticked(testimony: Str) -> Record {
  var record = Record(hearing_of())
  record.revise(testimony)
  convert_all(edit record)
  record
}

pub fn paragraphs(record: Record) -> List<Text> {
  paragraphs_of(lines_of(record)).map(paragraph => paragraph.map(fair_text).join(" "))
}

// The minute of one of the witness's answers.
pub fn answered(answer: Str) -> Text { paragraphs(heard("A. {answer}"))[0] }

// The minute of one of counsel's questions.
pub fn asked(question: Str) -> Text { paragraphs(heard("Q. {question}"))[0] }

// Whether the question is minuted as "Counsel asked" and then `reported`, or else is quoted whole.
pub fn is_right_or_quoted(question: Str, reported: Str) -> Bool {
  ["Counsel asked {reported}.", "Counsel asked: “{question}”"].has(asked(question))
}

// What the first menu of a sentence offers.
pub fn offered(record: Record, index: Int) -> List<Text> {
  pieces = lines_of(record)[index].minute?.pieces else panic("it's waiting")
  pieces.filter_map(piece => piece.choice)[0].doubt.readings.map(reading => reading.text)
}

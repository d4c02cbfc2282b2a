import time { Date }
import ../reporting/hearing { Hearing }
import ../reporting/helpers { hearing_of }

fn record_of(testimony: Str) -> Record {
  var record = Record(hearing_of())
  record.revise(testimony)
  record
}

fn texts(record: Record) -> List<Text> { lines_of(record).map(line => line.minute?.text else "") }

test "sentences are converted one at a time, and doing it again changes nothing" {
  var record = record_of("I am here to help. I left.\nI know.")
  record.convert(1)
  record.convert(2)
  record.convert(2)
  expect texts(record) == ["", "She added that she had left.", "Ms Okafor said that she knew."]
  expect record.next_waiting() == 0
}

test "the minutes follow the hearing date and the speaker" {
  var record = record_of("I left yesterday.")
  record.convert(0)
  date = Date { year: 2028, month: 1, day: 1 }
  record.set_hearing(Hearing { ..hearing_of(gender: :he), speaker: " ", date })
  expect texts(record) == ["The witness said that he had left on 31 December 2027."]
}

test "revised testimony keeps the decisions on the sentences that are still there" {
  var record = record_of("We left. It rained.")
  record.convert(0)
  record.convert(1)
  record.answer(0, 0, :body)
  record.revise("It poured. We left. We left.")
  expect texts(record) == ["", "She added that the Trust had left.", ""]
}

test "putting a sentence back forgets its answers" {
  var record = record_of("We left.")
  record.convert(0)
  record.answer(0, 0, :body)
  record.put_back(0)
  expect texts(record) == [""]
  record.convert(0)
  expect texts(record) == ["Ms Okafor said that [we?] had left."]
}

test "only the doubts in converted sentences are counted" {
  var record = record_of("We told you our plan. I asked you. We left.")
  record.convert(0)
  record.convert(1)
  lines = lines_of(record)
  expect progress_of(lines) == Progress { sentences: 3, converted: 2, open_doubts: 4 }
  expect first_open_on(lines, :we) == [Place { sentence: 0, word: 0 }]
  expect first_open_on(lines, :you)
    == [Place { sentence: 0, word: 2 }, Place { sentence: 1, word: 2 }]
}

test "a sentence with no frame is asked about if it follows minutes in its paragraph" {
  var record = record_of("It was late. Ms Okafor said so. It was wet. I left.\nIt was dry.")
  for index in 0..5 { record.convert(index) }
  expect texts(record) == [
    "Ms Okafor said that it had been late.",
    "Ms Okafor said so.",
    "[Minutes?] It was wet.",
    "She added that she had left.",
    "Ms Okafor said that it had been dry.",
  ]
}

import time { Date }
import ../reading/words { words_of }
import ../reporting/corrections { corrections_for }
import ../reporting/doubts { Meaning }
import ../reporting/hearing { Gender, Hearing, HearingDate }
import ../reporting/helpers { hearing_of, tossed }
import ../reporting/minuted { whole_sentence }
import ./cases { paragraphs, unticked }
import ./fair_copy { fair_text, paragraphs_of }

fn unconverted(testimony: Str) -> Record {
  var record = Record(hearing_of())
  record.revise(testimony)
  record
}

fn texts(record: Record) -> List<Text> { lines_of(record).map(line => line.minute?.text else "") }

test "sentences are converted one at a time, and doing it again changes nothing" {
  var record = unconverted("I am here to help. I left.\nI know.")
  record.convert(1)
  record.convert(2)
  record.convert(2)
  expect texts(record) == ["", "She added that she had left.", "Ms Okafor said that she knew."]
  expect record.next_waiting() == 0
}

test "the minutes follow the hearing date and the speaker" {
  var record = unconverted("I left yesterday.")
  record.convert(0)
  date = Date { year: 2028, month: 1, day: 1 }
  record.set_hearing(Hearing { ..hearing_of(gender: :he), speaker: " ", date })
  expect texts(record) == ["The witness said that he had left on 31 December 2027."]
}

// The proof leaves out the phrases of several words.
test "every day phrase follows a change of hearing date, even once it's been reworded" (
  first: HearingDate,
  second: HearingDate,
) {
  for (phrase, days, lead) in [
    ("the day before yesterday", -2, "on"),
    ("yesterday", -1, "on"),
    ("last night", -1, "on the night of"),
    ("this morning", 0, "on the morning of"),
    ("tomorrow evening", 1, "on the evening of"),
    ("the day after tomorrow", 2, "on"),
  ] {
    var record = unconverted("I go {phrase}.")
    record.convert(0)
    record.set_hearing(Hearing { ..hearing_of(), date: first })
    pieces = uncorrected_pieces(record, 0)
    wordings: List<Text> =
      pieces.map(it => if it.text.starts_with("on ") { "then" } else { it.text })
    record.correct(0, corrections_for(pieces, wordings))
    record.set_hearing(Hearing { ..hearing_of(), date: second })
    day = second.plus_days(days) else panic("no such day")
    dated = "{lead} {day.day} {time.month_names[day.month - 1]} {day.year}"
    expected = if first == second { "then" } else { dated }
    expect texts(record) == ["Ms Okafor said that she went {expected}."]
  }
}

test "revised testimony keeps the decisions on the sentences that are still there" {
  var record = unconverted("We left. It rained.")
  record.convert(0)
  record.convert(1)
  record.answer(0, 0, :body)
  record.revise("It poured. We left. We left.")
  expect texts(record) == ["", "She added that the Trust had left.", ""]
}

test "a sentence that was said twice keeps its own answer when the other is cut" {
  var record = unconverted("I met the board. We agreed. I met my crew. We agreed.")
  for index in 0..4 { record.convert(index) }
  record.answer(1, 0, :body)
  record.answer(3, 0, :colleagues)
  record.revise("I met my crew. We agreed.")
  expect texts(record)[1] == "She added that she and her colleagues had agreed."
}

test "cutting or adding a passage leaves every other sentence with its own decisions" {
  (start, size) = (each(0..4), each(1..3))
  passages = List.filled_by(5, day => "I met team {day}. We agreed.")
  var record = unconverted(passages.join("\n"))
  for index in 0..10 { record.answer(index, index, :body) }
  before = copy record.sentences
  kept = before[..2 * start].list() + before[2 * (start + size)..]
  record.revise((passages[..start].list() + passages[start + size..]).join("\n"))
  expect record.sentences == kept

  // The passage comes back, in the same edit as changes at both ends.
  record.revise("I swear.\n{passages.join("\n")}\nThat is all.")
  for index, sentence in record.sentences[1..11] {
    is_new = start <= index / 2 < start + size
    expect if is_new { sentence.answers.is_empty() } else { sentence == before[index] }
  }
}

test "a sentence that's moved keeps its decisions" {
  var record = unconverted("We left. It rained. It froze.")
  record.convert(0)
  record.answer(0, 0, :body)
  record.revise("It rained. It froze. We left.")
  expect texts(record) == ["", "", "She said that the Trust had left."]
}

test "putting a sentence back forgets its answers" {
  var record = unconverted("We left.")
  record.convert(0)
  record.answer(0, 0, :body)
  record.put_back(0)
  expect texts(record) == [""]
  record.convert(0)
  expect texts(record) == ["Ms Okafor said that [we?] had left."]
}

test "only the doubts in converted sentences are counted" {
  var record = unconverted("We told you our plan. I asked you. We left.")
  record.convert(0)
  record.convert(1)
  lines = lines_of(record)
  expect progress_of(lines) == Progress { sentences: 3, converted: 2, open_doubts: 4 }
  expect first_open_on(lines, :we) == [Place { sentence: 0, word: 0 }]
  expect first_open_on(lines, :you)
    == [Place { sentence: 0, word: 2 }, Place { sentence: 1, word: 2 }]
}

test "a sentence with no frame is asked about if it follows minutes in its paragraph" {
  var record = unconverted("It was late. Ms Okafor said so. It was wet. I left.\nIt was dry.")
  for index in 0..5 { record.convert(index) }
  expect texts(record) == [
    "Ms Okafor said that it had been late.",
    "Ms Okafor said so.",
    "[Minutes?] It was wet.",
    "She added that she had left.",
    "Ms Okafor said that it had been dry.",
  ]
}

test "a sentence is asked about if it follows one that the clerk has said is minutes" {
  var record = unconverted("She said that it was late. It was wet.")
  for index in 0..2 { record.convert(index) }
  record.answer(0, 0, :minuted)
  expect texts(record) == ["She said that it was late.", "[Minutes?] It was wet."]
}

// The testimony converted, with one answer for every doubt.
fn answering_all(testimony: Str, hearing: Hearing, answer: Meaning) -> List<Line> {
  var record = unticked(testimony, hearing: hearing)
  for index in 0..record.sentences.size {
    for word in -1..words_of(record.sentences[index].spoken).size {
      record.answer(index, word, answer)
    }
  }

  lines_of(record)
}

fn fair_copy_of(lines: [Line]) -> Text {
  paragraphs_of(lines).map(paragraph => paragraph.map(fair_text).join(" ")).join("\n\n")
}

// The minutes may be cut into other sentences than the testimony was, which can move a space.
fn expect_unchanged_as_minutes(testimony: Str, hearing: Hearing, answer: Meaning) {
  minutes = fair_copy_of(answering_all(testimony, hearing, answer))
  again = fair_copy_of(answering_all(minutes, hearing, :minuted))
  expect again.replace(" ", "") == minutes.replace(" ", "")
}

test "a minute that reads as two sentences isn't shifted again when it's pasted back" {
  hearing = Hearing { ..hearing_of(), body: "Acme", listener: "Your Honour" }
  testimony = each(`"Stop!" we said, and it is so.`, `I left. "Why?" you say, and it is late.`)
  for answer in [Meaning.body, Meaning.listener, Meaning.past] {
    expect_unchanged_as_minutes(testimony, hearing, answer)
  }
}

const speakers = ["Ms Okafor", "", "Dr. J. Rao", "Det. Sgt. Jones", "Tom Lee Jr.", "Witness A"]

const stops = [
  ". ",
  "? ",
  ".\n\n",
  ` "Stop!" `,
  " at 9 p.m. ",
  "\n1.2 ",
  ".\n(a) ",
  ".\n3.4. ",
  " said, ",
  " 'yes' boys' ",
]

data Passage { picks: List<u8>, stop: u8 } where picks.size <= 12
type Passages = List<Passage> where it.size <= 5

test "a whole fair copy that's pasted back comes out as it went in" (
  passages: Passages,
  speaker: u8,
  gender: Gender,
  answer: Meaning,
) {
  hearing = Hearing {
    ..hearing_of(gender: gender),
    speaker: speakers[Int(speaker) % speakers.size],
    body: "Acme Ltd.",
    listener: "Your Honour",
  }

  said = passages.map(it => "we saw {tossed(it.picks)}{stops[Int(it.stop) % stops.size]}We")
  expect_unchanged_as_minutes(said.join(" know "), hearing, answer)
}

test "a number reaches the fair copy with all its signs, however the clerk rewords" {
  sign = each("", "-", "–", "−", "+", "±", "<", "> ", "≤", "~", "#", "£", "£ ", "¥", "-£", "<-")
  for figure in ["5", ".5", "0.25"] {
    for form in ["_ was the reading.", "It read _ on the gauge.", "It was low (_).", "Was it _?"] {
      var record = unconverted(form.replace("_", sign + figure))
      record.convert(0)
      expect texts(record) is [only] and only.contains(sign + figure)
      pieces = uncorrected_pieces(record, 0)
      record.correct(0, corrections_for(pieces, List<Text>.filled(pieces.size, "")))
      expect texts(record) == [sign + figure]
    }
  }
}

test "a rewording holds wherever its sentence is moved to" {
  sentence = each("I left.", "But I left.", "Did it fail?", "If so, why did it fail?")
  (from, to) = (each(0..4), each(0..4))
  var record = unconverted("It rained. ".repeat(from) + sentence)
  record.convert(from)
  pieces = uncorrected_pieces(record, from)
  record.correct(from, corrections_for(pieces, List.filled_by(pieces.size, index => "w{index}")))
  reworded = texts(record)[from]
  record.revise("It rained. ".repeat(to) + sentence)
  expect texts(record)[to] == reworded
}

test "a quotation whose end is unclear is quoted with a remark, even across a full stop" {
  testimony = "He said 'yes'. I checked the patients' notes."
  [line] = answering_all(testimony, hearing_of(), :past) else panic("the quotation was cut")
  expect fair_text(line) == "Ms Okafor said: “{testimony}”"
  expect line.remark()
    == "It isn’t clear where a quotation here ends, so the sentence is quoted whole."
}

// The fair copy of a testimony that's been converted, with nothing answered.
fn plain_minutes(testimony: Str) -> Text { paragraphs(unticked(testimony)).join("\n\n") }

test "a paragraph's label stays ahead of the frame, and its minute can be pasted back" {
  (spoken, expected) = each(
    ("1.2 I joined in 2019.", "1.2 Ms Okafor said that she had joined in 2019."),
    ("(a) I wrote to the Trust.", "(a) Ms Okafor said that she had written to the Trust."),
    (
      "1.2 million people were affected.",
      "Ms Okafor said that 1.2 million people had been affected.",
    ),
  )

  expect plain_minutes(spoken) == expected
  expect plain_minutes(expected) == expected
}

const labels = [
  "1.2", "1.2.", "10.2.13", "1.2)", "12.", "12)", "A:", "a)", "b.", "iv.", "(a)", "(i)", "(I)",
  "(ii)", "(B)", "(1)", "(a).", "3(a)", "1.2 (b)(ii)",
]

test "a sentence is minuted after any label just as it is without one" {
  label = each(labels)
  for sentence in [
    "I left.", "The pump failed.", "Silt fell.", "Kelly called.", "We left.", "Nobody came.",
    "Yesterday Smith called.", "Two days ago I left.", "But I left.", "Well, I left.", "Am I late?",
    "Which pump failed?", "Never have I seen it.", "Thank you.", "He said, I will go.",
    `"Stop" was the word.`, "She said that it was late.", "Ms Okafor said that it was late.",
  ] {
    expect plain_minutes("{label} {sentence}") == "{label} {plain_minutes(sentence)}"
  }
}

test "a label starts a paragraph, however the line before it ends" {
  label = each(labels)
  for line in ["I did this:", "I wrote; and", "1.1 I am a nurse", "My role", "I said no."] {
    expect plain_minutes("{line}\n{label} I left.")
      == "{plain_minutes(line)}\n\n{label} Ms Okafor said that she had left."
  }
}

test "a figure that's no label stays in its sentence" {
  (spoken, expected) = each(
    ("1.2 tonnes fell.", "Ms Okafor said that 1.2 tonnes had fallen."),
    ("0.5 NTU was safe.", "Ms Okafor said that 0.5 NTU had been safe."),
    ("40 NHS staff left.", "Ms Okafor said that 40 NHS staff had left."),
    ("It rose. 1.2 NTU was safe.", "She added that 1.2 NTU had been safe."),
    ("At\n4.15 I left.", "Ms Okafor said that at 4.15 she had left."),
    ("I came at\n4.15. I left.", "she had come at 4.15. She added that she had left."),
    ("(I left.)", "(Ms Okafor said that she had left.)"),
  )

  expect plain_minutes(spoken).ends_with(expected)
}

test "numbered minutes that are pasted back are left with no menu, whatever the speaker is called" {
  hearing = Hearing { ..hearing_of(), speaker: each("Ms Okafor", "", "A. Rao", "999 caller") }
  for label in labels {
    for sentence in ["I am unwell.", "But I am unwell.", "Is it late?", "Thank you."] {
      minutes = fair_copy_of(answering_all("{label} {sentence}", hearing, :past))
      expect minutes.starts_with("{label} ")
      expect fair_copy_of(answering_all(minutes, hearing, :spoken)) == minutes
    }
  }
}

test "a number with a full stop is a label even before a figure" {
  label = each("12.", "1.2.")
  expect plain_minutes("{label} 40 came.") == "{label} Ms Okafor said that 40 had come."
}

test "the clerk says whether the speaker's frame before a 'me' is minutes, and so what follows it" {
  var record = unconverted("Ms Okafor said that she would ring me. It was wet.")
  record.convert(0)
  expect progress_of(lines_of(record)).open_doubts == 1
  record.convert(1)
  record.answer(0, whole_sentence, :minuted)
  expect texts(record) == ["Ms Okafor said that she would ring me.", "[Minutes?] It was wet."]
  record.answer(0, whole_sentence, :spoken)
  expect texts(record) == [
    "Ms Okafor said that Ms Okafor had said that she would ring her (Ms Okafor).",
    "She added that it had been wet.",
  ]
}

test "a remark says why 'tomorrow week' is quoted" {
  expect answering_all("I will go tomorrow week.", hearing_of(), :past)[0].remark()
    == "A day such as “tomorrow week” can’t safely be dated, so it’s quoted."
}

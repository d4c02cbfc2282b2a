import test_tabs { css, open_blank_tab }
import time { Date }
import ../minutes/cases { heard, paragraphs, unticked }
import ../minutes/fair_copy { plain_text }
import ../minutes/lines { lines_of, uncorrected_pieces }
import ../minutes/turns { Turn }
import ../reporting/corrections { Correction, corrections_for }
import ../reporting/doubts { Meaning }
import ../reporting/hearing { Hearing }
import ../reporting/helpers { hearing_of }
import ../reporting/minuted { whole_sentence }
import ../reporting/pieces { Slot }

with test_tabs

// As saved by a page that left "this yesterday" and "that last Friday", and dated "that last
// night".
const work_with_days = [
  `{"hearing":{"speaker":"Ms Okafor","gender":"she","body":"the Rivers Trust",`,
  `"listener":"the Chair","date":"2027-03-03"},`,
  `"testimony":"We left last Monday. I saw this yesterday. I sat with him on that last night. `,
  `I said that last Friday. I wrote a week ago yesterday. I saw this yesterday morning.",`,
  `"sentences":[`,
  `{"spoken":"We left last Monday.","starts_paragraph":true,`,
  `"stage":"converted","answers":[[0,"others"],[2,"further"]],"corrections":[]},`,
  `{"spoken":"I saw this yesterday.","starts_paragraph":false,`,
  `"stage":"converted","answers":[],"corrections":[`,
  `{"slot":{"at":1,"is_insertion":false},"instead_of":"had seen","wording":"had noticed"},`,
  `{"slot":{"at":3,"is_insertion":false},"instead_of":"yesterday","wording":"the day before"}]},`,
  `{"spoken":"I sat with him on that last night.","starts_paragraph":false,`,
  `"stage":"converted","answers":[],"corrections":[`,
  `{"slot":{"at":6,"is_insertion":false},"instead_of":"on the night of 2 March 2027",`,
  `"wording":"final night"}]},`,
  `{"spoken":"I said that last Friday.","starts_paragraph":false,`,
  `"stage":"converted","answers":[],"corrections":[`,
  `{"slot":{"at":3,"is_insertion":false},"instead_of":"last","wording":"on the previous"}]},`,
  `{"spoken":"I wrote a week ago yesterday.","starts_paragraph":false,`,
  `"stage":"converted","answers":[],"corrections":[`,
  `{"slot":{"at":5,"is_insertion":false},"instead_of":"on 2 March 2027","wording":"of 2 March"}]},`,
  `{"spoken":"I saw this yesterday morning.","starts_paragraph":false,`,
  `"stage":"converted","answers":[],"corrections":[`,
  `{"slot":{"at":4,"is_insertion":false},"instead_of":"morning","wording":"at dawn"}]}]}`,
].join("")

test "saved work opens with the clerk's answers and rewordings, and keeps them when it's saved again" {
  minutes = [
    "Ms Okafor said that they had left on Monday 22 February 2027.",
    "She added that she had noticed that the day before.",
    "She said that she had sat with him on that final night.",
    "She added that she had said that on the previous Friday.",
    // These rewordings would have left the hearing misdated, and a "yesterday" in the minutes.
    "She said that she had written a week before 2 March 2027.",
    "She added that she had seen that on the morning of 2 March 2027.",
  ].join(" ")

  tab = opened_on(work_with_days)
  tab.click("Fair copy")
  expect tab.texts(css(".paragraph")) == [minutes] and tab.count(css(".unfinished")) == 0
  tab.type("Speaking to", "the Panel")
  tab.reload()
  tab.click("Fair copy")
  expect tab.texts(css(".paragraph")) == [minutes]
}

test "a saved rewording of a day gives way when the hearing date changes" {
  tab = opened_on(work_with_days)
  tab.click("Fair copy")
  tab.type("Hearing date", "2027-03-10")
  tab.focus("Speaker")
  tab.reload()
  tab.click("Fair copy")
  minutes = tab.texts(css(".paragraph"))[0]
  for part in ["had noticed that on 9 March 2027.", "that [last night?].", "that [last Friday?]."] {
    expect minutes.contains(part)
  }
}

fn downloaded(record: Record) -> Text { plain_text(record.hearing, lines_of(record)) }

// Rewords the pieces that were spoken as `word`, as the dialog would.
fn reword(edit record: Record, index: Int, word: Int, wording: Str) {
  minute = lines_of(record)[index].minute else return
  if minute.style != :reported { return }
  wordings: List<Text> =
    minute.pieces.map(piece => if piece.slot.at == word { wording } else { piece.text })
  record.correct(index, corrections_for(uncorrected_pieces(record, index), wordings))
}

fn move_hearing(edit record: Record, days: Int) {
  date = Date.from_day_number(hearing_of().date.day_number() + days)
  record.set_hearing(Hearing { ..record.hearing, date })
}

fn read_back(saved: Str) -> Record { record_from(saved) else panic("the work can't be read") }

// The record as it opens if that edition saved it. Edition 0 saved no number.
fn reopened_from(edition: Int, record: Record) -> Record {
  (saved, field) = (json.encode(record), `,"edition":`)
  current = "{field}{current_edition}"
  expect saved.contains(current)
  upgraded = read_back(saved.replace(current, if edition == 0 { "" } else { "{field}{edition}" }))

  // It's upgraded only once.
  expect read_back(json.encode(upgraded)) == upgraded
  upgraded
}

test "a rewording that lapsed with the hearing date stays lapsed when the work is opened" {
  var record = unticked("I left last Friday.")
  reword(edit record, 0, 2, "the week before")
  expect downloaded(record).contains("had left the week before.")
  move_hearing(edit record, -4)
  expect downloaded(reopened_from(each(current_edition, 0), record))
    .contains("had left [last Friday?].")
}

test "a rewording that lapsed with an answer stays lapsed when the work is opened" {
  var record = unticked("I left on Friday.")
  record.answer(0, 3, :unchanged)
  reword(edit record, 0, 3, "some Friday")
  expect downloaded(record).contains("had left on some Friday.")
  record.answer(0, 3, :past)
  expect downloaded(reopened_from(each(current_edition, 0), record))
    .contains("had left on Friday 26 February 2027.")
}

test "earlier work is carried over only once" {
  var record = read_back(work_with_days.replace("2027-03-03", "2027-03-10"))
  move_hearing(edit record, 0)
  expect downloaded(record).contains("with him on that [last night?].")
  expect downloaded(reopened_from(current_edition, record)) == downloaded(record)
}

test "earlier work isn't asked again whether its converted sentences are minutes" {
  var record = unticked("She said it was late. She said it was wet.")
  record.put_back(1)
  var opened = reopened_from(0, record)
  opened.convert(1)
  expect downloaded(opened).ends_with(
    "that she (not Ms Okafor) had said it had been late. [Minutes?] She said it was wet.\n"
  )
}

// Each has its doubt or its day at word 3, so that the steps often meet.
const dated_sentences = [
  "I left it last Friday.", "I left on Friday.", "I saw that last night.", "I saw this yesterday.",
  "I saw that last Monday.", "I saw it last March.", "It is late now.", "I saw the yesterday log.",
  "I saw it this morning.", "I read it, we said.",
]

table Answer | meaning: Meaning {
  past       | :past
  present    | :present
  further    | :further
  unchanged  | :unchanged
  body       | :body
}

type Days = Int where -7 <= it <= 7
type Near = Int where 2 <= it <= 4
type Step = answer(Answer) | reword(Near) | move_hearing(Days) | quote(Bool) | start_again
type Steps = List<Step> where it.size <= 8

test "any work that's saved reopens with the same fair copy" (steps: Steps) {
  set_time_limit(120s)
  for spoken in dated_sentences {
    var record = unticked(spoken)
    for step in steps {
      match step {
        :answer(answer) => record.answer(0, 3, answer.meaning)
        :reword(word) => reword(edit record, 0, word, "whenever")
        :move_hearing(days) => move_hearing(edit record, days)
        :quote(is_quoted) => record.set_quoted(0, is_quoted)
        :start_again => {
          record.put_back(0)
          record.convert(0)
        }
      }
    }

    expect record_from(json.encode(record)) == record
    expect downloaded(reopened_from(0, record)) == downloaded(record)
  }
}

// A saved rewording of the word at `at`, or of the frame before it.
fn rewording(at: Int, instead_of: Str, wording: Str, is_frame: Bool = false) -> Correction {
  Correction { slot: Slot { at, is_insertion: is_frame }, instead_of, wording }
}

// The minute of a sentence that edition 1 saved with these decisions.
fn from_edition_1(spoken: Str, answers: [(Int, Meaning)], corrections: [Correction] = []) -> Text {
  var record = unticked(spoken)
  for (at, meaning) in answers { record.answer(0, at, meaning) }
  record.correct(0, corrections)
  lines_of(reopened_from(1, record))[0].minute?.text else ""
}

test "the decisions on a numbered sentence stay with their words" {
  (label, size, frame) = each(("12.", 2, 2), ("1.2", 1, 0), ("(a)", 3, 1))
  answers = [(size, Meaning.body), (size + 2, Meaning.others)]
  corrections = [
    rewording(frame, "Ms Okafor said that", "Ms Okafor accepted that", is_frame: true),
    rewording(size + 3, "had left", "had gone"),
  ]

  expect from_edition_1("{label} We know we left.", answers, corrections: corrections)
    == "{label} Ms Okafor accepted that the Trust knew they had gone."
}

test "a label that the clerk had moved by hand is written once" {
  var corrections = [(0, "("), (1, "a"), (2, ")")].map(((at, text)) => rewording(at, text, ""))
  corrections.push(rewording(1, "Ms Okafor said that", "(a) Ms Okafor said that", is_frame: true))
  expect from_edition_1("(a) I left.", [], corrections: corrections)
    == "(a) Ms Okafor said that she had left."
}

fn opened_on(saved: Str) -> test_tabs.BrowserTab {
  tab = open_blank_tab()
  tab.store(:local, "record", saved)
  tab.visit("/")
  tab
}

const notice = "The saved work couldn’t be read, so this is the sample."

test "the clerk is told when the saved work can't be read" {
  tab = opened_on("broken")
  expect tab.is_visible("4 of 11 converted")
  expect tab.texts(css("main [role=alert]")) == [notice]
}

test "the notice is given for any damage to the saved work, and only then" {
  (saved, is_damaged) = each(
    (work_with_days, false),
    (work_with_days.first_bytes(300), true),
    (work_with_days.replace("converted", "shifted"), true),
    (work_with_days.replace("2027-03-03", "0001-03-03"), true),
    ("", true),
    ("null", true),
    (`{}`, true),
  )

  tab = opened_on(saved)
  expect tab.is_visible(notice) == is_damaged
  expect tab.is_visible("Paste your own testimony") == is_damaged
  tab.reload()
  expect tab.is_visible(notice) == is_damaged
}

test "there's no notice on a first visit, or once new work has been saved" {
  first = open_blank_tab(browser: "new")
  first.visit("/")
  expect first.is_visible("4 of 11 converted") and not first.is_visible(notice)
  tab = opened_on("broken")
  tab.click("Convert next")
  expect not tab.is_visible(notice)
}

test "earlier work that was left as minutes isn't shifted unasked" {
  sentence = "Ms Okafor said that she would ring me."
  expect downloaded(reopened_from(0, unticked(sentence))).ends_with("\n[Minutes?] {sentence}\n")

  // Edition 1 gave this answer to every converted sentence of still earlier work.
  expect from_edition_1(sentence, [(whole_sentence, :spoken)]) == "[Minutes?] {sentence}"
}

test "the decisions after a word that's now taken apart differently stay with their words" {
  (lead, size, minuted) = each(
    ("After IT's call", 4, "after IT's call"),
    ("I dunno if", 3, "she did not know if"),
    ("As is my wont,", 6, "as was her wont,"),
    ("I wont say", 4, "she would not say"),
  )

  answers = [(size, Meaning.body), (size + 2, Meaning.others)]
  corrections = [rewording(size + 3, "had left", "had gone"), rewording(size + 4, ".", "!")]
  expect from_edition_1("{lead} we know we left", answers, corrections: corrections)
    == "Ms Okafor said that {minuted} the Trust knew they had gone!"
}

test "earlier work keeps its decisions where it's now taken for a transcript's fair copy" {
  var record = unticked(
    "Ms Okafor said that it was wet. She added that she knew.\n\n"
      + "Mr Hale said that we were late. It was dark. It was cold.\n\n(It rained.)"
  )

  record.answer(1, 0, :minuted)
  record.answer(2, 4, :body)
  record.put_back(4)
  var opened = reopened_from(2, record)
  opened.convert(4)
  expect paragraphs(opened) == [
    "Ms Okafor said that it was wet. She added that she knew.",
    "Ms Okafor said that Mr Hale had said that the Trust had been late. "
      + "She added that it had been dark. [Minutes?] It was cold.",
    "(Ms Okafor said that it had rained.)",
  ]
}

test "edition 2's decisions stay on their words" {
  var record = unticked("1.2 We know we left.")
  record.answer(0, 2, :body)
  expect reopened_from(2, record) == record
}

// As saved by a page that minuted fillers.
const work_with_fillers = [
  `{"hearing":{"speaker":"Ms Okafor","gender":"she","body":"the Trust","listener":"the Chair",`,
  `"date":"2027-03-03"},"testimony":"We locked the, um, door, you know.","sentences":[`,
  `{"spoken":"We locked the, um, door, you know.","starts_paragraph":true,"stage":"converted",`,
  `"answers":[[0,"body"]],"corrections":[{"slot":{"at":6,"is_insertion":false},`,
  `"instead_of":"door","wording":"gate"}],"tag":"","is_note":false}],`,
  `"edition":3,"is_transcript":false,"turns":[],"people":{}}`,
].join("")

test "saved work loses its fillers, and keeps its answer and its rewording" {
  tab = opened_on(work_with_fillers)
  tab.click("Fair copy")
  expect tab.texts(css(".paragraph")) == ["Ms Okafor said that the Trust had locked the gate."]
  expect tab.count(css(".unfinished")) == 0
}

// The minute of the last sentence, which edition 3 saved with these decisions.
fn from_edition_3(spoken: Str, corrections: [Correction], answers: [(Int, Meaning)] = []) -> Text {
  var record = unticked(spoken)
  last = record.sentences.size - 1
  for (at, meaning) in answers { record.answer(last, at, meaning) }
  record.correct(last, corrections)
  record.set_quoted(last, true)
  var opened = reopened_from(3, record)
  opened.set_quoted(last, false)
  lines_of(opened)[last].minute?.text else ""
}

test "a reworded frame holds when the fillers before it go" {
  (spoken, at) = each(("Um, I left.", 0), ("Well, um, I left.", 2), ("I, er, I left.", 0))
  frame = rewording(at, "Ms Okafor said that", "Ms Okafor accepted that", is_frame: true)
  expect from_edition_3(spoken, [frame]).starts_with("Ms Okafor accepted that she")
  later = rewording(0, "She added that", "She agreed that", is_frame: true)
  expect from_edition_3("I left. Um, but I came.", [later]) == "But she agreed that she had come."
}

test "a rewording holds where the page words it differently without the filler" {
  (spoken, corrections, minute) = each(
    ("I never, um, saw it.", [(5, "had seen", "had noticed")], "she never, um, had noticed it"),
    ("I was, um, not there.", [(1, "had been", "had stood")], "she had stood, um, not there"),
    ("I was, um, not there.", [(6, "there", "in")], "she had, um, not been in"),
    ("I left since, um, today.", [(6, "on 3 March 2027", "then")], "she had left since, um, then"),
  )

  saved = corrections.map(((at, instead_of, wording)) => rewording(at, instead_of, wording))
  expect from_edition_3(spoken, saved) == "Ms Okafor said that {minute}."
}

test "a rewording that had lapsed stays lapsed, and none takes the place of a new date" {
  expect from_edition_3("Um, I left today.", [rewording(4, "on 1 March 2027", "then")])
    == "Ms Okafor said that she had left on 3 March 2027."
  removed = rewording(2, "last", "")
  expect from_edition_3("I left last, um, Friday.", [removed], answers: [(6, :past)])
    == "Ms Okafor said that she had left on Friday 26 February 2027."
}

test "a filler that the clerk took out by hand leaves the comma that they left" {
  (removed, comma) = each(([4, 5], ","), ([3, 4], ","), ([3, 4, 5], ""))
  corrections = removed.map(at => rewording(at, if at == 4 { "um" } else { "," }, ""))
  expect from_edition_3("When I arrived, um, he had gone.", corrections)
    == "Ms Okafor said that when she had arrived{comma} he had gone."
}

test "a 'you' keeps the answer that it took from 'you know'" {
  expect from_edition_3("You know, you signed it.", [], answers: [(0, :listener)])
    == "Ms Okafor said that the Chair had signed it."
}

test "a sentence with a filler isn't asked about again once it's settled" {
  shifted = "Ms Okafor said that she (not Ms Okafor) had said that it had been late."
  expect from_edition_3("She said that it was, you know, late.", []) == shifted
  spoken = "Um, she said that it was late."
  expect from_edition_3(spoken, [], answers: [(whole_sentence, :spoken)]) == shifted
  expect from_edition_3(spoken, [], answers: [(whole_sentence, :minuted)]) == spoken
  expect from_edition_3(spoken, []) == "Um, [she?] said that it was late."
}

// The minute of a turn of one sentence, which edition 4 saved with these decisions. Each rewording
// has its word's place, what the page wrote, and what the clerk did.
fn from_edition_4(
  turn: Str,
  rewordings: [(Int, Text, Text)],
  answers: [(Int, Meaning)] = [],
) -> Text {
  var record = heard(turn)
  for (at, meaning) in answers { record.answer(0, at, meaning) }
  record.correct(0, rewordings.map(((at, was, wording)) => rewording(at, was, wording)))
  paragraphs(reopened_from(4, record))[0].trim_prefix("Ms Okafor said that ")
}

test "a rewording of 'ago' holds now that the page writes 'earlier'" {
  expect from_edition_4("A. I left an hour ago.", [(4, "before the hearing", "previously")])
    == "she had left an hour previously."
  expect from_edition_4("A. I left an hour ago today.", [(5, "3 March 2027", "that day")])
    == "she had left an hour earlier that day."
  expect from_edition_4("A. I left an hour ago today.", [(5, "1 March 2027", "that day")])
    == "she had left an hour earlier on 3 March 2027."
}

// As saved by a page that left a spoken "she" unmarked.
const work_with_she = [
  `{"hearing":{"speaker":"Ms Okafor","gender":"she","body":"the Trust","listener":"the Chair",`,
  `"date":"2027-03-03"},"testimony":"A. She gave it to us.","sentences":[`,
  `{"spoken":"She gave it to us.","starts_paragraph":true,"stage":"converted",`,
  `"answers":[[4,"body"]],"corrections":[{"slot":{"at":0,"is_insertion":false},`,
  `"instead_of":"she","wording":"the manager"}],"turn":0,"tag":"A.","is_note":false}],`,
  `"edition":4,"is_transcript":true,"turns":[{"tag":"A."}],"people":{}}`,
].join("")

test "a saved rewording of 'she' holds, whoever the speaker turns out to be" {
  tab = opened_on(work_with_she)
  tab.click("Fair copy")
  expect tab.texts(css(".paragraph"))
    == ["Ms Okafor said that the manager had given it to the Trust."]
  expect tab.count(css(".unfinished")) == 0
  tab.type("Speaker", "Ms Obi")
  expect tab.texts(css(".paragraph")) == ["Ms Obi said that the manager had given it to the Trust."]
  tab.type("Pronouns", "he / him")
  expect tab.texts(css(".paragraph")) == ["Ms Obi said that the manager had given it to the Trust."]
}

test "a rewording of a mark lapses with the speaker's name only if it's a mark itself" {
  (wording, renamed) = each(("she", "she"), ("the RN (not Ms Okafor)", "she (not Ms Obi)"))
  var record = unticked("Then she left.")
  reword(edit record, 0, 1, wording)
  expect paragraphs(record) == ["Ms Okafor said that then {wording} had left."]
  record.set_hearing(Hearing { ..record.hearing, speaker: "Ms Obi" })
  expect paragraphs(record) == ["Ms Obi said that then {renamed} had left."]
}

test "a rewording of 'my' holds now that the speaker is named after a title" {
  expect from_edition_4("A. Mrs Smith cut my wrist.", [(3, "her", "the witness’s")])
    == "Mrs Smith had cut the witness’s wrist."
}

test "a rewording of a short form holds, and leaves nothing to decide" {
  expect from_edition_4("A. He's owed an apology.", [(1, "had", "was")])
    == "he was owed an apology."
  expect from_edition_4("A. He's no family.", [(1, "was", "had")]) == "he had no family."
  expect from_edition_4("A. I'd no idea.", [(1, "would", "had")]) == "she had no idea."
  (rewordings, place) = each(
    ([(4, "mother", "mother's"), (5, "was", "")], "mother's"),
    ([(4, "mother", "mother's"), (5, "was", "house")], "mother's house"),
    ([(4, "mother", "aunt"), (5, "was", "'s")], "aunt's"),
  )

  saved: List<(Int, Text, Text)> =
    rewordings.map(((at, was, wording)) => (at, "{was}", "{wording}"))
  expect from_edition_4(
    "A. I went to my mother's the day before we left.",
    saved + [(10, "had left", "had gone")],
    answers: [(9, :body)],
  ) == "she had gone to her {place} the day before the Trust had gone."
}

test "a rewording beside a short form stays lapsed if an answer made it lapse" {
  expect from_edition_4("A. He's gone.", [(1, "had", "had long")], answers: [(1, :present)])
    == "he was gone."
  expect from_edition_4("A. It's true we are late.", [(4, "were", "ran")], answers: [(3, :body)])
    == "it was true the Trust was late."
}

test "saved work gets its fillers back, unless the clerk had dealt with the pause" {
  expect from_edition_4("A. We left before, er, after lunch.", [(7, "lunch", "tea")], answers: [
    (0, :body),
  ]) == "the Trust had left before, er, after tea."
  expect from_edition_4("A. It was before, er, after lunch.", [(2, "before", "")])
    == "it had been after lunch."
  expect from_edition_4("A. It was 5 mg, er, 10 mg.", [(4, ",", "or rather")])
    == "it had been 5 mg or rather 10 mg."
}

test "a question that the clerk had put right isn't quoted for its filler" {
  question = "Which one did, um, you use?"
  expect from_edition_4("Q. {question}", []) == "Counsel asked: “{question}”"
  expect from_edition_4("Q. {question}", [
    (2, "had done", ""), (3, ",", ""), (7, "used", "had used"),
  ]) == "Counsel asked which one Ms Okafor had used."
}

test "a reworded frame holds when a 'you know' before it comes back" {
  var record = heard("Q. You know, um, that it was locked.")
  record.correct(0, [rewording(5, "Counsel said that", "Counsel put it that", is_frame: true)])
  expect paragraphs(reopened_from(4, record))
    == ["Counsel put it that Ms Okafor knew, um, that it had been locked."]
}

// As saved by a page that took '98 to open a quotation, which here runs over two more turns.
const work_with_year = [
  `{"hearing":{"speaker":"Ms Okafor","gender":"she","body":"the Trust","listener":"the Chair",`,
  `"date":"2027-03-03"},"testimony":"THE CHAIR: We left.\nA. We joined in '98. We left.\n`,
  `Q. Whose were they?\nA. They were the residents', and we lost them. We left.","sentences":[`,
  `{"spoken":"We left.","starts_paragraph":true,"stage":"quoted",`,
  `"answers":[],"corrections":[],"turn":0,"tag":"THE CHAIR:"},`,
  `{"spoken":"We joined in '98. We left.\nQ. Whose were they?\nA. They were the residents', `,
  `and we lost them.","starts_paragraph":true,"stage":"converted",`,
  `"answers":[[0,"others"],[6,"body"]],"corrections":[`,
  `{"slot":{"at":1,"is_insertion":false},"instead_of":"had joined","wording":"had begun"},`,
  `{"slot":{"at":8,"is_insertion":false},"instead_of":"them","wording":"the notes"}],`,
  `"turn":1,"tag":"A."},`,
  `{"spoken":"We left.","starts_paragraph":false,"stage":"converted",`,
  `"answers":[[0,"colleagues"]],"corrections":[],"turn":1}],`,
  `"edition":4,"is_transcript":true,"turns":[{"tag":"THE CHAIR:"},{"tag":"A."}],"people":{}}`,
].join("")

test "saved work gets back what a year swallowed, and each decision stays with its word" {
  tab = opened_on(work_with_year)
  tab.click("Fair copy")
  expect tab.texts(css(".paragraph")) == [
    "The Chair said: “We left.”",
    "Ms Okafor replied that they had begun in '98. She added that [we?] had left.",
    "Counsel asked whose they had been.",
    "Ms Okafor replied that they had been the residents', and the Trust had lost the notes. "
      + "She added that she and her colleagues had left.",
  ]
}

test "a rewording of the speaker holds where a new sentence leaves her unnamed" {
  saved = work_with_year
    .replace("We joined", "I joined")
    .replace("we lost", "she lost")
    .replace(
      `{"at":8,"is_insertion":false},"instead_of":"them","wording":"the notes"`,
      `{"at":0,"is_insertion":false},"instead_of":"she (Ms Okafor)","wording":"the witness"`,
    )

  expect paragraphs(read_back(saved))[1]
    .starts_with("Ms Okafor replied that the witness had begun in '98.")
}

test "a turn that's divided afresh stays with whoever it was given to" {
  given = json.encode(Turn { tag: "A.", given_to: :other("THE CHAIR") })
  opened = read_back(work_with_year.replace(`{"tag":"A."}`, given))
  expect paragraphs(opened)[1].starts_with("The Chair said that they had begun in '98.")
  expect record_from(json.encode(opened)) == opened
}

test "the decisions after a curly year stay with their words, now that it's one word" {
  expect from_edition_4(
    "A. In ’98 we left",
    [(4, "had left", "had gone"), (5, ".", "!")],
    answers: [(3, :body)],
  ) == "in ’98 the Trust had gone!"
}

// As saved by a page that minuted fillers, left "she" unmarked, and wrote "before the hearing".
const work_for_two_upgrades = [
  `{"hearing":{"speaker":"Ms Okafor","gender":"she","body":"the Trust","listener":"the Chair",`,
  `"date":"2027-03-03"},"testimony":"She gave the, um, keys to us an hour ago.","sentences":[`,
  `{"spoken":"She gave the, um, keys to us an hour ago.","starts_paragraph":true,`,
  `"stage":"converted","answers":[[8,"body"]],"corrections":[`,
  `{"slot":{"at":0,"is_insertion":false},"instead_of":"she","wording":"the manager"},`,
  `{"slot":{"at":11,"is_insertion":false},"instead_of":"before the hearing",`,
  `"wording":"previously"}],"tag":"","is_note":false}],`,
  `"edition":3,"is_transcript":false,"turns":[],"people":{}}`,
].join("")

test "work that needs two upgrades keeps its decisions through both" {
  tab = opened_on(work_for_two_upgrades)
  tab.click("Fair copy")
  expect tab.texts(css(".paragraph"))
    == ["Ms Okafor said that the manager had given the keys to the Trust an hour previously."]
  expect tab.count(css(".unfinished")) == 0
}

// Random transcripts, checked against a plain model of the rules in README.md.
import ../reading/transcript { looks_like_transcript }
import ../reporting/doubts { Meaning }
import ../reporting/hearing { Gender, capitalised }
import ../reporting/helpers { tossed }
import ../reporting/people { Details }
import ./cases { heard, paragraphs, unticked }
import ./lines { lines_of }
import ./record { Record }

table Tag  | text: Str    | name: Str   | pronoun: Str {
  question | "Q."         | "Counsel"   | "they"
  answer   | "A:"         | "Ms Okafor" | "she"
  okafor   | "MS OKAFOR:" | "Ms Okafor" | "she"
  hale     | "MR HALE:"   | "Mr Hale"   | "he"
  roe      | "MS ROE:"    | "Ms Roe"    | "she"
  chair    | "THE CHAIR:" | "The Chair" | "they"
}

// Most of these leave a sentence or a quotation open.
const endings = [
  "",
  ".",
  "?",
  " --",
  ",",
  ` "go now?`,
  " 'yes'?",
  " the boys' coats.",
  " at",
  " Dr.",
  ". No.",
  " [sic",
]

data Spoken { tag: Tag, picks: List<u8>, ending: u8, has_note: Bool, is_given_to_chair: Bool }
  where picks.size <= 8

type Turns = List<Spoken> where it.size <= 6

// A turn's first sentence has its own figure, by which its words are known.
fn text_of(turn: Spoken, index: Int, has_figure: Bool = true) -> Text {
  ending = endings[Int(turn.ending) % endings.size]
  note = if turn.has_note { "\n(Pause)" } else { "" }
  opening = if has_figure { "I never\nsaw {index}000 yesterday. So" } else { "" }
  "{turn.tag.text} {opening} {tossed(turn.picks)}{ending}{note}"
}

fn transcript_from(turns: Turns, has_figures: Bool = true) -> Record {
  var record = heard(
    List.filled_by(turns.size, at => text_of(turns[at], at, has_figure: has_figures)).join("\n")
  )
  for index, turn in turns {
    if turn.is_given_to_chair { record.give_turn(index, :other("THE CHAIR")) }
  }

  record
}

fn speaker_of(turns: Turns, index: Int) -> Tag {
  if turns[index].is_given_to_chair { return :chair }
  if turns[index].tag != :question { return turns[index].tag }
  turns[..index].last_where(it => it.tag is :hale | :roe)?.tag else :question
}

fn squeezed(text: Str) -> Text { text.words().list().map(word => "{word}").join("") }

test "each sentence is minuted as the words of the person whose turn it is" (turns: Turns) {
  lines = lines_of(transcript_from(turns))
  expect lines.count(line => line.sentence.is_note) == turns.count(turn => turn.has_note)
  for index, turn in turns {
    own = lines.filter(line => line.sentence.turn == index)
    expect squeezed(own.map(line => line.sentence.with_tag()).join(""))
      == squeezed(text_of(turn, index).trim_suffix("(Pause)"))
    speaker = speaker_of(turns, index)
    is_reply = index > 0
      and speaker.name == "Ms Okafor"
      and speaker_of(turns, index - 1).name != speaker.name
    expect own[0].minute?.text
      == "{speaker.name} {if is_reply { "replied" } else { "said" }} that {speaker.pronoun} had never seen {index}000 on 2 March 2027."
    for line in own {
      minute = line.minute else panic("it's waiting")
      if minute.style == :already_minuted { continue }
      frame = capitalised(minute.pieces.first_where(it => it.slot.is_insertion)?.text else "")
      expect [speaker.name, capitalised(speaker.pronoun)[..]].any(it => frame.starts_with("{it} "))
    }
  }
}

test "no 'you' offers its speaker or anyone twice, and only the witness's 'we' offers the Trust" (
  turns: Turns,
) {
  for line in lines_of(transcript_from(turns)) {
    speaker = line.speaker else continue
    for piece in line.minute?.pieces else [] {
      meanings = (piece.choice else continue).doubt.readings.map(reading => reading.meaning)
      expect Set.of(meanings).size == meanings.size and not meanings.has(:person(speaker.who))
      expect speaker.who == :witness or not meanings.has(:body)
      is_chair_listed = speaker.name == "the Chair" or meanings.has(:person(:other("THE CHAIR")))
      expect not (is_chair_listed and meanings.has(:listener))
    }
  }
}

const dashes = ["-- ", "--", "- ", "-", "– ", "—", "— ", "―", "− ", "- - "]

test "whatever follows a turn's opening dash, its minute opens with the speaker and keeps the dash" (
  turn: Spoken,
  dash: u8,
) {
  spoken = "{dashes[Int(dash) % dashes.size]}then I left {tossed(turn.picks)}"
  note = if turn.has_note { "(Pause) / " } else { "" }
  line = lines_of(heard("{turn.tag.text} / {note}{spoken}"))
      .first_where(it => it.speaker is not none)
    else panic("something was said")
  text = line.minute?.text else ""
  expect text.starts_with("{turn.tag.name} ") and text.ends_with(": “{line.sentence.spoken}”")
}

const names = [
  "Mr Hale",
  "the usher",
  "Dr. J. Rao",
  "Prof. Emer. van Dam",
  "Tom Lee Jr.",
  "counsel for the families",
  "So Yeon",
  "Witness I",
  "Will Said",
  "Mr Hale, KC",
  "Mr Hale (for Acme)",
]

test "a fair copy in which the witness speaks comes back as it went in" (
  turns: Turns,
  name: u8,
  gender: Gender,
  answer: Meaning,
  has_empty_lines: Bool,
) {
  var record = transcript_from(turns, has_figures: false)
  if lines_of(record).all(line => line.speaker?.who != :witness) { return }
  for tagged in ["COUNSEL", "MR HALE"] {
    record.set_details(tagged, Details { name: names[Int(name) % names.size], gender })
  }

  for index in 0..record.sentences.size {
    for word in 0..12 { record.answer(index, word, answer) }
  }

  minutes = paragraphs(record).join(if has_empty_lines { "\n\n" } else { "\n" })
  expect not looks_like_transcript(minutes)
  expect lines_of(unticked(minutes)).all(line => line.minute?.style == :already_minuted)
}

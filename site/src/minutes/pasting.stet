// Finds the paragraphs of a transcript's fair copy that's been pasted back in. They're known by the
// witness's minutes among them, since alone "Mr Hale asked whether…" is her testimony.
import unicode
import ../reading/blocks { blocks_of, is_bracketed, trimmed }
import ../reading/sentences { Passage, sentences_in, sentences_of, without_outer_marks }
import ../reading/tokens { tokens_of }
import ../reporting/hearing { Hearing }
import ../reporting/minuted { named_sign, whole_sentence }
import ../reporting/others_minutes { opens_with_frame }
import ./cast { Cast }
import ./record { Record, Sentence }

const unfinished = "[Not yet converted: "

pub fn is_minutes(sentence: Sentence, hearing: Hearing) -> Bool {
  if sentence.answers.any((_, answer) => answer == :minuted) { return true }
  sign = named_sign(sentence.spoken, hearing) else return false
  sign == :by_name or sentence.answers.get(whole_sentence) != :spoken
}

fn paragraph_at(sentences: [Sentence], start: Int) -> Text {
  later = sentences[start + 1..]
  size = later.find_where(it => it.starts_paragraph) else later.size
  sentences[start..=start + size].map(it => it.spoken).join(" ")
}

// If its first sentence wasn't converted, the rest of a paragraph may say only "He added that".
fn may_be_anothers(paragraph: Str) -> Bool {
  has_lost_opening =
    paragraph.starts_with(unfinished) and tokens_of(paragraph).any(token => token.shape == :word)
  has_lost_opening or is_bracketed(paragraph) or opens_with_frame(paragraph)
}

// Where each paragraph starts that may be a note, or minutes of someone whose turn it isn't.
pub fn others_paragraphs(record: Record, cast: Cast) -> Set<Int> {
  Record { sentences, hearing, .. } = record
  var starts = List<Int>()
  for index, sentence in sentences {
    if sentence.opens_line() and not sentence.is_note { starts.push(index) }
  }

  own = starts.filter(
    at => is_minutes(sentences[at], hearing) or sentences[at].spoken.starts_with(unfinished)
  )
  if own.is_empty() { return Set() }
  var others = Set.of(starts.filter(at => {
    named_sign(sentences[at].spoken, hearing) is none
      and may_be_anothers(paragraph_at(sentences, at))
  }))

  if others.is_empty() { return others }

  // The fair copy may have been pasted at the end of counsel's turn.
  for at in own {
    if sentences[at].turn is some(turn) and cast.speakers[turn] != :witness { others.add(at) }
  }

  others
}

// Enough bytes for all but the name in "1.2 (b)(ii) However, Ms Okafor replied that".
const room_for_frame = 48

// It ends with a whole word, so that "week" isn't read as "we".
fn opening_of(line: Str, size: Int) -> Str {
  if line.size <= size { line } else { line.first_bytes(size).cut_last(' ').0 }
}

// A line that opens in lower case was only wrapped.
fn opens_paragraph(line: Str, hearing: Hearing) -> Bool {
  first = line.char_list().first() else return false
  named_sign(line, hearing) is not none or (not unicode.is_lower(first) and opens_with_frame(line))
}

// The stops of "... Ms Okafor said that" are no sentence of their own.
fn minutes_in(block: Str) -> List<Passage> {
  var passages = sentences_in(block)
  while passages is [first, second, ..]
      and not second.starts_paragraph
      and tokens_of(first.text).all(token => token.shape == :mark) {
    passages[0].text = "{first.text} {second.text}"
    _ = passages.remove(1)
  }

  passages
}

// A fair copy may come with no empty lines, and its paragraphs needn't end with a full stop.
pub fn passages_of(testimony: Str, hearing: Hearing) -> List<Passage> {
  opening_size = hearing.speaker_name().size + room_for_frame
  is_fair_copy = testimony.lines()
    .any(line => named_sign(opening_of(trimmed(line), opening_size), hearing) == :by_name)
  if not is_fair_copy { return sentences_of(testimony) }
  blocks_of(without_outer_marks(testimony), line => opens_paragraph(line, hearing))
    .flat_map(block => minutes_in(block))
}

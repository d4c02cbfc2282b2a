// Edition 1 dates some day phrases that had been left as spoken, and asks about others that had
// been dated. The clerk's wording for those holds until the hearing date changes, as any other
// does.
import ../minutes/record { Sentence }
import ../reading/day_words { is_day_word }
import ../reporting/context { Context }
import ../reporting/corrections { Correction, proposal }
import ../reporting/draft { Answers }
import ../reporting/hearing { Hearing }
import ../reporting/pieces { Piece }
import ../reporting/report { report }
import ./decisions { retie, untie }

fn as_left(piece: Piece) -> Text {
  spoken = piece.spoken.trim()
  match spoken {
    "this" | "This" => "that"
    "Last" | "Next" => spoken.lower_ascii()
    else => spoken
  }
}

fn wording_for(piece: Piece, instead_of: Str, corrections: [Correction]) -> Text? {
  if instead_of == proposal(piece) { return none }
  corrections.first_where(it => it.slot == piece.slot and it.instead_of == instead_of)?.wording
}

// The clerk's wording in place of a date that's now only offered.
fn wording_for_guess(piece: Piece, corrections: [Correction]) -> Text? {
  if not piece.is_open() { return none }
  doubt = (try piece.choice).doubt

  // Any other day is in doubt for only some hearing dates, so its rewording has simply lapsed.
  if doubt.reading(:unchanged) is none { return none }
  doubt.readings.filter_map(reading => wording_for(piece, reading.text, corrections)).first()
}

// The clerk's wording for a whole phrase that was left as spoken, unless it still needs a date.
fn wording_for_left(phrase: [Piece], corrections: [Correction]) -> Text? {
  if phrase.all(piece => wording_for(piece, as_left(piece), corrections) is none) { return none }
  var words = List<Text>()
  for piece in phrase {
    wording = wording_for(piece, as_left(piece), corrections)
    if wording is none and is_day_word(as_left(piece).lower_ascii()) { return none }
    words.push(wording else as_left(piece))
  }

  words.filter(word => not word.is_empty()).join(" ")
}

fn carried_over(pieces: [Piece], answers: Answers, saved: [Correction]) -> List<Correction> {
  var corrections = saved.list()
  for start, first in pieces {
    if first.change?.reason != :day or first.text.is_empty() { continue }

    // A phrase that has an answer was asked about, so it was neither left nor guessed at.
    if answers.has(first.slot.at) { continue }

    // The later words of a phrase have no text of their own.
    later = pieces[start + 1..]
    size =
      later.find_where(it => it.change?.reason != :day or not it.text.is_empty()) else later.size
    phrase = pieces[start..=start + size]
    if wording_for_guess(first, saved) is some(wording) {
      retie(edit corrections, first, wording)
    } else if wording_for_left(phrase, saved) is some(wording) {
      for piece in phrase[1..] { untie(edit corrections, piece) }
      retie(edit corrections, first, wording)
    }
  }

  corrections
}

// The sentence's decisions have to be under today's numbers, so edition 2's upgrade calls this.
pub fn rewordings_in_edition_1(sentence: Sentence, hearing: Hearing) -> List<Correction> {
  Sentence { spoken, starts_paragraph, answers, corrections, .. } = sentence
  minute = report(spoken, Context { hearing, opens_line: starts_paragraph, answers })
  carried_over(minute.pieces, answers, corrections)
}

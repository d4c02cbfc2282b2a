// What the upgrades share. A rewording holds only while the page would write what it replaced. So
// where an edition writes a piece differently, its upgrade finds the clerk's wording for that
// piece, and ties it to what the page writes today.
import ../minutes/record { Record, Sentence, has_same_words }
import ../minutes/walk { Walk }
import ../reporting/context { Context }
import ../reporting/corrections { Correction, tied_to }
import ../reporting/minute { Minute }
import ../reporting/pieces { Piece }
import ../reporting/report { report_speech }
import ../reporting/speech { Speech }

// The page's own wording. It's reported even if the clerk has quoted it, since a quoted sentence's
// decisions hold again if it's reported instead.
pub fn unreworded(speech: Speech, context: Context) -> Minute {
  report_speech(speech, Context { ..context, corrections: [], stage: :reported })
}

pub fn untie(edit corrections: List<Correction>, piece: Piece) {
  corrections.retain(it => it.slot != piece.slot)
}

// Gives the piece this wording, in place of any that was saved for it.
pub fn retie(edit corrections: List<Correction>, piece: Piece, wording: Str) {
  untie(edit corrections, piece)
  corrections.push(tied_to(piece, wording))
}

// `upgraded` returns a sentence with its new decisions, or none to leave it. It's given each in the
// context that it was saved in, and may change its stage only to `reported`.
pub fn upgrade_each(edit record: Record, upgraded: fn(Sentence, Context) -> Sentence?) {
  claim has_same_words(old record, record) and record.hearing == old record.hearing
  claim record.edition == old record.edition

  var walk = Walk(record), changed = Map<Int, Sentence>()
  for index, sentence in record.sentences {
    walk.move_to(record, index)
    if upgraded(sentence, walk.context) is some(later) { changed[index] = later }
  }

  for index, sentence in changed {
    record.set_answers(index, sentence.answers)
    record.correct(index, sentence.corrections)
    if sentence.stage == :reported { record.set_quoted(index, false) }
  }
}

// Edition 5 writes some words differently. A rewording holds only while the page would write what
// it replaced, so an earlier one of such a word is tied to what the page writes now.
import ../reading/words { words_of }
import ../reporting/context { Context }
import ../reporting/corrections { Correction, proposal }
import ../reporting/draft { Answers }
import ../reporting/pieces { Piece }
import ../reporting/report { report }
import ./record { Sentence }

// A rewording of any other text had already lapsed, as one does when the hearing date changes.
fn was_written_as(piece: Piece, text: Str) -> Bool {
  match piece.change?.reason {
    some(:day) if piece.text == "earlier" => text.starts_with("before")
    some(:day) => piece.text == "on {text}" or piece.text == "in {text}"
    some(:person) => piece.choice is none and piece.text.starts_with("{text} (")
    else => false
  }
}

// Once a short form is read anew, any verb near it may be too. But the rewording of a verb lapses
// by itself when its own answer changes, or its subject's number.
fn may_be_read_anew(piece: Piece, text: Str, answers: Answers) -> Bool {
  is_agreement = text is "was" | "were" and piece.text is "was" | "were"
  piece.change?.reason is none | some(:tense | :spelling)
    and not (is_agreement or answers.has(piece.slot.at))
}

pub fn corrections_now(sentence: Sentence, saved: Context) -> List<Correction> {
  if sentence.corrections.is_empty() { return [] }

  // A quoted sentence's decisions hold again if it's reported instead.
  context = Context { ..saved, corrections: [], is_quoted: false, is_reported: true }
  pieces = report(sentence.spoken, context).pieces
  has_short_form = words_of(sentence.after_label()).any(word => word.text is "'s" | "'d")
  sentence.corrections.map(it => {
    piece = pieces.first_where(piece => piece.slot == it.slot) else return it
    holds = was_written_as(piece, it.instead_of)
      or (has_short_form and may_be_read_anew(piece, it.instead_of, sentence.answers))
    if holds { Correction { ..it, instead_of: proposal(piece) } } else { it }
  })
}

// Edition 5 writes some words differently. A rewording holds only while the page would write what
// it replaced, so an earlier one of such a word is tied to what the page writes now.
import ../reporting/context { Context }
import ../reporting/corrections { Correction, proposal }
import ../reporting/pieces { Piece }
import ../reporting/report { report }
import ./record { Sentence }

// A rewording of any other text had already lapsed, as one does when the hearing date changes.
fn was_written_as(piece: Piece, text: Str) -> Bool {
  match piece.change?.reason {
    some(:day) if piece.text == "earlier" => text.starts_with("before")
    some(:day) => piece.text == "on {text}" or piece.text == "in {text}"
    some(:person) => piece.choice is none and piece.text.starts_with("{text} (")
    else => false
  }
}

pub fn corrections_now(sentence: Sentence, saved: Context) -> List<Correction> {
  if sentence.corrections.is_empty() { return [] }

  // A quoted sentence's decisions hold again if it's reported instead.
  context = Context { ..saved, corrections: [], is_quoted: false, is_reported: true }
  pieces = report(sentence.spoken, context).pieces
  sentence.corrections.map(it => {
    piece = pieces.first_where(piece => piece.slot == it.slot) else return it
    if not was_written_as(piece, it.instead_of) { return it }
    Correction { ..it, instead_of: proposal(piece) }
  })
}

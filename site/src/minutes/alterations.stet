// Lists what a conversion did to a sentence, for a clerk who wants to check it.
import ../reporting/draft { Reason }
import ../reporting/pieces { Piece }

// `spoken` is empty for words that were added, and `written` for those that were left out.
pub data Alteration { spoken: Text, written: Text, reason: Reason, note: Text }

// Leaves out the frame and the capitals, which are plain to see, and doubts that are still open.
pub fn alterations_in(pieces: [Piece]) -> List<Alteration> {
  var alterations = List<Alteration>()
  var last_piece: Int? = none
  for index, piece in pieces {
    change = piece.change else continue
    is_plain = change.reason == :spelling or (change.reason == :frame and piece.slot.is_insertion)

    // The later words of a phrase such as "last Friday" have no text of their own.
    is_tail = piece.text.is_empty() and index > 0 and pieces[index - 1].change?.note == change.note
    if is_plain or piece.is_open() or (is_tail and last_piece != index - 1) { continue }
    if is_tail and edit alterations.last() is some(phrase) {
      phrase.spoken.add(piece.spoken)
    } else {
      spoken = piece.spoken.trim()
      alterations.push(Alteration {
        spoken,
        written: piece.text,
        reason: change.reason,
        note: change.note,
      })
    }

    last_piece = index
  }

  alterations
}

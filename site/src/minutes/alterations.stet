// Lists what a conversion did to a sentence, for a clerk who wants to check it.
import ../fillers/fates { filler_note, fillers_of }
import ../reading/words { Word }
import ../reporting/draft { Reason }
import ../reporting/minute { Minute }

// `spoken` is empty for words that were added, and `written` for those that were left out.
pub data Alteration { spoken: Text, written: Text, reason: Reason, note: Text }

// Each comes with its place in the sentence as spoken.
fn fillers_left_out(minute: Minute, words: [Word]) -> List<(Int, Alteration)> {
  if minute.style != :reported { return [] }
  fillers_of(words).filter_map(filler => {
    if minute.pieces.any(piece => piece.slot.at == filler.start) { return none }
    spoken = words[filler.start..filler.end].map(word => word.text).join(" ")
    some((filler.start, Alteration { spoken, written: "", reason: :frame, note: filler_note }))
  })
}

// Leaves out the frame and the capitals, which are plain to see, and doubts that are still open.
pub fn alterations_in(minute: Minute, words: [Word]) -> List<Alteration> {
  pieces = minute.pieces
  var alterations = List<Alteration>(), fillers = fillers_left_out(minute, words)
  var last_piece: Int? = none
  for index, piece in pieces {
    change = piece.change else continue
    is_plain = change.reason == :spelling or (change.reason == :frame and piece.slot.is_insertion)

    // The later words of a phrase such as "last Friday" have no text of their own.
    is_tail = piece.text.is_empty() and index > 0 and pieces[index - 1].change?.note == change.note
    if is_plain or piece.is_open() or (is_tail and last_piece != index - 1) { continue }
    if is_tail and edit alterations.last() is some(phrase) {
      phrase.spoken.add(piece.spoken)
    } else {
      while fillers is [(at, _), ..] and at < piece.slot.at {
        alterations.push(fillers.remove(0).1)
      }

      spoken = piece.spoken.trim()
      alterations.push(Alteration {
        spoken,
        written: piece.text,
        reason: change.reason,
        note: change.note,
      })
    }

    last_piece = index
  }

  alterations + fillers.map(((_, alteration)) => alteration)
}

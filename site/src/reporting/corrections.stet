// The rules are only rules of thumb, so the clerk can reword any piece of a minute, apart from the
// protected ones. A hedge that's a verb can only be given another of its forms.
import json { Json }
import unicode
import ./draft { Change }
import ./pieces { Piece, Slot, protected_pieces }
import ./spacing { are_apart, kept_apart }

// A correction holds only while the page would still write `instead_of`. So a date that was
// reworded by hand can't outlive a change to the hearing date.
pub data Correction { slot: Slot, instead_of: Text, wording: Text }
pub Correction is Json

// What the page would write, or for a day that's in doubt, the dates that it would offer.
pub fn proposal(piece: Piece) -> Text {
  if piece.is_open() and piece.change?.reason == :day and piece.choice is some(choice) {
    return choice.doubt.readings.map(reading => reading.text).join(" or ")
  }

  piece.text
}

// The correction that puts this wording in the piece's place.
pub fn tied_to(piece: Piece, wording: Str) -> Correction {
  Correction { slot: piece.slot, instead_of: proposal(piece), wording }
}

// A piece changes only by the clerk's wording for what the page writes there now. So one that was
// meant for another date, or another answer, has no effect.
pub spec fn is_reworded_as(piece: Piece, reworded: Piece, corrections: [Correction]) -> Bool {
  is_clerks = any it in corrections {
    it.slot == piece.slot and it.instead_of == proposal(piece) and it.wording == reworded.text
  }

  (reworded.slot, reworded.kind, reworded.spoken) == (piece.slot, piece.kind, piece.spoken)
    and (reworded.text == piece.text or (is_clerks and piece.may_become(reworded.text)))
}

fn corrected_piece(piece: Piece, corrections: [Correction]) -> Piece {
  correction = corrections.first_where(
    it => it.slot == piece.slot and it.instead_of == proposal(piece)
  ) else return piece
  text = correction.wording
  if not piece.may_become(text) { return piece }

  // A word in place of a comma needs the space that the comma didn't.
  is_word = text.char_list().first() is some(first) and unicode.is_word_char(first)
  Piece {
    ..piece,
    text,
    is_spaced: piece.is_spaced or (piece.kind == :mark and is_word),
    change: Change { text, reason: :clerk, note: "Your own wording" },
    choice: none,
  }
}

pub fn corrected(pieces: [Piece], corrections: [Correction]) -> List<Piece> {
  claim protected_pieces(result) == protected_pieces(pieces)
  claim are_apart(result) and result.size == pieces.size
  claim every index, piece in pieces { is_reworded_as(piece, result[index], corrections) }

  var reworded = List<Piece>()
  for index, piece in pieces {
    invariant protected_pieces(reworded) == protected_pieces(pieces[..index])
    invariant reworded.size == index
    invariant every done in 0..index { is_reworded_as(pieces[done], reworded[done], corrections) }

    reworded.push(corrected_piece(piece, corrections))
  }

  kept_apart(reworded)
}

// The corrections that give each piece the wording at its position.
pub fn corrections_for(pieces: [Piece], wordings: [Text]) -> List<Correction> {
  require pieces.size == wordings.size

  var corrections = List<Correction>()
  for index, piece in pieces {
    wording = unicode.trim(wordings[index])
    if wording != piece.text { corrections.push(tied_to(piece, wording)) }
  }

  corrections
}

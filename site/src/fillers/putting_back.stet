// The rules read across a pause, so that it upsets no tense or date. But its filler is put back in
// the minute unless it's known to be safe, since it may show that something was taken back.
import ../reading/words { Word }
import ../reporting/draft { Draft }
import ../reporting/frame { opening_of }
import ../reporting/pieces { Piece, Slot, carries_out, keeps_verbs, protected_pieces }
import ./fates { Pause }
import ./safe_forms { is_safe_at_comma, is_safe_in_phrase }

// One that follows an opening "Well," or "So," is as good as at the start.
pub fn is_safe(pause: Pause, heard: [Word]) -> Bool {
  first = opening_of(heard).first
  match pause.end - pause.start {
    _ if pause.end == first => true
    0 => is_safe_in_phrase(heard, pause.end)
    1 => is_safe_at_comma(heard, first, pause.end)
    else => false
  }
}

// The fillers and commas to put back, under the place of the word that was spoken before them.
pub type Staying = Map<Int, List<Word>>

pub fn staying_in(pauses: [Pause], heard: [Word]) -> Staying {
  Map.of(
    pauses.filter(pause => not is_safe(pause, heard)),
    pause => (heard[pause.end - 1].at, pause.unread),
  )
}

fn as_spoken(word: Word) -> Piece {
  claim not result.kind.is_protected

  Piece {
    slot: Slot { at: word.at, is_insertion: false },
    spoken: word.spoken,
    text: word.text,
    kind: if word.kind == :mark { :mark } else { :plain },
    is_spaced: word.is_spaced,
  }
}

pub fn with_fillers(pieces: [Piece], staying: Staying) -> List<Piece> {
  claim protected_pieces(result) == protected_pieces(pieces)
  claim every piece in pieces {
    any other in result { identical(other, piece) }
  }

  var written = List<Piece>()
  for index, piece in pieces {
    invariant protected_pieces(written) == protected_pieces(pieces[..index])
    invariant every done in 0..index {
      any other in written { identical(other, pieces[done]) }
    }

    written.push(piece)
    if not piece.slot.is_insertion and staying.get(piece.slot.at) is some(words) {
      written.append(words.map(as_spoken))
    }
  }

  written
}

// The pieces and their fillers are still what the draft proposed.
pub proof fn fillers_undo_nothing(written: [Piece], pieces: [Piece], words: [Word], draft: Draft) {
  require every piece in pieces {
    any other in written { identical(other, piece) }
  }

  require keeps_verbs(pieces, words),
    every at, word in words { carries_out(pieces, draft, word, at) }
  claim keeps_verbs(written, words)
  claim every at, word in words { carries_out(written, draft, word, at) }
}

// Takes fillers out of the words that the rules read, and restores some in the minute. Whatever
// fates.stet decides, the claims here hold.
import ../reading/words { Word }
import ../reporting/draft { Draft }
import ../reporting/filler_promises { is_evidence, keeps_evidence }
import ../reporting/pieces { Piece, Slot, carries_out, keeps_verbs, protected_pieces }

fn may_go(word: Word) -> Bool {
  claim result == not is_evidence(word)

  word.kind is :plain | :mark
    and word.text.lower_ascii() is "," | "um" | "er" | "erm" | "uh" | "you" | "know" | "i" | "mean"
}

// Whatever is proposed, no other word goes. Each keeps its `at`, and so the clerk's decisions.
pub fn without(words: [Word], left_out: Set<Int>) -> List<Word> {
  claim keeps_evidence(result, words)

  var kept = List<Word>(), is_spaced: Bool? = none
  for at, word in words {
    invariant keeps_evidence(kept, words[..at])

    if left_out.has(at) and may_go(word) {
      is_spaced = is_spaced else (word.is_spaced or word.kind == :mark)
      continue
    }

    has_space = if word.kind == :mark { none } else { is_spaced }
    kept.push(Word { ..word, order: kept.size, is_spaced: has_space else word.is_spaced })
    is_spaced = none
  }

  kept
}

// The fillers and commas to restore, under the place of the word that was spoken before them.
pub type Restored = Map<Int, List<Word>>

fn as_spoken(word: Word) -> Piece {
  claim not result.kind.is_protected

  Piece {
    slot: Slot { at: word.at, is_insertion: false },
    spoken: word.spoken,
    text: word.text,
    kind: if word.kind == :mark { :mark } else { :plain },
    is_spaced: word.is_spaced,
  }
}

pub fn with_fillers(pieces: [Piece], restored: Restored) -> List<Piece> {
  claim protected_pieces(result) == protected_pieces(pieces)
  claim every piece in pieces {
    any other in result { identical(other, piece) }
  }

  var written = List<Piece>()
  for index, piece in pieces {
    invariant protected_pieces(written) == protected_pieces(pieces[..index])
    invariant every done in 0..index {
      any other in written { identical(other, pieces[done]) }
    }

    written.push(piece)
    if not piece.slot.is_insertion and restored.get(piece.slot.at) is some(words) {
      written.append(words.map(as_spoken))
    }
  }

  written
}

// The pieces and their fillers are still what the draft proposed.
pub proof fn fillers_undo_nothing(written: [Piece], pieces: [Piece], words: [Word], draft: Draft) {
  require every piece in pieces {
    any other in written { identical(other, piece) }
  }

  require keeps_verbs(pieces, words),
    every at, word in words { carries_out(pieces, draft, word, at) }
  claim keeps_verbs(written, words)
  claim every at, word in words { carries_out(written, draft, word, at) }
}

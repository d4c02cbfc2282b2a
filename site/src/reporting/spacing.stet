// Keeps words apart when the marks between them are reworded or left out. Without its bracket,
// "4 (50)" would otherwise be written as "450)".
import unicode
import ./pieces { Piece, protected_pieces, written }
import ./whole_words { joining_keeps, runs_on, stands_in_itself, times_in }

const letters_and_digits = ascii_set_where(c => c is 'a'..='z' | 'A'..='Z' | '0'..='9')

fn is_word_edge(byte: u8?, char: Char?) -> Bool {
  (byte is some(ascii) and letters_and_digits.has(ascii))
    or (char is some(other) and unicode.is_word_char(other))
}

fn would_run_on(before: Str, after: Str) -> Bool {
  claim if runs_on(before, after) { result }

  is_word_edge(after.bytes.first(), after.char_list().first())
    and is_word_edge(before.bytes.last(), before.char_list().last())
}

// No piece makes one word with what's written before it.
pub spec fn are_apart(pieces: [Piece]) -> Bool {
  last = pieces.last() else return true
  earlier = pieces[..pieces.size - 1]
  are_apart(earlier) and (last.is_spaced or not runs_on(written(earlier), last.text))
}

pub fn kept_apart(pieces: [Piece]) -> List<Piece> {
  claim are_apart(result)
  claim result.size == pieces.size
  claim every index, piece in result {
    identical(piece, Piece { ..pieces[index], is_spaced: piece.is_spaced })
  }

  claim protected_pieces(result) == protected_pieces(pieces)

  var spaced = List<Piece>(), last_written = ""
  for index, piece in pieces {
    invariant spaced.size == index and are_apart(spaced)
    invariant written(spaced).last() == last_written.bytes.last()
    invariant protected_pieces(spaced) == protected_pieces(pieces[..index])

    follows_gap = index > 0 and pieces[index - 1].text.is_empty() and piece.kind != :mark
    is_spaced = piece.is_spaced or follows_gap or would_run_on(last_written, piece.text)
    spaced.push(Piece { ..piece, is_spaced })
    if not piece.text.is_empty() { last_written = piece.text }
  }

  spaced
}

// Whatever stands whole in the pieces stands whole in their text, as many times over.
pub proof fn writing_keeps(pieces: [Piece], part: [u8]) {
  require are_apart(pieces)
  claim times_in(written(pieces), part) >= pieces.sum(piece => times_in(piece.text, part))

  if pieces.last() is some(last) {
    earlier = pieces[..pieces.size - 1]
    writing_keeps(earlier, part)
    if last.is_spaced and last.text.size > 0 and written(earlier).size > 0 {
      joining_keeps(written(earlier), " ", part)
      joining_keeps(written(earlier) + " ", last.text, part)
    } else {
      joining_keeps(written(earlier), last.text, part)
    }
  }
}

proof fn protected_pieces_stand(pieces: [Piece], word: Text) {
  require word.size > 0
  claim pieces.sum(piece => times_in(piece.text, word)) >= protected_pieces(pieces).count_of(word)

  stands_in_itself(word)
  if pieces.size > 0 { protected_pieces_stand(pieces[..pieces.size - 1], word) }
}

pub proof fn protected_pieces_are_written(pieces: [Piece], word: Text) {
  require are_apart(pieces), word.size > 0
  claim times_in(written(pieces), word) >= protected_pieces(pieces).count_of(word)

  writing_keeps(pieces, word)
  protected_pieces_stand(pieces, word)
}

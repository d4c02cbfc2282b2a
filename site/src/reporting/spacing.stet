// Keeps words apart when the marks between them are reworded or left out. Without its bracket,
// "4 (50)" would otherwise be written as "450)".
import unicode
import ./pieces { Piece }

const letters_and_digits = ascii_set_where(c => c is 'a'..='z' | 'A'..='Z' | '0'..='9')

fn is_word_edge(byte: u8?, char: Char?) -> Bool {
  (byte is some(ascii) and letters_and_digits.has(ascii))
    or (char is some(other) and unicode.is_word_char(other))
}

fn would_run_on(before: Str, after: Str) -> Bool {
  is_word_edge(after.bytes.first(), after.char_list().first())
    and is_word_edge(before.bytes.last(), before.char_list().last())
}

pub fn kept_apart(pieces: [Piece]) -> List<Piece> {
  var spaced = List<Piece>(), last_written = ""
  for index, piece in pieces {
    follows_gap = index > 0 and pieces[index - 1].text.is_empty() and piece.kind != :mark
    is_spaced = piece.is_spaced or follows_gap or would_run_on(last_written, piece.text)
    spaced.push(Piece { ..piece, is_spaced })
    if not piece.text.is_empty() { last_written = piece.text }
  }

  spaced
}

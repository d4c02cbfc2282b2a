// Cuts text at the lines that start something new, such as a turn or a note, so that no sentence
// and no stray quotation mark can reach across them.
import unicode
import ./quotations { is_blank, is_surely_marked }
import ./tokens { measure, text_of }

// Whether nothing is outside round brackets, as something is in "(a) the pump (old)".
pub fn is_bracketed(line: Str) -> Bool {
  var depth = 0
  for char in line.chars {
    match char {
      '(' => depth += 1
      ')' if depth > 0 => depth -= 1
      else => if depth == 0 and char != ' ' { return false }
    }
  }

  depth == 0 and line.starts_with("(")
}

pub fn trimmed(text: Str) -> Str { unicode.trim_where(text, char => is_blank([char], 0)) }

// Where each block would begin if there were no quotations, and then where the text ends.
fn cuts_in(text: Str, opens_block: fn(Str) -> Bool) -> List<Int> {
  var cuts = List<Int>(), at = 0, follows_note = false
  for line in text.split('\n') {
    is_note = is_bracketed(trimmed(line))
    if at > 0 and (is_note or follows_note or opens_block(trimmed(line))) { cuts.push(at) }
    follows_note = is_note
    at += line.char_count() + 1
  }

  cuts + [at - 1]
}

// A block starts at each line that `opens_block`, and a line in round brackets is one by itself.
// But no line starts one inside a quotation that's surely closed.
pub fn blocks_of(text: Str, opens_block: fn(Str) -> Bool) -> List<Text> {
  (chars, cuts) = (text.char_list(), cuts_in(text, opens_block))
  var blocks = List<Text>(), start = 0, at = 0
  for cut in cuts {
    while at < cut {
      at = if is_blank(chars, at) { at + 1 } else { token_end(chars, at, cut) }
    }

    if at > cut { continue }
    block = text_of(chars[start..cut])
    if not trimmed(block).is_empty() { blocks.push(trimmed(block)) }
    start = cut
  }

  blocks
}

fn token_end(chars: [Char], start: Int, cut: Int) -> Int {
  (end, shape) = measure(chars, start)
  is_closed = shape == :quotation(:clear) and is_surely_marked(chars, start, end)
  if end <= cut or is_closed { end } else { measure(chars[..cut], start).0 }
}

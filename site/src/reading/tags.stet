// Finds the tag that opens a turn of a transcript, such as "Q." or "MR HALE:".
import unicode
import ./blocks { trimmed }
import ./contractions { is_apostrophe }

const max_words = 4

// A transcript writes "MR McDONALD", and may call someone "WITNESS 12".
fn is_in_capitals(word: Str) -> Bool {
  chars = word.trim_prefix("Mc").trim_prefix("Mac").char_list()
  chars.first() is some(first) and unicode.is_word_char(first) and chars.all(char => {
    is_joining = char is '-' | '.' or is_apostrophe(char)
    is_joining or (unicode.is_word_char(char) and not unicode.is_lower(char))
  })
}

fn has_letter_tag(line: Str) -> Bool {
  match line.first_chars(4).char_list() {
    ['Q' | 'A', '.', initial, '.'] => not unicode.is_letter(initial)
    ['Q' | 'A', '.', ..] => true
    else => false
  }
}

fn name_tag_size(line: Str) -> Int? {
  (name, some(rest)) = line.cut(':') else return none
  words = unicode.words(name)
  is_time = name.bytes.last() is some('0'..='9') and rest.bytes.first() is some('0'..='9')
  is_name = words.size <= max_words
    and words.all(is_in_capitals)
    and unicode.is_upper(try name.char_list().first())
  if is_name and not is_time { name.size + 1 } else { none }
}

// Returns the tag that opens the text, and then what's said. The "A." of "A.M." isn't one, but that
// of "A. YES: IT WAS" is.
pub fn cut_tag(text: Str) -> (Str, Str)? {
  line = text.cut('\n').0
  size = if has_letter_tag(line) { 2 } else { try name_tag_size(line) }
  (text[..size], trimmed(text[size..]))
}

// What a tag calls its speaker, which is the same for "MR. O’NEIL:" and "MR O'NEIL :".
pub fn name_in(tag: Str) -> Text {
  plain = unicode.upper(tag).replace(".", " ").replace(":", " ").replace("’", "'")
  unicode.words(plain).map(word => "{word}").join(" ")
}

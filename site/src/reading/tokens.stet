// Cuts text into words, punctuation marks and quotations. A whole quotation is one token, so no
// later step can reach the words inside it.
import unicode
import ./contractions { is_apostrophe, term_of }
import ./day_words { is_day_word }
import ./quotations { Closing, is_blank, is_letter_or_digit, quotation_at }
import ./years { starts_year }

pub type Shape = word | mark | quotation(Closing)

// `gap` is the white space that comes before the token.
pub data Token { gap: Text, text: Text, shape: Shape }

pub fn is_digit(chars: [Char], at: Int) -> Bool { chars.get(at) is some(char) and char.is_digit() }

// Whether the mark at `at` is inside a word, as in "didn't", "1,200", "9:15" and "a.m".
fn joins(chars: [Char], at: Int) -> Bool {
  if not is_letter_or_digit(chars, at + 1) { return false }
  is_inside_number = is_digit(chars, at - 1) and is_digit(chars, at + 1)
  match chars[at] {
    '-' | '@' | '&' => true
    ',' | ':' | '/' => is_inside_number
    '.' => is_inside_number or unicode.is_lower(chars[at + 1]) or chars.get(at + 2) == '.'
    else => is_apostrophe(chars[at])
  }
}

// A number keeps its sign and its point, as in "£40", "-3" and ".5", and a year its apostrophe.
fn starts_word(chars: [Char], at: Int) -> Bool {
  is_sign = chars[at] is '£' | '$' | '€' | '-' | '−' and is_digit(chars, at + 1)
  follows_text = is_letter_or_digit(chars, at - 1)
    or chars.get(at - 1) is some('.' | ')' | ']' | '%' | '"' | '”' | '\'' | '’')
  is_point = chars[at] == '.' and is_digit(chars, at + 1) and not follows_text
  is_sign or is_point or is_letter_or_digit(chars, at) or starts_year(chars, at)
}

// A hyphen after one of these was typed for a dash, as in "I don't-I didn't".
fn takes_no_hyphen(word: [Char]) -> Bool {
  term = term_of(text_of(word))
  is_day_word(term) or term.ends_with("n't")
}

fn word_end(chars: [Char], start: Int) -> Int {
  var end = start + 1
  while end < chars.size and (is_letter_or_digit(chars, end) or joins(chars, end)) {
    if chars[end] == '-' and takes_no_hyphen(chars[start..end]) { break }
    end += 1
  }

  if chars.get(end) == '%' { end + 1 } else { end }
}

// Where the token that begins at `start` ends, and what it is.
pub fn measure(chars: [Char], start: Int) -> (Int, Shape) {
  if quotation_at(chars, start) is some(found) { return (found.end, :quotation(found.closing)) }
  if starts_word(chars, start) { (word_end(chars, start), :word) } else { (start + 1, :mark) }
}

pub fn text_of(chars: [Char]) -> Text {
  var text = ""
  for char in chars { text.push_char(char) }
  text
}

pub fn tokens_of(text: Str) -> List<Token> {
  chars = text.char_list()
  var tokens = List<Token>(), done = 0
  loop {
    var start = done
    while start < chars.size and is_blank(chars, start) { start += 1 }
    if start == chars.size { return tokens }
    (end, shape) = measure(chars, start)
    tokens.push(Token { gap: text_of(chars[done..start]), text: text_of(chars[start..end]), shape })
    done = end
  }
}

pub fn has_quotation(text: Str, closing: Closing) -> Bool {
  tokens_of(text).any(token => token.shape == :quotation(closing))
}

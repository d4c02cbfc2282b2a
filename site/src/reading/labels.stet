// Finds a paragraph's label, such as "1.2" or "(a)". It's no part of what the witness said, so it's
// cut off before any rule reads the sentence.
import unicode
import ./kinds { word_set }
import ./tokens { Token, tokens_of }

fn is_count(text: Str) -> Bool {
  1 <= text.size <= 3 and text.bytes.all(byte => byte.is_digit())
}

// As in "1.2" and "10.2.13".
fn is_outline(text: Str) -> Bool {
  text.has('.') and not text.starts_with("0") and text.split('.').list().all(is_count)
}

// As in "b" and "iv".
fn is_lettered(text: Str) -> Bool {
  text.bytes is ['a'..='z'] or (text.size <= 6 and text.bytes.all(byte => byte is 'i' | 'v' | 'x'))
}

fn text_at(tokens: [Token], at: Int) -> Str {
  if tokens.get(at) is some(token) { token.text } else { "" }
}

fn is_bracketed(tokens: [Token], at: Int) -> Bool {
  item = text_at(tokens, at + 1)
  (text_at(tokens, at), text_at(tokens, at + 2)) == ("(", ")")
    and (is_count(item) or is_outline(item) or is_lettered(item.lower_ascii()))
}

// The "12." or "1.2." of a statement and the "A:" of a transcript are labels whatever follows them.
fn is_sure_label(tokens: [Token]) -> Bool {
  first = text_at(tokens, 0)
  if tokens.size <= 2 { return false }
  if is_outline(first) {
    return tokens[1].text == "." and not tokens[2].gap.is_empty()
  }

  (is_count(first) or first == "A") and tokens[1].text is "." | ":" | ")"
}

// How many of the first tokens have the shape of a label.
pub fn shape_size(tokens: [Token]) -> Int {
  first = text_at(tokens, 0)
  is_marked = text_at(tokens, 1) is "." | ")" and (is_outline(first) or is_lettered(first))
  var size = 0
  if is_marked or is_sure_label(tokens) {
    size = 2
  } else if is_outline(first) or (is_count(first) and is_bracketed(tokens, 1)) {
    size = 1
  }

  while is_bracketed(tokens, size) {
    size += if text_at(tokens, size + 3) == "." { 4 } else { 3 }
  }

  size
}

// The capital may be inside a quotation.
fn has_capital(tokens: [Token], at: Int) -> Bool {
  text_at(tokens, at).char_list().first_where(char => unicode.is_word_char(char)) is some(first)
    and unicode.is_upper(first)
}

// How many of the first tokens are a label. In mid-line, a bare "1.2" is an amount.
fn label_size(tokens: [Token], opens_line: Bool) -> Int {
  size = shape_size(tokens)
  if size > 0 and has_capital(tokens, size) and (opens_line or size > 1) { return size }
  if is_sure_label(tokens) { 2 } else { 0 }
}

// A line that ends with one of these was wrapped, as in "I came at | 4.15. I left".
const before_figures = word_set("""
  at by about around from to of in on until till before after since than is was are were be been a
  an the paragraph para section clause page version ward room witness exhibit
  """)

// Whether a label opens a line at `at`, even if the line before has no full stop.
pub fn starts_labelled_line(tokens: [Token], at: Int) -> Bool {
  if not tokens[at].gap.has('\n') { return false }
  end = at + shape_size(tokens[at..])
  is_wrapped = tokens[at].text != "(" and before_figures.has(text_at(tokens, at - 1).lower_ascii())
  end > at and has_capital(tokens, end) and not tokens[end].gap.has('\n') and not is_wrapped
}

// As many tokens as a label could need. Every sentence is looked at on every change, and most have
// no mark near enough to their start.
pub fn opening_tokens(sentence: Str) -> List<Token> {
  has_mark = sentence.first_bytes(8).bytes.any(byte => byte is '.' | ':' | '(' | ')')
  if has_mark { tokens_of(sentence.first_bytes(32)) } else { [] }
}

// Returns the label with the space after it, and then the rest of the sentence.
pub fn cut_label(sentence: Str, opens_line: Bool) -> (Str, Str) {
  claim result.0 + result.1 == sentence
  claim result.0.is_empty() or result.0.bytes.last() is some(' ' | '.' | ':' | ')')

  tokens = opening_tokens(sentence)
  size = label_size(tokens, opens_line)
  if size == 0 { return ("", sentence) }
  end = tokens[..size].sum(token => token.gap.size + token.text.size) + tokens[size].gap.size
  if sentence[end - 1] is not ' ' | '.' | ':' | ')' { return ("", sentence) }
  (sentence[..end], sentence[end..])
}

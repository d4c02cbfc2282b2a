// Divides pasted testimony into sentences.
import unicode
import ./contractions { term_of }
import ./kinds { word_set }
import ./labels { shape_size, starts_labelled_line }
import ./quotations { is_blank, quotation_at }
import ./tokens { Token, text_of, tokens_of }
import ./years { is_short_year }

pub data Passage { text: Text, starts_paragraph: Bool }

// A full stop after one of these never ends a sentence.
pub const titles = [
  "mr", "mrs", "ms", "mx", "dr", "prof", "cllr", "sgt", "insp", "supt", "capt", "rev", "hon", "st",
  "det", "lt", "col", "maj", "cpl", "pte", "fr", "revd", "e.g", "i.e", "v", "vs", "cf",
]

// Nor does one after these, if a number comes next.
const before_numbers = [
  "no", "nos", "p", "pp", "para", "s", "vol", "fig", "approx", "jan", "feb", "mar", "apr", "jun",
  "jul", "aug", "sep", "sept", "oct", "nov", "dec",
]

pub fn is_stop(text: Str) -> Bool { text is "." | "?" | "!" | "…" }

pub fn starts_with_capital(text: Str) -> Bool {
  text.char_list().first() is some(first) and unicode.is_upper(first)
}

// Whether a quotation brings its own full stop, as "Stop." does.
pub fn ends_with_stop(quotation: Str) -> Bool {
  last = quotation.char_list().last_where(char => char is not '"' | '\'' | '”' | '’' | '»' | ' ')
  last is some('.' | '?' | '!' | '…')
}

fn is_abbreviation(word: Str, next: Str) -> Bool {
  is_initial = word.size == 1 and word != "I" and starts_with_capital(word)
  lower = word.lower_ascii()
  is_number = next[0].is_digit() or (lower != "no" and is_short_year(next))
  is_initial or titles.has(lower) or (before_numbers.has(lower) and is_number)
}

const never_surnames = word_set("""
  i we you he she it they there my our your his her their the this that these those and but so then
  did was were is are has have had if when why what who where how nobody nothing yesterday today
  """)

// The "B" of "Ward B. I left" is no initial, though that of "B. I. Rao" is.
fn is_final_letter(tokens: [Token], stop: Int) -> Bool {
  stop > 1
    and tokens[stop - 1].text.size == 1
    and not tokens[stop - 1].gap.has('\n')
    and starts_with_capital(tokens[stop - 1].text)
    and never_surnames.has(term_of(tokens[stop + 1].text).cut('\'').0)
    and tokens.get(stop + 2)?.text != "."
}

fn ends_sentence(tokens: [Token], at: Int) -> Bool {
  token = tokens[at]
  next = tokens.get(at + 1) else return true
  if next.gap.count("\n") > 1 { return true }
  if next.shape == :mark and (next.gap.is_empty() or next.text != "(") { return false }

  // A quotation mark is read by what it touches, so the two stay together.
  if next.shape != :word and next.gap.is_empty() and not next.text.starts_with("[") { return false }
  if unicode.is_lower(next.text.char_list()[0]) { return false }
  before = if at > 0 { tokens[at - 1].text } else { "" }
  match token.shape {
    :word => false
    :quotation(_) => ends_with_stop(token.text)
    :mark if token.text == "." and before == "I" => tokens.get(at - 2)?.text != "."
    :mark if token.text == "." =>
      is_final_letter(tokens, at) or not is_abbreviation(before, next.text)
    :mark => is_stop(token.text) or (token.text == ")" and is_stop(before))
  }
}

// Quotation marks round the whole of the testimony are the witness's own, and nest nothing.
pub fn without_outer_marks(testimony: Str) -> Text {
  chars = testimony.char_list()
  var start = 0, end = chars.size
  while start < end and is_blank(chars, start) { start += 1 }
  while start < end and is_blank(chars, end - 1) { end -= 1 }
  is_quoted = start < end
    and chars[start] != '['
    and quotation_at(chars, start) is some(found)
    and found.end == end
    and found.closing != :missing
  if is_quoted { text_of(chars[start + 1..end - 1]) } else { testimony }
}

pub fn sentences_of(testimony: Str) -> List<Passage> {
  sentences_in(without_outer_marks(testimony))
}

// A line break in the middle of a sentence is only a wrapped line, and one between sentences, or
// before a label, starts a paragraph. The "12." of an answer that follows its tag is no label.
pub fn sentences_in(speech: Str, follows_tag: Bool = false) -> List<Passage> {
  tokens = tokens_of(speech)
  var passages = List<Passage>(), text = "", starts_paragraph = true, label_end = 0
  for at, token in tokens {
    if text.is_empty() {
      starts_paragraph = at == 0 or token.gap.has('\n')
      if starts_paragraph and not (follows_tag and at == 0) {
        label_end = at + shape_size(tokens[at..])
      }
    } else if not token.gap.is_empty() {
      text.add(" ")
    }

    text.add(token.text)
    is_last = if at < label_end {
      ends_sentence(tokens, at) and (at + 1 == tokens.size or tokens[at + 1].gap.has('\n'))
    } else {
      ends_sentence(tokens, at) or starts_labelled_line(tokens, at + 1)
    }

    if is_last {
      passages.push(Passage { text: replace(edit text, ""), starts_paragraph })
    }
  }

  passages
}

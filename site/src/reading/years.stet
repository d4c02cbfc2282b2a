// Tells the apostrophe of a year such as '98 from a mark that opens a quotation with a figure.
import ./kinds { word_set }
import ./quotations {
  closes, is_blank, is_letter_or_digit, is_paragraph_break, may_belong_to_word, opens,
}
import ./tokens { is_digit, text_of }

const before_years = word_set("""
  in since until till from to of by before after around about during between and or the early late
  mid spring summer autumn winter christmas easter january february march april may june july august
  september october november december
  """)

const never_nouns = word_set("was is when that and or to but so because i we he she they it the")
const before_speech = word_set("said says say told wrote written read shouted asked replied")

// With no limit, each year in a long testimony would have all the rest of it searched.
const max_later_years = 6

fn is_year_mark(char: Char) -> Bool { char is '\'' | '‘' | '’' }

fn word_from(chars: [Char], at: Int) -> Text {
  var start = at
  while start < chars.size and is_blank(chars, start) { start += 1 }
  var end = start
  while is_letter_or_digit(chars, end) { end += 1 }
  text_of(chars[start..end]).lower_ascii()
}

// Where the word before `at` begins, past any of the marks in `passed`.
fn word_before(chars: [Char], at: Int, passed: [Char]) -> Int {
  var start = at
  while start > 0 and (is_blank(chars, start - 1) or passed.has(chars[start - 1])) { start -= 1 }
  while is_letter_or_digit(chars, start - 1) { start -= 1 }
  start
}

// A mark and two figures, as in '98 and '98-99, but not '200, '10:30 or '20 of us.
pub fn has_year_shape(chars: [Char], at: Int) -> Bool {
  is_year_mark(chars[at])
    and is_digit(chars, at + 1)
    and is_digit(chars, at + 2)
    and not (is_letter_or_digit(chars, at - 1) or is_letter_or_digit(chars, at + 3))
    and chars.get(at + 3) != '%'
    and not (chars.get(at + 3) is some('.' | ',' | ':') and is_digit(chars, at + 4))
    and (word_from(chars, at + 3) != "of" or has_lead(chars, at))
}

pub fn is_short_year(word: Str) -> Bool {
  not word.is_empty() and has_year_shape(word.char_list(), 0)
}

fn has_lead(chars: [Char], at: Int) -> Bool {
  before_years.has(word_from(chars, word_before(chars, at, ['-'])))
}

fn follows_saying(chars: [Char], at: Int) -> Bool {
  var start = word_before(chars, at, [',', ':'])
  if word_from(chars, start) is "me" | "us" | "him" | "her" | "them" {
    start = word_before(chars, start, [])
  }

  before_speech.has(word_from(chars, start))
}

fn leads_to_noun(chars: [Char], at: Int) -> Bool {
  next = word_from(chars, at)
  not (next.is_empty() or never_nouns.has(next))
}

// A count would have its noun next.
fn stands_as_year(chars: [Char], at: Int) -> Bool {
  has_lead(chars, at) or not leads_to_noun(chars, at + 3)
}

// Whether the words on each side show that it's a year, whatever marks come later.
pub fn is_plainly_year(chars: [Char], at: Int) -> Bool {
  has_year_shape(chars, at) and stands_as_year(chars, at) and not follows_saying(chars, at)
}

// The first mark in the paragraph that could close a quotation which opened at `start`. Past
// another quotation, a mark is too little to go on against the words round a year.
fn closing_mark(chars: [Char], start: Int) -> Int? {
  var later_years = 0, depth = 0
  for at in start + 3..chars.size {
    if is_paragraph_break(chars, at) or later_years > max_later_years { break }
    if not is_year_mark(chars[at]) { continue }
    if has_year_shape(chars, at) and has_lead(chars, at) {
      later_years += 1
    } else if opens(chars, at) {
      if stands_as_year(chars, start) { break }
      depth += 1
    } else if closes(chars, at) {
      if depth == 0 { return at }
      depth -= 1
    }
  }

  none
}

pub fn starts_year(chars: [Char], at: Int) -> Bool {
  if not has_year_shape(chars, at) { return false }
  may_be_year = stands_as_year(chars, at) or not follows_saying(chars, at)
  end = closing_mark(chars, at) else return may_be_year
  if end == at + 3 { return false }
  is_in_sentence = every stop in at..end {
    chars[stop] is not '.' | '?' | '!' or not is_blank(chars, stop + 1)
  }

  if not may_belong_to_word(chars, end) { return has_lead(chars, at) and not is_in_sentence }
  if not is_in_sentence { return may_be_year }

  // An owner's apostrophe would have its noun next.
  has_lead(chars, at) or (is_plainly_year(chars, at) and leads_to_noun(chars, end + 1))
}

// Finds where a nested quotation begins and ends. Where the marks leave room for doubt, the longer
// reading wins, since leaving a word alone is safer than rewriting someone else's.
import unicode
import ./years { is_plainly_year, starts_year }

// A clerk's note in square brackets, such as [inaudible], is treated as a quotation too.
type Family = double | single | angled | bracket

// These follow an apostrophe that stands for missing letters, as in 'til.
const clipped_words = ["em", "til", "till", "cause", "cos", "bout", "n", "tis", "twas"]

fn family_of(mark: Char) -> Family? {
  match mark {
    '"' | '“' | '”' | '„' => :double
    '\'' | '‘' | '’' | '`' => :single
    '«' | '»' | '‹' | '›' => :angled
    '[' | ']' => :bracket
    else => none
  }
}

pub fn is_letter_or_digit(chars: [Char], at: Int) -> Bool {
  chars.get(at) is some(char) and unicode.is_word_char(char)
}

pub fn is_blank(chars: [Char], at: Int) -> Bool {
  char = chars.get(at) else return true
  char.is_space() or char is '\u{a0}' | '\u{2000}'..='\u{200b}' | '\u{202f}' | '\u{feff}'
}

fn is_clipped_word(chars: [Char], start: Int) -> Bool {
  var word = "", at = start
  while is_letter_or_digit(chars, at) {
    word.push_char(chars[at])
    at += 1
  }

  is_decade = word.size == 3 and word[0].is_digit() and word.ends_with("0s")
  is_decade or clipped_words.has(word)
}

// Whether the marks at `at` end a clause. An ellipsis may as well begin one.
fn ends_clause(chars: [Char], at: Int) -> Bool {
  chars.get(at) is some('.' | ',' | ';' | ':' | '?' | '!' | ')') and chars.get(at + 1) != '.'
}

pub fn opens(chars: [Char], at: Int) -> Bool {
  follows_gap = is_blank(chars, at - 1) or chars[at - 1] is '(' | '[' | ':'
  leads_on = follows_gap
    and not is_blank(chars, at + 1)
    and not ends_clause(chars, at + 1)
    and chars[at + 1] != chars[at]
  follows_word = is_letter_or_digit(chars, at - 1)
  is_placed = leads_on or (not follows_word and is_letter_or_digit(chars, at + 1))
  match chars[at] {
    '“' | '„' | '«' | '‹' | '[' => true
    '`' => not follows_word
    '"' => is_placed
    '\'' | '‘' => is_placed and not is_clipped_word(chars, at + 1)
    else => false
  }
}

// A mark that's oddly placed, or faces the wrong way, still opens a quotation if another closes it.
fn may_open(chars: [Char], at: Int) -> Bool {
  follows_word = is_letter_or_digit(chars, at - 1)
  match chars[at] {
    '"' | '”' => not follows_word or not (chars[at - 1].is_digit() or is_blank(chars, at + 1))
    '\'' | '‘' | '’' => not follows_word
    else => false
  }
}

pub fn closes(chars: [Char], at: Int) -> Bool {
  match chars[at] {
    '”' | '»' | '›' | ']' | '"' => true
    '\'' | '’' | '`' => not is_letter_or_digit(chars, at + 1)
    else => false
  }
}

// The marks in "a 6" pipe" and 'the drivers' rota' only look like the end of a quotation.
pub fn may_belong_to_word(chars: [Char], at: Int) -> Bool {
  before = chars.get(at - 1) else return false
  match chars[at] {
    '"' | '”' => before.is_digit()
    '\'' | '’' => {
      before is 's' | 'n' or before.is_digit() or (before == 'o' and is_blank(chars, at - 2))
    }
    else => false
  }
}

// Such a mark is too little to make a quotation of "'til the drivers' strike".
fn is_inside_phrase(chars: [Char], at: Int) -> Bool {
  may_belong_to_word(chars, at) and is_blank(chars, at + 1) and is_letter_or_digit(chars, at + 2)
}

// A closing mark that's unlike the opening one ends the quotation only if no better one does.
fn is_odd_partner(chars: [Char], start: Int, at: Int) -> Bool {
  is_spaced_alone = is_blank(chars, at - 1) and not is_blank(chars, start + 1)
  (is_spaced_alone and chars[at] is '"' | '\'' | '’') or (chars[start], chars[at]) == ('“', '"')
}

pub fn is_paragraph_break(chars: [Char], at: Int) -> Bool {
  if chars[at] != '\n' { return false }
  var next = at + 1
  while next < chars.size and chars[next] != '\n' and is_blank(chars, next) { next += 1 }
  chars.get(next) == '\n'
}

fn paragraph_end(chars: [Char], start: Int) -> Int {
  var end = start + 1
  while end < chars.size and not is_paragraph_break(chars, end) { end += 1 }
  while end > start + 1 and is_blank(chars, end - 1) { end -= 1 }
  end
}

// How many quotations are looked past for a surer end. With no limit, each 'yes' in a long
// testimony would have all the rest of it searched.
const max_later_quotations = 6

// A quotation's end is `unclear` if two marks could be it, and none surely is.
pub type Closing = clear | unclear | missing

// `end` is the position just after the quotation.
pub data Extent { end: Int, closing: Closing }

// Looks for the mark that closes the quotation which opens at `start`.
fn closed_extent(chars: [Char], start: Int, family: Family, is_sure: Bool) -> Extent? {
  var depth = 1, has_left_paragraph = false, later_quotations = 0
  var has_two_ends = false, may_be_in_later = false
  var likely_end: Int? = none
  for at in start + 1..chars.size {
    if likely_end is not none and is_paragraph_break(chars, at) { has_left_paragraph = true }
    if family_of(chars[at]) != family or is_plainly_year(chars, at) { continue }
    if opens(chars, at) {
      if likely_end is not none { later_quotations += 1 }
      if has_left_paragraph or later_quotations > max_later_quotations { break }
      depth += 1
    } else if closes(chars, at) {
      if depth > 1 {
        depth -= 1

        // In "'yes' and 'the boys' coat'", the last mark may end either quotation.
        if likely_end is not none and may_belong_to_word(chars, at) { may_be_in_later = true }
      } else if not may_belong_to_word(chars, at) and not is_odd_partner(chars, start, at) {
        return Extent { end: at + 1, closing: if may_be_in_later { :unclear } else { :clear } }
      } else if not has_left_paragraph {
        is_likely = (is_sure and later_quotations == 0) or not is_inside_phrase(chars, at)
        if likely_end is some(end) and (is_likely or is_inside_phrase(chars, end - 1)) {
          has_two_ends = true
        }

        if is_likely { likely_end = at + 1 }
      }
    }
  }

  Extent { end: try likely_end, closing: if has_two_ends { :unclear } else { :clear } }
}

// Whether the quotation from `start` up to `end` has two marks that can't be taken for apostrophes,
// as those of "'til the strike was the drivers'" and "'go to the boys' room" can.
pub fn is_surely_marked(chars: [Char], start: Int, end: Int) -> Bool {
  (opens(chars, start) or family_of(chars[start]) == :double)
    and not is_inside_phrase(chars, end - 1)
}

// Measures the quotation that opens at `start`, if one does. One that's never closed runs to the
// end of its paragraph.
pub fn quotation_at(chars: [Char], start: Int) -> Extent? {
  family = try family_of(chars[start])
  if starts_year(chars, start) { return none }

  // A straight double mark with space on both sides can't be an inch mark or an apostrophe.
  stands_alone = chars[start] == '"' and is_blank(chars, start - 1)
  if not opens(chars, start) and not stands_alone {
    if not may_open(chars, start) { return none }
    paragraph = chars[..paragraph_end(chars, start)]
    return closed_extent(paragraph, start, family, false)
  }

  if closed_extent(chars, start, family, true) is some(closed) { return closed }
  Extent { end: paragraph_end(chars, start), closing: :missing }
}

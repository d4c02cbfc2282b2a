// Tells a date that the witness gave, as in "Friday 14 June", from any other number after a
// weekday.
import time
import ../english/verbs
import ../english/vocabulary { class_at }
import ../reading/words { Word, term_at }
import ../reading/years { is_short_year }
import ./calendar { weekday_names }

const date_marks = ascii_set("/.-")
const figures = ascii_set("0123456789")

// A month may be shortened, as "Sept" is. In "20 may have left", there's none.
fn is_month(words: [Word], at: Int) -> Bool {
  text = words.get(at)?.text else return false
  if text.size < 3 or text is "may" | "march" { return false }
  time.month_names.any(name => name.lower_ascii().starts_with(text.lower_ascii()))
}

// As in "14/6" and "14.6.24", but not "4.15".
fn is_in_figures(term: Str) -> Bool {
  parts = term.split_in(date_marks).list()
  (parts.size == 3 or term.has('/')) and parts.all(part => part.to_int() is not none)
}

// Whether the word could be what's numbered in "the 2nd pump".
fn is_thing(words: [Word], at: Int) -> Bool {
  term = term_at(words, at)
  class_at(words, at) is :open | :adjective
    and term is not "last" | "next"
    and not verbs.is_past(term)
}

// A bare "Friday 26" is a date only if there's nothing for it to count, as in "Friday 26 I left"
// and "Friday 26 to Sunday 28".
fn counts_nothing(words: [Word], at: Int) -> Bool {
  class_at(words, at + 1) is :edge | :subject | :determiner
    or term_at(words, at + 1) is "." | "," | ";" | "?" | "!"
    or weekday_names.has(words.get(at + 2)?.text else "")
}

// Whether the words from `start` begin with a day of the month.
fn gives_day(words: [Word], start: Int) -> Bool {
  at = if term_at(words, start) is "," | "the" { start + 1 } else { start }
  term = term_at(words, at)
  is_of_month = term_at(words, at + 1) == "of" and is_month(words, at + 2)
  if words.get(at)?.kind == :number and is_of_month { return true }
  digits = term.bytes.skip(0, figures)
  day = term[..digits].to_int() else return false
  if is_in_figures(term) { return true }
  if not (1 <= day <= 31) { return false }
  if is_month(words, at + 1) { return true }
  if term[digits..] is "st" | "nd" | "rd" | "th" { return not is_thing(words, at + 1) }

  digits == term.size and term_at(words, start) != "," and counts_nothing(words, at)
}

// Whether a month is followed by its own day or year, as in "June 14" and "June 2019".
pub fn is_dated_month(words: [Word], at: Int) -> Bool {
  if not is_month(words, at) { return false }
  next = term_at(words, at + 1)
  is_year = next.to_int() is some(1900..=2099) or is_short_year(next)
  (is_year and counts_nothing(words, at + 1)) or gives_day(words, at + 1)
}

// Whether the words from `start`, which follow a weekday, give that day's date.
pub fn starts_own_date(words: [Word], start: Int) -> Bool {
  month = if term_at(words, start) == "," { start + 1 } else { start }
  gives_day(words, start)
    or (is_month(words, month)
      and (words.get(month + 1)?.kind == :number or gives_day(words, month + 1)))
}

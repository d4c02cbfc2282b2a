// What the claims mean by finding a word in a text. There's no "no" in "know", and no "4" in "40".

spec fn is_letter_or_digit(byte: u8) -> Bool { byte is 'a'..='z' | 'A'..='Z' | '0'..='9' }

// Whether two texts would make one word where they meet.
pub spec fn runs_on(before: [u8], after: [u8]) -> Bool {
  before.size > 0
    and after.size > 0
    and is_letter_or_digit(before[before.size - 1])
    and is_letter_or_digit(after[0])
}

spec fn is_inside_word(text: [u8], at: Int) -> Bool {
  0 < at < text.size and is_letter_or_digit(text[at - 1]) and is_letter_or_digit(text[at])
}

spec fn stands_at(text: [u8], part: [u8], at: Int) -> Bool {
  appears_at(text, part, at)
    and not is_inside_word(text, at)
    and not is_inside_word(text, at + part.size)
}

spec fn times_before(text: [u8], part: [u8], end: Int) -> Int {
  claim result >= 0

  if end <= 0 { return 0 }
  times_before(text, part, end - 1) + Int(stands_at(text, part, end - 1))
}

// How often `part` stands in the text with neither of its ends inside a word.
pub spec fn times_in(text: [u8], part: [u8]) -> Int {
  opaque

  claim result >= 0

  times_before(text, part, text.size)
}

pub proof fn stands_in_itself(text: [u8]) {
  claim text.size == 0 or times_in(text, text) >= 1

  if text.size > 0 { counts_first(text, text.size) }
}

proof fn counts_first(text: [u8], end: Int) {
  require 1 <= end <= text.size
  claim times_before(text, text, end) >= 1

  if end > 1 { counts_first(text, end - 1) }
}

// Joining two texts loses none of their words, unless they run on.
pub proof fn joining_keeps(before: [u8], after: [u8], part: [u8]) {
  require not runs_on(before, after)
  claim times_in(before + after, part) >= times_in(before, part) + times_in(after, part)

  // The words of the first text stay where they were.
  keeps_before(before, after, part, before.size)

  // Those of the second move along by the size of the first.
  keeps_after(before, after, part, after.size)
}

proof fn keeps_after(before: [u8], after: [u8], part: [u8], end: Int) {
  require not runs_on(before, after), 0 <= end <= after.size
  claim times_before(before + after, part, before.size + end)
    >= times_before(before + after, part, before.size) + times_before(after, part, end)

  if end > 0 { keeps_after(before, after, part, end - 1) }
}

proof fn keeps_before(before: [u8], after: [u8], part: [u8], end: Int) {
  require not runs_on(before, after), 0 <= end <= before.size
  claim times_before(before + after, part, end) >= times_before(before, part, end)

  if end > 0 { keeps_before(before, after, part, end - 1) }
}

// The label can't make one word with whatever follows it.
pub spec fn is_set_apart(label: [u8]) -> Bool {
  label.size == 0 or not is_letter_or_digit(label[label.size - 1])
}

pub proof fn label_keeps(label: [u8], text: [u8]) {
  require is_set_apart(label)
  claim every part: [u8] { times_in(label + text, part) >= times_in(text, part) } by {
    // A label's last mark keeps it from running on into the text.
    joining_keeps(label, text, part)
  }
}

// The text is `part`, or has it as its first words.
pub spec fn opens_with(text: [u8], part: [u8]) -> Bool {
  text == part or text.starts_with(part + " ")
}

// The text is `part`, or has it as its last words.
pub spec fn closes_with(text: [u8], part: [u8]) -> Bool {
  text == part or text.ends_with(" " + part)
}

pub proof fn adding_words_keeps(longer: [u8], text: [u8], part: [u8]) {
  claim if opens_with(longer, text) { times_in(longer, part) >= times_in(text, part) }

  if longer != text and opens_with(longer, text) { joining_keeps(text, longer[text.size..], part) }
}

pub proof fn last_words_stand(text: [u8], part: [u8]) {
  claim if part.size > 0 and closes_with(text, part) {
    times_in(text, part) > 0 and times_in(text + "’s", part) > 0
  }

  stands_in_itself(part)
  joining_keeps(text, "’s", part)
}

// A count that found a word inside another would make every claim that uses it weaker.
pub proof fn finds_only_whole_words() {
  claim times_in("know", "no") == 0 and times_in("40", "4") == 0
  claim times_in("not", "not") == 1 and times_in("no, no", "no") == 2
}

// Words may come between an auxiliary and its verb, as in "had by then left" and "did not,
// however, see".
import ../reading/kinds { word_set }
import ../reading/words { Word, term_at }
import ./vocabulary { class_at, is_have }

const lone_asides = word_set("""
  yet once twice instead otherwise afterward afterwards thereafter meanwhile nonetheless nevertheless
  """)

// After any auxiliary but "have", these are likelier to lead to a noun, as in "did much work".
const asides_of_have = word_set("since before earlier long each much")

const phrase_ends = word_set("""
  then now time times point stage moment occasion occasions first last once all fact course way
  means event case
  """)

// The position after the word or phrase at `at`, if that can be an aside.
fn past_one(words: [Word], at: Int, auxiliary: Str) -> Int? {
  word = try words.get(at)
  is_lone = class_at(words, at) == :adverb
    or word.kind == :hedge
    or word.text == ","
    or lone_asides.has(word.term)
    or (is_have(auxiliary) and asides_of_have.has(word.term))
  if is_lone and class_at(words, at) != :auxiliary { return at + 1 }
  if word.term is not "at" | "by" | "in" | "on" | "of" | "until" { return none }
  if phrase_ends.has(term_at(words, at + 1)) { return at + 2 }
  if phrase_ends.has(term_at(words, at + 2)) { at + 3 } else { none }
}

// The position after all the asides that follow an auxiliary. A lone comma ends its clause.
pub fn past_asides(words: [Word], auxiliary: Int) -> Int? {
  var end = auxiliary + 1
  while past_one(words, end, term_at(words, auxiliary)) is some(later) { end = later }
  commas = words[auxiliary..end].count(word => word.text == ",")
  if commas % 2 == 0 { end } else { none }
}

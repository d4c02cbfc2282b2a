// "Her" is spelled the same before its noun and as an object. This tells "cut her wrist" from "saw
// her leave", by the words on each side.
import ../reading/kinds { word_set }
import ../reading/words { Word, term_at }
import ./nouns { is_also_noun }
import ./run_on { may_be_adjective }
import ./second_person { verbs_before_infinitive, verbs_of_giving }
import ./verbs
import ./vocabulary { class_at, starts_time }

// These aren't nouns, though they have no class of their own.
const adverbs_after_her = word_set("""
  afterwards alone anyway anywhere aside away downstairs earlier hard instead like overnight
  somewhere straight together twice upstairs
  """)

// As in "saw her three days later".
const spans = word_set("time minute hour day week month year morning")

// These are nouns after "hurt her", but not after "took her".
const directions = word_set("home back round")

const verbs_of_moving =
  verbs.forms_of("bring call carry drive get help push put ring send take walk")

fn may_be_in_noun(words: [Word], at: Int) -> Bool {
  class_at(words, at) is :open | :adjective | :name | :number
    and not (adverbs_after_her.has(words[at].term) or starts_time(words, at))
}

fn only_describes(words: [Word], at: Int) -> Bool {
  term = words[at].term
  is_verb_form = verbs.is_participle(term) or verbs.is_ing_form(term) or verbs.is_base(term)
  words[at].kind == :number
    or may_be_adjective(words, at)
    or (is_verb_form and not is_also_noun(term))
}

pub fn owns_noun(words: [Word], at: Int) -> Bool {
  (verb, next) = (term_at(words, at - 1), term_at(words, at + 1))
  if at == 0 and starts_time(words, 1) { return true }
  if next is "own" | "will" or next.ends_with("'s") { return true }
  start = if next is "very" | "first" { at + 2 } else { at + 1 }
  var end = start
  while may_be_in_noun(words, end) { end += 1 }
  if end == start { return false }
  is_counted = words[start].kind == :number or next == "next"
  if is_counted and spans.has(term_at(words, start + 1).trim_suffix("s")) { return false }

  // Only a verb can take both "her" and what follows it.
  if class_at(words, at - 1) != :open { return true }
  if directions.has(next) and verbs_of_moving.has(verb) { return false }
  if verbs_before_infinitive.has(verb) and (verbs.is_base(next) or verbs.is_ing_form(next)) {
    return false
  }

  // "Gave her keys to Smith" has someone else to take them, and "gave her 5 mg" hasn't.
  has_taker = term_at(words, end) == "to" or class_at(words, end) is :determiner | :object
  is_gift = words[start].kind == :number
    or words[start].is_name()
    or verbs.any_base_of(verb) is "ask" | "give" | "offer" | "owe" | "hand" | "lend"
  if verbs_of_giving.has(verb) and is_gift and not has_taker { return false }
  any inner in start..end { not only_describes(words, inner) }
}

// "This", "that", "these" and "those" may be a question's whole subject, as in "Is | that | your
// signature?", or only the start of it, as in "Was | that door | locked?".
import ../reading/contractions { term_of }
import ../reading/kinds { word_set }
import ../reading/sentences { starts_with_capital }
import ../reading/words { Word, term_at }
import ./nouns { is_also_noun }
import ./run_on { may_be_adjective }
import ./subjects { limit_of }
import ./verb_groups { is_participle }
import ./verbs
import ./vocabulary { class_at, is_article, is_lone_possessive }

pub fn is_demonstrative(term: Str) -> Bool { term is "this" | "that" | "these" | "those" }

// These often go before a noun that has no article, as in "normal practice".
const judgements = word_set("""
  normal usual unusual common typical standard routine good bad poor best fair unfair proper basic
  safe unsafe acceptable accepted approved established mandatory
  """)

// These have no class or ending to show that they're adjectives.
const adjectives_of_quality = word_set("""
  better worse enough sufficient important relevant urgent difficult easy honest genuine complete
  final consistent different similar real legal official normal usual unusual common typical fair
  """)

pub fn may_describe(words: [Word], at: Int) -> Bool {
  is_participle(words, at)
    or may_be_adjective(words, at)
    or adjectives_of_quality.has(term_at(words, at))
}

// Like a name, these never have a "that" of their own.
const lone_owners = word_set("""
  counsel management today yesterday tomorrow tonight someone somebody anyone anybody everyone
  everybody nobody
  """)

// These may have one, despite their capitals.
const common_owners = word_set("""
  monday tuesday wednesday thursday friday saturday sunday trust council hospital board ward
  """)

// As in "Is that Mr Smith's signature?", but not "Is that nurse's name on it?" or "Was that
// Friday's meeting cancelled?".
fn starts_owner(words: [Word], start: Int) -> Bool {
  var at = start
  while class_at(words, at) == :name { at += 1 }
  if class_at(words, at) != :determiner { return false }
  owner = term_of(words[at].text).strip_suffix("'s") else return false
  is_described = any later in at + 2..limit_of(words, at) { may_describe(words, later) }
  lone_owners.has(owner)
    or (starts_with_capital(words[at].text) and not (common_owners.has(owner) and is_described))
}

// Whether the word at `at`, after a question's "is", is one of the four and is its whole subject.
pub fn stands_alone(words: [Word], at: Int) -> Bool {
  next = term_at(words, at + 1)
  is_demonstrative(term_at(words, at)) and match next {
    // "That one" and "that mine" may be subjects, as in "Was that one locked?".
    "one" => term_at(words, at + 2) == "of"
    "mine" => class_at(words, at + 2) is not :open | :adjective
    else => is_article(next)
      or next is "his" | "her"
      or is_lone_possessive(next)
      or class_at(words, at + 1) is :subject | :pronoun | :object
      or starts_owner(words, at + 1)
  }
}

// Whether a subject that was taken to go from `start` up to `end` may have swallowed some of what's
// asked, as "that normal" has in "Was that normal practice?".
pub fn may_have_swallowed(words: [Word], start: Int, end: Int) -> Bool {
  if not is_demonstrative(words[start].term) or end == start + 1 { return false }
  (last, next) = (term_at(words, end - 1), term_at(words, end))
  is_second_opening = words[start + 1].term is "no" | "every" | "each" | "another" | "any" | "some"
  if is_second_opening or judgements.has(last) { return true }
  if may_describe(words, end) or is_lone_possessive(next) or class_at(words, end) == :determiner {
    return false
  }

  may_be_noun =
    class_at(words, end) == :open and (is_also_noun(next) or not verbs.is_ing_form(next))
  may_be_noun
    or words[start..end].any(word => judgements.has(word.term))
    or (end < limit_of(words, start) and may_describe(words, end - 1) and not verbs.is_base(last))
}

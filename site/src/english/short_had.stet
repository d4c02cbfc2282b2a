// "Would" needs a verb, so the "'d" of "I'd no idea" is "had". Most verbs aren't listed, so a word
// is taken for a noun only if something shows that it's one.
import ../reading/kinds { word_set }
import ../reading/words { Word, term_at }
import ./evidence { has_object }
import ./nouns { is_also_noun }
import ./verb_groups { governed, is_infinitive, is_participle }
import ./verbs
import ./vocabulary { class_at, is_definite_pronoun, is_plural }

const bare_nouns = word_set("""
  access advice breakfast cause difficulty dinner experience faith flu food knowledge lunch money
  pain plenty proof reason room staff surgery time trouble
  """)

const noun_endings = ["tion", "sion", "ment", "ness", "ity", "ance", "ence"]

fn is_noun(words: [Word], at: Int) -> Bool {
  term = words[at].term
  if verbs.is_ing_form(term) or (is_plural(term) and term != "staff") { return true }
  has_ending = noun_endings.any(ending => term.ends_with(ending)) and not verbs.is_base(term)

  // Some are verbs too, as in "I'd time it" and "I'd implement changes".
  is_acting = has_object(words, at)
    or (class_at(words, at + 1) == :open and not verbs.is_ing_form(words[at + 1].term))
  (bare_nouns.has(term) or has_ending) and not is_acting
}

// As in "good reason" and "some time", but not "much prefer" or "clear files".
fn leads_to_noun(words: [Word], at: Int) -> Bool {
  next = at + 1
  is_verb = is_participle(words, next)
    or (is_infinitive(words, next) and not is_also_noun(words[next].term))
  class_at(words, next) is :open | :adjective | :name | :number
    and not (is_verb or is_infinitive(words, at) or has_object(words, next))
}

pub fn is_had_before_noun(words: [Word], at: Int) -> Bool {
  if words[at].term != "'d" { return false }
  next = governed(words, at)
  term = term_at(words, next)
  match class_at(words, next) {
    :determiner => true
    :pronoun => not is_definite_pronoun(term)
    :number => term is not "half" | "twice"
    :pointer | :adjective =>
      term is not "each" | "either" | "neither" and leads_to_noun(words, next)
    :open if term is "little" | "enough" | "more" | "less" => leads_to_noun(words, next)
    :open => is_noun(words, next)
    else => false
  }
}

// Finds a question whose subject runs straight on into a clause, as in "Was the fire door you used
// locked?". The subject may only seem to end before the clause, and reordering would scramble it.
import ../reading/kinds { word_set }
import ../reading/words { Word, term_at }
import ./demonstratives { is_demonstrative, stands_alone }
import ./evidence { has_object }
import ./finite_verbs { finite_places, finite_verbs }
import ./nouns { is_also_noun, is_doer }
import ./second_person { is_you_after_noun, may_open_clause, verbs_of_giving }
import ./subjects { limit_of }
import ./verb_groups { group_from, is_infinitive, is_participle }
import ./verbs
import ./vocabulary {
  after, before, class_at, is_definite_pronoun, is_do, is_have, is_linking, is_plural, starts_time,
}

const adjectives_taking_that = word_set("""
  adamant afraid angry anxious aware certain clear confident conscious correct cross furious glad
  grateful happy obvious positive possible right sorry sure true unaware unhappy unsure wrong
  """)

// As in "the door open". They have no class or ending to show that they're adjectives.
const adjectives_of_state = word_set("""
  open shut empty busy faulty alive awake asleep absent well ill dead dry wet dark clean hot cold
  """)

const verbs_taking_to = verbs.forms_of("go listen refer reply report respond send speak talk write")

// These need no article, as in "Is that advice you gave?".
const mass_nouns = word_set("advice evidence information work training help equipment")

const occasions = word_set("time day night morning afternoon evening week month year moment way")

// Where the first clause after `start` begins, unless something announces it. The "he" of "Was it
// he who left?" begins none.
fn clause_after(words: [Word], start: Int) -> Int? {
  at = limit_of(words, start)
  next = after(words, at)
  has_more = class_at(words, next) != :relative and term_at(words, next) != "?"
  if may_open_clause(words, at) and has_more { at } else { none }
}

pub fn may_be_adjective(words: [Word], at: Int) -> Bool {
  term = term_at(words, at)
  has_ending = ["ful", "ble", "ous", "ive", "ate", "less"].any(ending => term.ends_with(ending))
  class_at(words, at) == :adjective or has_ending or adjectives_of_state.has(term)
}

// "You spoke to" may be a whole clause, but "you wanted to" seldom is.
fn may_be_stranded(words: [Word], verb: Int) -> Bool {
  next = term_at(words, verb + 1)
  next is "on" | "in" | "with" or (next == "to" and verbs_taking_to.has(words[verb].term))
}

// Whether a word that comes after a clause's verb could be what the question's auxiliary leads to.
fn could_follow(words: [Word], verb: Int, at: Int, auxiliary: Str) -> Bool {
  (term, class) = (term_at(words, at), class_at(words, at))
  is_stranded = at == verb + 2 and may_be_stranded(words, verb)
  is_led = class_at(words, at - 1) == :determiner or term_at(words, at - 1) == "to"
  if (is_led and not is_stranded) or starts_time(words, at) or term == "earlier" { return false }
  if is_have(auxiliary) { return is_participle(words, at) }
  follows_object = class_at(words, at - 1) is :object | :pronoun
  is_next = follows_object or before(words, at) == verb
  if is_linking(auxiliary) {
    // In "the statement you gave the police", the noun is the clause's own.
    is_noun =
      class is :determiner | :name and (follows_object or not verbs_of_giving.has(words[verb].term))
    return is_participle(words, at)
      or may_be_adjective(words, at)
      or term == "there"
      or (is_next and (class == :open or is_noun))
      or (is_stranded and (class == :open or term is "a" | "an"))
  }

  if is_infinitive(words, at) {
    return is_next or is_stranded or has_object(words, at) or not is_also_noun(term)
  }

  is_unknown = class == :open and not is_plural(term) and not verbs.is_past(term)
  is_last = class_at(words, at + 1) == :joiner
  is_unknown and (is_next or (is_stranded and is_last) or has_object(words, at))
}

fn first_verb_in(words: [Word], clause: Int) -> Int? {
  finite_verbs(words).first_where(verb => verb.at > clause)?.at
}

// Whether the clause ends with words to spare, as "you used locked" does.
fn has_spare_words(words: [Word], clause: Int, auxiliary: Str) -> Bool {
  verb = first_verb_in(words, clause) else return true
  var last = group_from(words, verb).last

  // In "Did the test you did fail?", the inner "did" helps nothing.
  is_denial = term_at(words, verb + 1) == "not" and is_infinitive(words, last)
  if is_do(words[verb].term) and not is_denial { last = verb }
  any at in last + 1..limit_of(words, last) { could_follow(words, last, at, auxiliary) }
}

// As in "copies you made?" and "people you spoke to?".
fn ends_with_verb(words: [Word], clause: Int) -> Bool {
  next = after(words, first_verb_in(words, clause) else return false)
  term_at(words, if class_at(words, next) == :preposition { next + 1 } else { next }) == "?"
}

// Whether the words from `start` to `end` may be more than a subject, as "the door open" is. Before
// "the last time", "the fire drill" is likelier to be all subject.
fn may_hold_complement(words: [Word], start: Int, end: Int) -> Bool {
  is_ranked = term_at(words, end + 1) is "first" | "last" | "only"
  any at in start + 1..end {
    class = class_at(words, at)
    class_at(words, at - 1) is :open | :name | :pronoun
      and class is not :name | :number | :joiner | :determiner
      and words[at].term != "of"
      and not (is_ranked and class == :open and not may_be_adjective(words, at))
  }
}

// The words from `end` up to `clause` were taken for what the subject is.
fn runs_on_after_be(words: [Word], start: Int, end: Int, clause: Int, question_word: Str) -> Bool {
  (first, last) = (term_at(words, end), term_at(words, clause - 1))
  is_verb = (is_participle(words, after(words, end - 1)) or verbs.is_ing_form(first))
    and not is_also_noun(first)
    and class_at(words, end - 1) != :number
  is_phrase = is_verb or any at in end..clause { class_at(words, at) == :preposition }

  // "Where was the door?" is a whole question, but "Was the door?" isn't.
  needs_more = question_word is "" | "why"
  is_occasion = occasions.has(last)
    and class_at(words, clause - 2) != :open
    and (clause > end + 1 or term_at(words, clause - 2) == "each")
  if is_occasion {
    return needs_more and not is_phrase and may_hold_complement(words, start, end)
  }

  is_sure = class_at(words, end) == :determiner
    or first is "all" | "something" | "anything" | "everything" | "someone" | "somebody" | "anyone"
    or adjectives_taking_that.has(last)
    or (is_verb
      and (clause == end + 1 or is_participle(words, clause - 1) or has_object(words, end)))
  if is_sure { return false }
  if not is_verb and not needs_more { return true }
  is_pointed_at =
    is_demonstrative(words[end - 1].term) and (is_plural(last) or mass_nouns.has(last))
  if is_phrase or is_pointed_at {
    has_spare_words(words, clause, "is")
  } else {
    not ends_with_verb(words, clause)
  }
}

// The subject was taken to go from `start` up to `end`. `question_word` is "" in a question that
// takes a yes or a no.
pub fn subject_runs_on(
  words: [Word],
  auxiliary: Str,
  start: Int,
  end: Int,
  question_word: Str,
) -> Bool {
  // Such a "you" opens a clause, even if its verb wasn't found.
  if any at in start + 1..end { is_you_after_noun(words, at) } { return true }
  clause = clause_after(words, start) else return false
  if clause == end { return true }
  is_pronoun = class_at(words, start) == :subject
    or is_definite_pronoun(words[start].term)
    or stands_alone(words, start)
  if is_pronoun and end == start + 1 { return false }
  if is_linking(auxiliary) {
    return runs_on_after_be(words, start, end, clause, question_word)
  }

  // What was taken for the verb may be more of the subject, as in "Did the safety report you wrote
  // mention it?" and "Has the letter sent to the man you called arrived?".
  verb = after(words, end - 1)
  is_person = is_doer(words[end - 1].term)
    or every at in start..end { class_at(words, at) is :name | :pronoun }
  may_be_noun = is_also_noun(words[verb].term) and not is_person
  may_describe = is_have(auxiliary) and clause > verb + 1
  (may_be_noun or may_describe)
    and not has_object(words, verb)
    and has_spare_words(words, clause, auxiliary)
}

// As in "Which safety checks you made were logged?", but not "Who claims you made them?".
pub fn starts_with_clause(words: [Word], start: Int) -> Bool {
  clause = clause_after(words, start) else return false
  finite = finite_places(words)
  may_be_noun = is_also_noun(words[clause - 1].term) and finite.count(at => at > clause) > 1
  not finite.any(at => start < at < clause and not (may_be_noun and at == clause - 1))
}

// Whether what follows the auxiliary is its subject, as in "Who did the nurse you called see?", and
// not its object, as in "Who did the work you ordered?".
pub fn may_be_subject(words: [Word], auxiliary: Int) -> Bool {
  clause = clause_after(words, auxiliary) else return false
  term = words[auxiliary].term
  if is_linking(term) { return class_at(words, auxiliary + 1) == :determiner }
  group_from(words, auxiliary).last == auxiliary and has_spare_words(words, clause, term)
}

// A question's opening phrase may be its own subject, as in "Which of the nurses | did the audit?",
// or the subject may follow the auxiliary, as in "Which of the doors | did | the porter | lock?".
import ../reading/contractions { term_of }
import ../reading/kinds { word_set }
import ../reading/words { Word, term_at }
import ./demonstratives { is_demonstrative, may_describe }
import ./evidence { is_finite_auxiliary, is_only_past }
import ./finite_verbs { finite_verbs }
import ./nouns { is_also_noun }
import ./second_person { may_be_bare_verb, may_open_clause }
import ./subjects { limit_of }
import ./verb_groups { is_infinitive, is_participle }
import ./verbs
import ./vocabulary { after, before, class_at, is_do, is_have, is_linking, is_plural, starts_time }

// As in "what time of day" and "on duty that night".
const times_in_questions =
  word_set("time hour day night morning afternoon evening week weekend month year shift")

fn is_time(term: Str) -> Bool { times_in_questions.has(term.trim_suffix("s")) }

// Whether the word before can lead to a noun, as "of", "affecting" and "to close" can.
fn is_linked(words: [Word], at: Int) -> Bool {
  lead = term_at(words, at - 1)
  class_at(words, before(words, at)) is :preposition | :link
    or lead is "and" | "or" | "besides" | "half"
    or (verbs.is_ing_form(lead) and class_at(words, at - 2) == :open)
    or (is_infinitive(words, at - 1) and term_at(words, at - 2) == "to")
}

// As in "the nurses Smith called" and "after the alarm sounded".
fn may_be_inner_verb(words: [Word], question_word: Int, at: Int) -> Bool {
  (term, earlier) = (words[at].term[..], class_at(words, at - 1))
  if earlier == :name and verbs.is_past(term) { return true }
  earlier is :open | :name
    and (verbs.is_past(term) or verbs.is_third_person(term))
    and any link in question_word..at { class_at(words, link) == :link }
}

// Whether the word can go on a phrase that has no clause or aside in it.
fn fits_phrase(words: [Word], question_word: Int, at: Int) -> Bool {
  term = words[at].term

  // As in "times a day" and "on duty that night".
  may_start_noun = is_linked(words, at) or is_time(term_at(words, at + 1))
  match class_at(words, at) {
    :determiner => may_start_noun or term_of(words[at].text).ends_with("'s")
    :relative => may_start_noun and term == "that"
    :pronoun | :object => term == "one" or is_linked(words, at)
    :joiner => term is "and" | "or" | "'" | "/" | "%" | "&"
    :open => not may_be_inner_verb(words, question_word, at)
    :subject | :conjunction => false
    else => true
  }
}

fn sure_verb_places(words: [Word]) -> List<Int> {
  finite_verbs(words).filter(verb => not verb.is_doubtful).map(verb => verb.at)
}

// The position of the question's first verb, unless a clause or an aside comes before that.
pub fn verb_after_phrase(words: [Word], question_word: Int) -> Int? {
  finite = sure_verb_places(words)
  for at in question_word + 1..words.size {
    if is_finite_auxiliary(words, at) { return at }

    // As in "Which of the reasons stated did you accept?".
    ends_phrase = at > question_word + 2
      and is_finite_auxiliary(words, at + 1)
      and not is_only_past(words[at].term)
    if finite.has(at) and not ends_phrase { return at }
    if not fits_phrase(words, question_word, at) { break }
  }

  none
}

// Whether a word that passes the test follows a noun after `start`, and isn't an inner clause's
// verb.
fn has_after_noun(words: [Word], start: Int, test: fn(Int) -> Bool) -> Bool {
  var inner_verbs = List<Int>()
  for at in start + 1..words.size {
    class = class_at(words, at)
    if class is :conjunction | :link and words[at].term is not "as" | "once" { break }
    opens_clause = class == :relative or may_open_clause(words, at)
    if opens_clause and inner_verbs.is_empty() { inner_verbs = sure_verb_places(words) }

    noun = before(words, at)
    follows_noun = class_at(words, noun) is :open | :name | :pronoun | :subject | :object
      or (class_at(words, noun) == :number and class_at(words, noun - 1) != :determiner)
      or term_at(words, noun) == ","
      or (noun == start and is_demonstrative(words[start].term))
    if noun >= start and follows_noun and test(at) and not inner_verbs.has(at) { return true }
  }

  false
}

// As in "the ward round", "the risk assessment" and "the safety check".
const tasks = word_set("""
  round drill rota handover paperwork laundry chart course assessment inspection examination
  investigation induction
  """)
const checks = word_set("check test audit review count")
const checked_things = word_set("""
  safety security fire drug medication blood stock equipment risk night morning routine initial final
  """)

fn may_be_helped_verb(words: [Word], at: Int) -> Bool {
  term = words[at].term
  if checks.has(term) and checked_things.has(term_at(words, at - 1)) { return false }
  is_noun = tasks.has(term) or is_time(term)
  is_infinitive(words, at) or (may_be_bare_verb(words, at) and not is_noun)
}

const superlatives = word_set("""
  first last best worst hardest biggest largest greatest nearest closest longest oldest newest
  youngest latest highest lowest safest quietest
  """)

fn is_description(words: [Word], at: Int) -> Bool {
  may_describe(words, at) or verbs.is_ing_form(term_at(words, at))
}

// "The hardest", "the first to arrive" and "the one named" say which one something is.
fn picks_one_out(words: [Word], start: Int) -> Bool {
  at = if class_at(words, start) == :determiner { start + 1 } else { start }
  term = term_at(words, at)
  next = if term is "most" | "least" { at + 2 } else { at + 1 }
  has_noun = class_at(words, next) is :open | :name and not is_description(words, next)
  (superlatives.has(term) or term.ends_with("iest") or term is "most" | "least" | "one" | "ones")
    and not has_noun
}

// "What time of the day", "which side of the road" and "how much of a problem" ask when, where or
// how something was.
fn asks_circumstance(words: [Word], question_word: Int, auxiliary: Int) -> Bool {
  for at in question_word + 1..auxiliary {
    term = words[at].term
    if class_at(words, at) is :preposition | :relative and term != "of" { break }
    is_head = class_at(words, at + 1) != :open
    if is_head and (is_time(term) or term is "side" | "end" | "kind" | "sort" | "type") {
      return true
    }

    if term == "much" and term_at(words, at + 2) is "a" | "an" { return true }
  }

  false
}

// As in "was the patient on?", "on at the time" and "on that night".
fn is_stranded(words: [Word], at: Int) -> Bool {
  next = term_at(words, at + 1)
  class_at(words, at) == :preposition
    and (class_at(words, at + 1) is :joiner | :conjunction | :link
      or (class_at(words, at + 1) is :preposition | :adverb and next is not "of" | "all" | "both")
      or starts_time(words, at + 1)
      or (is_demonstrative(next) and is_time(term_at(words, at + 2))))
}

fn may_be_subject_of_be(words: [Word], question_word: Int, auxiliary: Int, start: Int) -> Bool {
  term = words[start].term
  next = term_at(words, start + 1)

  // As in "were moved", but not "were new patients moved to".
  is_only_described = is_description(words, start) and not is_plural(next)
  if is_only_described or picks_one_out(words, start) { return false }
  limit = limit_of(words, start)
  end = if term_at(words, limit) == "," { words.size } else { limit }
  is_demonstrative(term)
    or term == "it"
    or (term == "there" and next is "a" | "an" | "any" | "no" | "some" | "enough")
    or class_at(words, start) == :subject
    or asks_circumstance(words, question_word, auxiliary)
    or any at in start + 1..end { is_stranded(words, at) }
    or has_after_noun(words, start, at => {
      later = words[at].term
      (is_participle(words, at) and later is not "involved" | "concerned")
        or verbs.is_ing_form(later)
        or later is "being" | "able" | "unable" | "due" | "likely"
    })
}

// Whether a noun, or a word such as "it", follows the auxiliary and may be its subject.
fn may_lead_noun(words: [Word], question_word: Int, auxiliary: Int) -> Bool {
  (term, start) = (words[auxiliary].term[..], after(words, auxiliary))
  class = class_at(words, start)
  is_sure_noun = class is :determiner | :name | :number | :pointer | :pronoun | :subject
    or term_at(words, start) == "that"
  if not is_sure_noun and class is not :open | :adjective { return false }
  if is_linking(term) {
    return may_be_subject_of_be(words, question_word, auxiliary, start)
  }

  if is_have(term) {
    return not is_participle(words, start)
      and has_after_noun(words, start, at => is_participle(words, at))
  }

  // "Did care staff use" and "did work start" only seem to begin with a verb.
  if is_infinitive(words, start) {
    verb = if is_plural(term_at(words, start + 1)) { start + 2 } else { start + 1 }
    return is_also_noun(words[start].term) and is_infinitive(words, verb)
  }

  if is_do(term) and term_at(words, auxiliary + 1) != "not" {
    return has_after_noun(words, start, at => may_be_helped_verb(words, at))
  }

  // No object can follow, but an unlisted verb can, as in "would administer medication".
  is_sure_noun
    or is_plural(words[start].term)
    or has_after_noun(words, start, at => is_infinitive(words, at))
}

// "You" is no subject in "Which of them is you?", "Who had you down?" or "Who did you a favour?".
pub fn leads_pronoun(words: [Word], auxiliary: Int) -> Bool {
  (term, start) = (words[auxiliary].term[..], after(words, auxiliary))
  if term is "is" | "was" | "'s" { return false }
  if term_at(words, start) != "you" { return class_at(words, start) == :subject }
  if is_have(term) {
    return has_after_noun(words, start, at => is_participle(words, at))
  }

  not is_do(term)
    or (class_at(words, start + 1) != :determiner and not is_plural(term_at(words, start + 1)))
}

// Whether the opening phrase may not be the question's own subject, because another follows an
// auxiliary. Where the phrase's end isn't clear, that could be any of the auxiliaries.
pub fn may_have_later_subject(words: [Word], question_word: Int) -> Bool {
  verb = verb_after_phrase(words, question_word)
  is_long = verb is not some(end) or any at in question_word + 1..end {
    class_at(words, at) is :preposition | :determiner | :joiner or verbs.is_past(words[at].term)
  }

  any at in question_word + 1..words.size {
    is_finite_auxiliary(words, at)
      and ((leads_pronoun(words, at) and class_at(words, at - 1) is not :subject | :relative)
        or (is_long and (verb is none or verb == at) and may_lead_noun(words, question_word, at)))
  }
}

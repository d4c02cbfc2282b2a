// A verb group is a run such as "would probably not have been told". Only its first verb has a
// tense.
import ../reading/words { Word, term_at }
import ./asides { past_asides }
import ./second_person { may_be_bare_verb }
import ./verbs
import ./vocabulary { after, class_at, is_be, is_do, is_have, is_modal, starts_time }

// What a group's last verb is, which a verb that's joined to it by "and" may share.
pub type Ending = finite | linking | infinitive | perfect | passive

pub data Group { last: Int, ending: Ending }

// A participle after one of these describes the subject, as in "felt ignored".
const linking_verbs = ["get", "feel", "seem", "look", "appear", "become", "remain"]

// Whether the auxiliary at `at` comes before its subject, as in "nor did I see it".
pub fn is_inverted(words: [Word], at: Int) -> Bool {
  is_first_clause = every earlier in 0..at { class_at(words, earlier) is not :subject | :auxiliary }
  leads = term_at(words, at - 1) is "nor" | "neither" | "so"
    or (class_at(words, at - 1) is :edge | :adverb and at <= 1)
    or (term_at(words, 0) is "not" | "only" and is_first_clause)
  subject = after(words, at)
  leads and (class_at(words, subject) == :subject or term_at(words, subject) is "you" | "it")
}

// Once a question is in the order of a statement, only its subject comes sooner than it was spoken.
pub fn starts_moved_subject(words: [Word], at: Int) -> Bool {
  words.get(at) is some(word) and word.order > at and (at == 0 or words[at - 1].order == at - 1)
}

// The position of the word that the auxiliary at `at` would govern.
pub fn governed(words: [Word], at: Int) -> Int {
  next = after(words, at)
  if is_inverted(words, at) { return after(words, next) }
  if can_govern(words, at, next) or class_at(words, at) != :auxiliary { return next }
  if past_asides(words, at) is some(later) and can_govern(words, at, later) { later } else { next }
}

fn can_govern(words: [Word], auxiliary: Int, verb: Int) -> Bool {
  term = term_at(words, auxiliary)
  (is_have(term) or term is "'s" | "'d") and is_participle(words, verb)
    or (is_do(term) or is_modal(term) or term == "'d") and is_infinitive(words, verb)
}

pub fn is_infinitive(words: [Word], at: Int) -> Bool {
  term = term_at(words, at)
  term == "be" or (verbs.is_base(term) and not starts_time(words, at))
}

// Whether "do" at `at` only helps another verb, as in "did not see", and isn't the verb itself.
pub fn is_helping_do(words: [Word], at: Int) -> Bool {
  verb = governed(words, at)
  if starts_time(words, verb) { return false }
  is_negated = any between in at + 1..verb { term_at(words, between) == "not" }
  needs_verb = is_negated or is_inverted(words, at)
  was_before_subject = words[at].order < at
  is_infinitive(words, verb)
    or (needs_verb and class_at(words, verb) is :open | :adjective)
    or (was_before_subject and may_be_bare_verb(words, verb))
}

pub fn is_participle(words: [Word], at: Int) -> Bool {
  term = term_at(words, at)
  term == "been" or verbs.is_participle(term)
}

// "Need not" works as "must not" does.
pub fn is_modal_need(words: [Word], at: Int) -> Bool {
  term_at(words, at) == "need" and term_at(words, at + 1) == "not"
}

fn link_from(words: [Word], at: Int) -> Ending? {
  term = term_at(words, at)
  next = governed(words, at)
  if is_participle(words, next) {
    if is_have(term) or term is "'s" | "'d" { return :perfect }
    if is_be(term) or linking_verbs.has(verbs.any_base_of(term)) { return :passive }
  }

  if is_modal(term) or term == "'d" or is_modal_need(words, at) {
    return if class_at(words, next) == :open or is_infinitive(words, next) {
      :infinitive
    } else {
      none
    }
  }

  if is_do(term) and is_helping_do(words, at) { return :infinitive }
  if term == "to" and is_infinitive(words, next) { :infinitive } else { none }
}

// Follows the group that begins at `first`, with a finite verb or with "to".
pub fn group_from(words: [Word], first: Int) -> Group {
  term = term_at(words, first)
  var group = Group {
    last: first,
    ending: if is_be(term) or term == "'s" { :linking } else { :finite },
  }

  while link_from(words, group.last) is some(ending) {
    group = Group { last: governed(words, group.last), ending }
  }

  group
}

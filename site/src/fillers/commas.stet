// Tells whether a phrase runs straight on across a pause, as "the | office" does and "the keys |
// the log" doesn't. A spare comma does less harm than a missing one, so any doubt counts against.
// Throughout, the pause comes just before the word at `at`.
import ../english/clause { is_verb_of_saying }
import ../english/evidence { has_object, is_finite_auxiliary }
import ../english/run_on { may_be_adjective }
import ../english/second_person { verbs_of_giving }
import ../english/unmarked_speech { ends_with_saying }
import ../english/verb_groups { group_from }
import ../english/verbs
import ../english/vocabulary {
  after, before, class_at, is_article, is_be, is_definite_pronoun, is_do, is_modal, is_plural,
  starts_time,
}
import ../reading/kinds { word_set }
import ../reading/sentences { titles }
import ../reading/words { Word, term_at }

pub const interjections = word_set("yes yeah no well now oh okay ok look right sorry however")
const ends_of_times = word_set("ago morning afternoon evening night week fortnight o'clock")

// "Every" needs its noun too, so the rules read across "every, um, door". But it isn't among the
// safe forms, so that filler is still written.
fn needs_noun(term: Str) -> Bool { is_article(term) or term == "every" }

fn is_spelled_as_verb(words: [Word], at: Int) -> Bool {
  term = term_at(words, at)
  is_form = verbs.is_base(verbs.any_base_of(term))
    or verbs.is_past(term)
    or verbs.is_participle(term)
    or verbs.is_ing_form(term)
  class_at(words, at) == :auxiliary or (class_at(words, at) == :open and is_form)
}

// As "lock" is in "Did the nurse lock the door?".
fn is_asked_verb(words: [Word], at: Int) -> Bool {
  if words.last()?.text != "?" or not verbs.is_base(words[at].term) { return false }
  last = words[..at].last_where(word => is_spelled_as_verb(words, word.order))?.term else ""
  is_do(last) or is_modal(last)
}

fn is_verb(words: [Word], at: Int) -> Bool {
  if class_at(words, at) != :open { return class_at(words, at) == :auxiliary }
  earlier = before(words, at)
  match class_at(words, earlier) {
    :subject => true
    :auxiliary | :pronoun | :relative => is_spelled_as_verb(words, at)
    :determiner | :adjective => false
    :preposition => words[earlier].term == "to" and verbs.is_base(words[at].term)
    else => verbs.is_past(words[at].term) or is_asked_verb(words, at)
  }
}

fn may_be_in_noun(words: [Word], at: Int) -> Bool {
  class_at(words, at) is :open | :adjective | :name | :number
}

// Whether the words from `at` go on to a subject and its verb, as "then the porter left" does.
pub fn starts_clause(words: [Word], at: Int) -> Bool {
  var subject = after(words, at - 1)
  class = class_at(words, subject)
  if class is :subject | :conjunction { return true }
  if class == :link { return starts_clause(words, subject + 1) }
  if class is :joiner | :object or is_spelled_as_verb(words, subject) { return false }
  if class == :preposition { subject += 1 }
  for next in subject + 1..words.size {
    if class == :preposition and class_at(words, next) == :subject { return true }
    term = words[next].term
    is_finite = class_at(words, next) == :auxiliary
      or verbs.is_past(term)
      or class_at(words, next - 1) == :pronoun
      or has_object(words, next)
    follows_noun = class_at(words, next - 1) is not :determiner | :adjective
    if is_finite and follows_noun and is_spelled_as_verb(words, next) {
      return class != :preposition
    }

    is_linked = term == "of" or words[next - 1].term == "of"
    if not (may_be_in_noun(words, next) or class_at(words, next) == :adverb or is_linked) { break }
  }

  false
}

// Where the clause before the pause began. "Think" opens one, in "I think the door was locked".
fn clause_start(words: [Word], at: Int) -> Int {
  for start in reverse 1..at {
    follows_saying = is_verb_of_saying(words[start - 1].term) and is_verb(words, start - 1)
    if class_at(words, start - 1) is :joiner | :conjunction | :relative or follows_saying {
      return start
    }
  }

  0
}

// Whether this auxiliary opens a question, as in "did you" and "which door did you".
fn is_asking(words: [Word], at: Int) -> Bool {
  is_finite_auxiliary(words, at)
    and words.last()?.text == "?"
    and every earlier in clause_start(words, at + 1)..at {
      class_at(words, earlier) is not :subject | :pronoun | :determiner | :auxiliary
    }
}

pub fn has_verb(words: [Word], at: Int) -> Bool {
  any earlier in clause_start(words, at)..at {
    is_verb(words, earlier) and not is_asking(words, earlier)
  }
}

pub fn is_repeated(words: [Word], at: Int) -> Bool {
  any size in 1..=min(2, min(at, words.size - at)) {
    every index in at..at + size {
      words[index].text.equals_no_case_ascii(words[index - size].text)
    }
  }
}

// Whether an aside such as "Yes", "however" or "sort of" ends at the pause, or begins there.
fn is_beside_aside(words: [Word], at: Int) -> Bool {
  pair = (term_at(words, at - 2), term_at(words, at - 1))
  is_alone = class_at(words, at - 2) is :edge | :joiner
  next = words[at..].first_where(word => word.kind != :hedge and not interjections.has(word.term))
  (interjections.has(pair.1) and (is_alone or pair.1 == "yes"))
    or (term_at(words, at - 3) == "," and pair is ("i", "mean") | ("sort" | "kind", "of"))
    or next?.text == ","
    or (interjections.has(words[at].term) and class_at(words, at + 1) is :subject | :determiner)
}

// As in "because | I left", and "did | you leave?".
fn follows_opener(words: [Word], at: Int) -> Bool {
  last = if words[at - 1].term == "not" { at - 2 } else { at - 1 }
  match class_at(words, last) {
    :auxiliary => is_asking(words, last)
    :conjunction | :link => true
    :joiner => words[last].term is "and" | "but" | "or" | "nor"
    :preposition => not has_verb(words, at) and class_at(words, at) != :subject
    // The "that" of "I did that" and "when I saw that" opens nothing.
    :relative => words[last].term != "that"
      or not (is_do(term_at(words, last - 1))
        or class_at(words, last - 1) is :preposition | :link
        or class_at(words, clause_start(words, last) - 1) == :conjunction)
    else => false
  }
}

// As in "the | office", "a busy | night" and "4 | residents", but not "ward 4 | residents".
fn may_run_on_to_noun(words: [Word], at: Int) -> Bool {
  if needs_noun(term_at(words, before(words, at))) {
    return may_be_in_noun(words, at) or class_at(words, at) is :adverb | :pointer
  }

  if titles.has(words[at - 1].text.lower_ascii()) or starts_time(words, at - 1) { return true }
  earlier = class_at(words, before(words, at - 1))
  is_describing = match class_at(words, at - 1) {
    :determiner | :pointer | :relative => true
    :number if words[at].kind == :number => false
    :number => earlier != :name and (earlier != :open or is_verb(words, before(words, at - 1)))
    else => words[at - 1].kind == :hedge
      or (may_be_adjective(words, at - 1)
        and earlier is :determiner | :adjective
        and not may_be_adjective(words, at))
  }

  may_end = has_verb(words, at) or class_at(words, clause_start(words, at)) == :preposition
  is_describing
    and may_be_in_noun(words, at)
    and not (may_end and (starts_clause(words, at) or verbs.is_past(words[at].term)))
}

// As in "Smith, the porter | locked it", where the comma closes a pair.
fn is_in_apposition(words: [Word], at: Int) -> Bool {
  comma = clause_start(words, at) - 1
  if term_at(words, comma) != ","
      or class_at(words, comma + 1) is :subject | :pronoun | :auxiliary {
    return false
  }

  start = clause_start(words, comma)
  not has_verb(words, comma)
    and not interjections.has(words[start].term)
    and class_at(words, start) is :open | :name | :determiner | :subject | :pronoun
}

// As in "I | checked", "did the nurse | check" and "was it | a busy night".
fn is_after_its_subject(words: [Word], at: Int) -> Bool {
  (start, subject, verb) = (clause_start(words, at), before(words, at), after(words, at - 1))
  class = class_at(words, subject)
  if class is :edge | :joiner | :determiner or has_verb(words, at) { return false }
  if class is :subject | :pronoun {
    if is_asking(words, before(words, subject)) { return class_at(words, at) != :subject }
    if class_at(words, verb) is :open | :number { return not starts_clause(words, at) or verb > at }
  }

  // "On the night | did you lock it?" has no subject yet.
  is_lead_in = class_at(words, start) is :preposition | :link
  is_asked_of = any earlier in start..at { is_asking(words, earlier) }
  (is_spelled_as_verb(words, verb) or (is_asked_of and may_be_adjective(words, verb)))
    and not is_lead_in
    and not is_in_apposition(words, at)
}

// As in "was | a busy night" and "did not | check", but not "stopped | looked and listened".
fn is_before_its_object(words: [Word], at: Int) -> Bool {
  (verb, next) = (before(words, at), after(words, at - 1))
  if not is_verb(words, verb) and class_at(words, verb) != :preposition { return false }
  if group_from(words, verb).last >= at { return true }
  if words[at].term is "that" | "what" | "who" | "where" | "why" | "how" | "whether" {
    if is_verb_of_saying(words[verb].term) or words[verb].term.starts_with("ask") { return true }
  }

  // "I was tired | hungry and cold" is a list.
  is_described = is_be(term_at(words, before(words, verb)))
    and verbs.is_participle(words[verb].term)
    and class_at(words, next) is :open | :adjective
  is_second_verb = is_finite_auxiliary(words, next) or verbs.is_past(term_at(words, next))
  not (is_described or is_second_verb or starts_clause(words, at))
}

// As in "gave him | the keys" and "saw nothing | unusual".
fn completes_pronoun(words: [Word], at: Int) -> Bool {
  last = words[at - 1].term
  is_completed = match (class_at(words, at - 1), class_at(words, at)) {
    (:object, :determiner) => verbs_of_giving.has(term_at(words, at - 2))
    (:pronoun, :open | :adjective) => not is_definite_pronoun(last)
      and not is_plural(words[at].term)
      and not verbs.is_past(words[at].term)
    else => false
  }

  is_completed and not starts_clause(words, at)
}

// As in "the keys | in the office" and "it | yesterday", but not "in the hall | in the office".
fn is_before_its_ending(words: [Word], at: Int) -> Bool {
  next = after(words, at - 1)
  if ends_of_times.has(words[at].term) { return not starts_clause(words, at) }
  is_like_adverb = starts_time(words, at)
    or words[at].term == "there"
    or (words[at].term == "this" and ends_of_times.has(term_at(words, at + 1)))
  is_listed = class_at(words, at) == :preposition
    and words[clause_start(words, at)..at].any(word => word.term == words[at].term)
  (is_like_adverb or class_at(words, at) is :preposition | :link | :adverb)
    and class_at(words, before(words, at)) is not :edge | :joiner
    and not needs_noun(words[at - 1].term)
    and not (class_at(words, at - 1) == :adverb and class_at(words, at) == :adverb)
    and not (is_listed or starts_clause(words, at) or verbs.is_past(term_at(words, next)))
}

// Only its comma shows that someone else's words begin in "He said, my shift ends at 9".
fn may_bring_in_speech(words: [Word], at: Int) -> Bool {
  is_own = words[at].term is "to" | "about"
    or (words[at].term == "that" and starts_clause(words, at + 1))
    or (words[at - 1].term == "told" and not is_be(term_at(words, before(words, at - 1))))
    or every later in at..words.size {
      not is_spelled_as_verb(words, later)
        and class_at(words, later) is not :subject | :object
        and words[later].term is not "my" | "our" | "you" | "your"
    }

  not is_own and ends_with_saying(words[..at])
}

pub fn runs_straight_on(words: [Word], at: Int) -> Bool {
  if is_repeated(words, at) or is_beside_aside(words, at) { return false }
  if class_at(words, at) == :joiner or words[at - 1].kind == :mark { return false }

  // "Smith did | not me" mustn't become a denial that Smith did.
  is_contrast = words[at].term == "not"
    and not is_be(words[at - 1].term)
    and not is_spelled_as_verb(words, after(words, at))
  if is_contrast { return false }
  if follows_opener(words, at) or may_run_on_to_noun(words, at) { return true }
  (is_after_its_subject(words, at)
      or is_before_its_object(words, at)
      or completes_pronoun(words, at)
      or is_before_its_ending(words, at))
    and not may_bring_in_speech(words, at)
}

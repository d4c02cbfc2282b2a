// Finds the verbs that carry a tense, which are the only ones that reported speech shifts.
import ../reading/words { Word, term_at }
import ./clause { Clause, Tense, opens_question }
import ./evidence { Verdict, after_joiner, after_noun, has_object, is_finite_auxiliary }
import ./second_person { is_before_infinitive, verdict_after_you, you_before }
import ./verb_groups { group_from, is_modal_need, is_participle, starts_moved_subject }
import ./verbs
import ./vocabulary { after, before, class_at, is_plural, starts_time }

pub data FiniteVerb { at: Int, tense: Tense, is_doubtful: Bool = false }

fn tense_by_spelling(term: Str) -> Tense? {
  is_past = verbs.is_past(term)
  if verbs.is_base(term) {
    return if is_past { :either } else { :present }
  }

  if is_past { return :past }
  if verbs.is_third_person(term) { :present } else { none }
}

// Whatever follows "I" or "she" is a verb, whether or not it's a known one.
fn after_subject(words: [Word], at: Int) -> FiniteVerb? {
  term = term_at(words, at)
  is_singular = term_at(words, before(words, at)) is "he" | "she"
  is_dialect = verbs.is_participle(term) and not verbs.is_base(term)  // "I seen it."
  tense = tense_by_spelling(term) else (if is_dialect { Tense.past } else { Tense.present })
  if tense == :either and is_singular { return FiniteVerb { at, tense: :past } }

  if is_modal_need(words, at) { return FiniteVerb { at, tense } }

  // "We asked that he resign" has no tense, and in "we engineers knew" the verb is still to come.
  if tense == :present and (is_singular != term.ends_with("s") or verbs.is_ing_form(term)) {
    if not (term == "says" or (verbs.is_base(term) and not is_singular)) { return none }
  }

  FiniteVerb { at, tense }
}

// In "which safety checks on the ward he did make", the auxiliary has moved from beside the opening
// phrase. That has no verb, unless a second word such as "who" opens a clause in it.
fn is_in_opening_phrase(words: [Word], at: Int) -> Bool {
  var subject = at + 1
  while subject < words.size and words[subject].order == subject and words[subject].text != "," {
    subject += 1
  }

  if not starts_moved_subject(words, subject) { return false }
  start = words[..at].find_last_where(word => word.text == ",") else 0
  subject == at + 1
    or words[start..at].count(word => class_at(words, word.order) is :relative | :conjunction) <= 1
}

// As in "Which pump failed?", where a verb would be "Which works?".
fn is_thing_asked_for(words: [Word], at: Int) -> Bool {
  if is_in_opening_phrase(words, at) { return true }
  term_at(words, at - 1) is "which" | "what"
    and opens_question(words, at - 1)
    and verbs.is_base(term_at(words, at))
    and any later in at + 1..words.size {
      is_finite_auxiliary(words, later) or verbs.is_past(words[later].term)
    }
}

fn verdict_on(words: [Word], at: Int, tense: Tense, clause: Clause) -> Verdict {
  earlier = before(words, at)
  match class_at(words, earlier) {
    :joiner => after_joiner(words, at, tense, clause)
    :relative if term_at(words, earlier) == "who" => :verb
    :object if clause.has_verb and tense == :present => :no
    :open | :name | :number | :pronoun | :pointer | :relative | :object => {
      after_noun(words, at, tense, clause)
    }
    // A preposition may be left over from an inner clause, as in "the man I spoke to told me".
    :preposition if tense == :past and clause.waiting > 0 and has_object(words, at) => :verb
    else => :no
  }
}

// "Have" and "do" are infinitives in "let them do it" and "to go and have a look".
fn is_bare_auxiliary(words: [Word], at: Int, clause: Clause) -> Bool {
  earlier = class_at(words, before(words, at))
  is_shared = earlier == :joiner
    and clause.last_ending == :infinitive
    and not is_participle(words, after(words, at))
    and term_at(words, at + 1) != "not"
  follows_object =
    earlier == :object or (is_before_infinitive(words, at - 1) and group_from(words, at).last == at)
  term_at(words, at) is "have" | "do" and (is_shared or (follows_object and clause.has_verb))
}

fn verb_at(words: [Word], at: Int, clause: Clause) -> FiniteVerb? {
  term = term_at(words, at)
  if is_finite_auxiliary(words, at) {
    if is_bare_auxiliary(words, at, clause) { return none }
    return FiniteVerb {
      at,
      tense: if term is "was" | "were" | "had" | "did" { :past } else { :present },
    }
  }

  (earlier, class) = (before(words, at), class_at(words, at))
  if starts_time(words, at) or class == :adverb { return none }
  if class_at(words, earlier) == :subject and (class == :open or verbs.is_base(term)) {
    return after_subject(words, at)
  }

  if class is :open | :adjective and you_before(words, at) is some(you) {
    is_doubtful = verdict_after_you(words, you) == :doubtful
    return FiniteVerb { at, tense: after_subject(words, at)?.tense else :present, is_doubtful }
  }

  if class != :open or is_thing_asked_for(words, at) { return none }
  var tense = try tense_by_spelling(term)

  // After a singular subject, the present tense of "put" would be "puts".
  is_singular = class_at(words, earlier) is :name | :open | :pronoun
    and not is_plural(term_at(words, earlier))
    and term_at(words, earlier) != "you"
  is_joined_to_past = class_at(words, earlier) == :joiner and clause.last_tense == :past
  verdict = verdict_on(words, at, tense, clause)
  if tense == :either and (is_singular or is_joined_to_past) { tense = :past }
  if verdict == :no { none } else { FiniteVerb { at, tense, is_doubtful: verdict == :doubtful } }
}

// A doubtful word that the clerk has ruled out is still listed, but leaves its clause in need of a
// verb.
pub fn finite_verbs_given(words: [Word], is_ruled_out: fn(Word) -> Bool) -> List<FiniteVerb> {
  var found = List<FiniteVerb>(), clause = Clause {}, at = 0
  while at < words.size {
    verb = verb_at(words, at, clause)
    if verb is some(listed) { found.push(listed) }
    if verb is some(taken) and not (taken.is_doubtful and is_ruled_out(words[at])) {
      group = group_from(words, at)
      clause.take_verb(words, group, taken.tense)
      at = group.last
    } else if words[at].term == "to" and group_from(words, at).last > at {
      group = group_from(words, at)
      clause.last_ending = group.ending
      at = group.last
    } else {
      clause.pass(words, at)
    }

    at += 1
  }

  found
}

// The verbs as the words alone show them, before the clerk has answered anything.
pub fn finite_verbs(words: [Word]) -> List<FiniteVerb> { finite_verbs_given(words, _ => false) }

pub fn finite_places(words: [Word]) -> List<Int> { finite_verbs(words).map(verb => verb.at) }

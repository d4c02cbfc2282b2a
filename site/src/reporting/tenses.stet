// Moves each finite verb one step back in time. Every rule reads the word as it was spoken.
import ../english/finite_verbs { FiniteVerb, finite_verbs_given }
import ../english/second_person { you_before }
import ../english/verb_groups {
  governed, is_inverted, is_modal_need, is_participle, starts_moved_subject,
}
import ../english/verbs
import ../english/vocabulary { before, class_at }
import ../reading/words { Word, term_at }
import ./doubts { Doubt, Reading }
import ./draft { Answers, Draft }
import ./perfect { put_in_perfect, shift_did, shift_had, shift_was }

// Whether each pronoun, by its position, has become something plural.
pub type Plurals = Map<Int, Bool>

const present_note = "The present moves back to the past"

table past_of_auxiliary(term: Str) -> Str? {
  "has" or "have"   => "had"
  "do" or "does"    => "did"
  "will" or "shall" => "would"
  "can"             => "could"
  "may"             => "might"
  else              => none
}

// The position of the pronoun that's the whole subject of the verb at `at`, if one is.
fn pronoun_subject(words: [Word], at: Int) -> Int? {
  if is_inverted(words, at) { return at + 1 }
  earlier = before(words, at)
  if starts_moved_subject(words, earlier) { return earlier }
  if words[at].term == "am" { return words[..at].find_last_where(word => word.term == "i") }
  if you_before(words, at) is some(you) and term_at(words, you + 1) is not "and" | "or" {
    return you
  }

  if class_at(words, earlier) == :joiner {
    return words[..at].find_last_where(word => word.term is "we" | "you")
  }

  // In "Smith and I are" and "some of you are", it's only a part of the subject.
  is_part = class_at(words, earlier - 1) == :preposition
    or (term_at(words, earlier) == "i"
      and term_at(words, earlier - 1) is "and" | "or" | "nor"
      and words[at].term == "are")
    or (term_at(words, earlier - 1) == "and" and class_at(words, earlier - 2) is :name | :subject)
  if is_part { none } else { earlier }
}

// "We are" becomes "the Trust was" or "they were", so the verb follows what its subject became.
fn was_or_were(words: [Word], at: Int, plurals: Plurals) -> Str {
  term = words[at].term
  as_spoken = term == "are" or term_at(words, at - 1) == "they"
  subject = if term == "is" { none } else { pronoun_subject(words, at) }
  is_plural = plurals.get(subject else -1) else as_spoken
  if is_plural { "were" } else { "was" }
}

// "'s" is short for "is" or "has", and "'d" for "would" or "had".
fn shift_contraction(edit draft: Draft, words: [Word], at: Int, plurals: Plurals) {
  verb = governed(words, at)
  term = term_at(words, verb)
  is_would = words[at].term == "'d"
  other = if is_would { "would" } else { was_or_were(words, at, plurals) }
  may_lack = term == "no" and term_at(words, before(words, at)) is "he" | "she"
  could_be_had = is_participle(words, verb) or if is_would { term == "better" } else { may_lack }
  must_be_had = if is_would { not verbs.is_base(term) } else { term is "been" | "got" | "had" }
  if not could_be_had or must_be_had {
    return draft.replace(at, if could_be_had { "had" } else { other }, :tense, present_note)
  }

  readings: List<Reading> = [
    Reading { meaning: :past, text: "had", note: "As in “had {term}”" },
    Reading { meaning: :present, text: other, note: "As in “{other} {term}”" },
  ]

  draft.ask(words, at, Doubt { question: "What is this short for?", readings }, :tense)
}

// "Must not" and "must have" would change their meaning with "had to".
fn shift_must(edit draft: Draft, words: [Word], at: Int) {
  verb = governed(words, at)
  if verb > at + 1 or term_at(words, verb) == "have" { return }
  readings: List<Reading> = [
    Reading { meaning: :obligation, text: "had to", note: "It was necessary" },
    Reading { meaning: :unchanged, text: "must", note: "It still is, or it’s a deduction" },
  ]

  draft.ask(words, at, Doubt { question: "What kind of “must” is this?", readings }, :tense)
}

fn shift_auxiliary(edit draft: Draft, words: [Word], at: Int, plurals: Plurals) {
  match words[at].term {
    "am" | "is" | "are" => draft.replace(at, was_or_were(words, at, plurals), :tense, present_note)
    "was" | "were" => shift_was(edit draft, words, at)
    "had" => shift_had(edit draft, words, at)
    "did" => shift_did(edit draft, words, at)
    "'s" | "'d" => shift_contraction(edit draft, words, at, plurals)
    "must" => shift_must(edit draft, words, at)
    else => if past_of_auxiliary(words[at].term) is some(past) {
      draft.replace(at, past, :tense, "“{words[at].term}” moves back to “{past}”")
    }
  }
}

fn readings_of(verb: FiniteVerb, term: Str) -> List<Reading> {
  var readings = List<Reading>()
  if verb.tense != :present {
    text = "had {verbs.participle_of_past(term)}"
    readings.push(Reading { meaning: :past, text, note: "Something that happened" })
  }

  if verb.tense != :past {
    text = verbs.past_of(verbs.base_of(term))
    readings.push(Reading { meaning: :present, text, note: "Something that happens" })
  }

  if term is "lie" | "lies" {
    readings.push(Reading { meaning: :untruth, text: "lied", note: "Not telling the truth" })
  }

  if verb.is_doubtful {
    readings.push(Reading { meaning: :unchanged, text: term, note: "A thing or a description" })
  }

  readings
}

fn shift_main_verb(edit draft: Draft, words: [Word], verb: FiniteVerb) {
  term = words[verb.at].term
  is_used_to = term == "used" and term_at(words, verb.at + 1) == "to"
  if is_used_to or is_modal_need(words, verb.at) { return }
  readings = readings_of(verb, term)
  meaning = if readings is [only] {
    some(only.meaning)
  } else {
    draft.ask(words, verb.at, Doubt { question: "How is “{term}” used here?", readings }, :tense)
  }

  if meaning == :past {
    put_in_perfect(edit draft, words, verb.at, verbs.participle_of_past(term))
  } else if meaning == :present {
    draft.replace(verb.at, verbs.past_of(verbs.base_of(term)), :tense, present_note)
  }
}

// In "if I knew, I would say", the past tense marks a supposition. "If she had known" would turn it
// into a statement about the past.
fn is_supposed(words: [Word], clause_start: Int, at: Int) -> Bool {
  opening = words[clause_start..at]
  if opening.any(word => word.term is "wish" | "wishes") { return true }
  has_would = any modal in 0..words.size {
    words[modal].term is "would" | "could" | "might" | "'d"
      and term_at(words, governed(words, modal)) != "have"
  }

  is_subjunctive = words[at].term == "were"
    and term_at(words, at - 1) is "i" | "he" | "she" | "it"
    and term_at(words, at - 2) != "and"
  is_subjunctive or (has_would and opening.any(word => word.term is "if" | "unless"))
}

// Whether the clerk has said that a doubtful word isn't a verb.
pub fn rules_out(answers: Answers, word: Word) -> Bool { answers.get(word.at) == :unchanged }

// The verbs in the light of the clerk's answers.
pub fn verbs_to_shift(draft: Draft, words: [Word]) -> List<FiniteVerb> {
  finite_verbs_given(words, word => rules_out(draft.answers, word))
}

pub fn shift_tenses(edit draft: Draft, words: [Word], plurals: Plurals) {
  var clause_start = 0
  for verb in verbs_to_shift(draft, words) {
    is_left = verb.tense == :past and is_supposed(words, clause_start, verb.at)
    clause_start = verb.at
    if is_left { continue }
    if class_at(words, verb.at) == :auxiliary {
      shift_auxiliary(edit draft, words, verb.at, plurals)
    } else {
      shift_main_verb(edit draft, words, verb)
    }
  }
}

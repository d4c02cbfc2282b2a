// Finds where the subject ends in a question such as "Was | the night manager | told?". It gives up
// when that isn't clear, since a wrong guess would scramble the sentence.
import ../reading/day_words { is_part_of_day }
import ../reading/words { Word, term_at }
import ./clause { is_verb_of_saying }
import ./demonstratives { stands_alone }
import ./evidence { has_object }
import ./finite_verbs { finite_verbs }
import ./second_person { may_be_bare_verb, may_open_clause, verb_of, verdict_after_you }
import ./verb_groups { is_infinitive, is_inverted, is_participle, starts_moved_subject }
import ./verbs
import ./vocabulary { after, before, class_at, is_have, is_linking, starts_time }

fn is_pointer(words: [Word], at: Int) -> Bool {
  class_at(words, at) == :pointer or term_at(words, at) == "that"
}

fn follows_noun(words: [Word], at: Int, start: Int) -> Bool {
  noun = before(words, at)
  if noun < start { return false }
  if is_pointer(words, noun) { return class_at(words, at + 1) != :open }
  class_at(words, noun) is :open | :name | :number | :pronoun | :subject | :object
}

// A simple subject stops before any punctuation or inner clause.
pub fn limit_of(words: [Word], start: Int) -> Int {
  for at in start + 1..words.size {
    is_joined = words[at].term is "and" | "or" or words[at - 1].term is "and" | "or"
    is_boundary = class_at(words, at) is :joiner | :relative | :conjunction | :link
      or may_open_clause(words, at)
    if is_boundary and not is_joined { return at }
  }

  words.size
}

fn first_after_noun(words: [Word], start: Int, test: fn(Int) -> Bool) -> Int? {
  for at in start + 1..limit_of(words, start) {
    if test(at) and follows_noun(words, at, start) { return at }
  }

  none
}

fn end_before_infinitive(words: [Word], start: Int) -> Int? {
  verb = try first_after_noun(words, start, at => is_infinitive(words, at))
  is_pronoun = verb == start + 1 and class_at(words, start) == :pronoun
  if is_pronoun or not is_infinitive(words, verb + 1) { return before(words, verb) + 1 }

  // Either of two words could be the verb, as in "Did the pump test fail?".
  is_second = has_object(words, verb + 1) and words[verb].term is not "help" | "let" | "make"
  if is_second or words[verb + 1].term == "be" { verb + 1 } else { none }
}

fn end_before_complement(words: [Word], start: Int, question_word: Str) -> Int? {
  complement = first_after_noun(words, start, at => {
    is_participle(words, at)
      or verbs.is_ing_form(words[at].term)
      or words[at].term == "being"
      or class_at(words, at) is :adjective | :determiner
  })

  if complement is some(at) { return before(words, at) + 1 }
  limit = limit_of(words, start)
  if question_word is "who" | "what" | "which" {
    return if class_at(words, limit - 1) == :preposition { limit - 1 } else { limit }
  }

  place = first_after_noun(words, start, at => {
    class_at(words, at) is :preposition | :adverb and words[at].term != "of"
      or words[at].term == "there"
  })

  // In "Was the pump faulty on Monday?", "faulty" might as well be part of the subject.
  if place is some(at) {
    return if class_at(words, at - 2) == :open and at - 2 >= start { none } else { at }
  }

  if question_word is "where" | "when" | "how" { return limit }
  if follows_noun(words, limit - 1, start) { before(words, limit - 1) + 1 } else { none }
}

// In "Was the cost £4 million?" and "Was that Jo Smith?", what's asked about may begin before
// `end`.
fn may_cut_answer(words: [Word], start: Int, end: Int) -> Bool {
  has_verb = is_participle(words, after(words, end - 1))
    or verbs.is_ing_form(term_at(words, after(words, end - 1)))
  if has_verb or end == limit_of(words, start) { return false }
  is_cut =
    (class_at(words, end - 1), class_at(words, end)) is (:number, :number | :name) | (:name, :name)
  is_cut or any at in start + 1..end {
    class_at(words, at) is :number | :name
      and (class_at(words, at - 1) == :open or is_pointer(words, at - 1))
  }
}

// In "Was that last Friday difficult?", the day at `end` belongs to the subject. In "Was that last
// Friday at noon?", it's what is asked.
fn may_cut_off_day(words: [Word], start: Int, end: Int) -> Bool {
  is_pointed_at = is_pointer(words, end - 1) or term_at(words, end - 1) == "one"
  if not is_pointed_at or not starts_time(words, end) { return false }
  has_noun = class_at(words, end + 1) == :determiner or is_part_of_day(term_at(words, end + 2))
  var rest = after(words, if has_noun { end + 2 } else { end + 1 })
  if class_at(words, rest) == :preposition {
    rest = after(words, if class_at(words, rest + 1) == :determiner { rest + 2 } else { rest + 1 })
  }

  term_at(words, rest) == "so"
    or (rest < limit_of(words, start) and class_at(words, rest) != :joiner)
}

// In "Who did it?" and "Who was there?", the question word is the subject.
pub fn may_ask_for_subject(question_word: Str) -> Bool {
  question_word is "who" | "what" | "which" | "whose" | "many"
}

// Returns the position just after the subject that begins at `start`. `question_word` is "" in a
// question that takes a yes or a no.
pub fn subject_end(words: [Word], auxiliary: Str, start: Int, question_word: Str) -> Int? {
  term = term_at(words, start)
  may_be_asked_for = may_ask_for_subject(question_word)
  is_pronoun = class_at(words, start) == :subject
    or (term is "you" | "it" and (is_linking(auxiliary) or not may_be_asked_for))
    or (term == "you" and not is_have(auxiliary) and may_be_bare_verb(words, after(words, start)))
    or (term == "there" and not may_be_asked_for)
  if is_pronoun and term_at(words, start + 1) is not "and" | "or" { return start + 1 }
  is_verb = is_infinitive(words, start) or is_participle(words, start) or verbs.is_ing_form(term)
  can_begin = match class_at(words, start) {
    :open => not is_verb and not (may_be_asked_for and is_linking(auxiliary))
    :determiner | :name | :number | :pointer | :pronoun | :subject => term != "there"
    else => term == "that"
  }

  if not can_begin { return none }
  if is_linking(auxiliary) {
    if stands_alone(words, start) { return start + 1 }
    end = try end_before_complement(words, start, question_word)
    if may_cut_off_day(words, start, end) { return none }
    return if not may_be_asked_for and may_cut_answer(words, start, end) { none } else { end }
  }

  if not is_have(auxiliary) { return end_before_infinitive(words, start) }
  before(words, try first_after_noun(words, start, at => is_participle(words, at))) + 1
}

// Whether the "you" at `at` is a subject, as in "he said you left", and not as in "he saw you
// leave".
pub fn is_subject(words: [Word], at: Int, is_ruled_out: fn(Word) -> Bool) -> Bool {
  if starts_moved_subject(words, at) { return true }
  match verdict_after_you(words, at) {
    :verb => return true
    :doubtful => return verb_of(words, at) is some(verb) and not is_ruled_out(words[verb])
    :no => {}
  }

  earlier = before(words, at)
  class = class_at(words, earlier)
  if class == :preposition and term_at(words, earlier) != "out" { return false }
  if class == :auxiliary and is_inverted(words, earlier) { return true }
  verb = finite_verbs(words).first_where(it => it.at > at)?.at else return false
  next = after(words, at)
  if verb == next { return true }

  // Something comes before its verb, as in "you and Smith left" and "you, as manager, knew".
  opens_clause = class is :edge | :relative | :conjunction | :link
    or (class == :joiner and term_at(words, earlier) is not "and" | "or")
  if opens_clause { return term_at(words, earlier) is not "than" | "as" }
  term_at(words, next) is "and" | "or"
    and verb > next + 1
    and (class == :joiner or is_verb_of_saying(term_at(words, earlier)))
    and verbs.any_base_of(term_at(words, earlier)) is not "tell" | "warn" | "assure" | "promise"
}

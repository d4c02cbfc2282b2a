// Weighs whether a word such as "checks" or "damaged" is its clause's verb, by the words round it.
import ../reading/kinds { word_set }
import ../reading/words { Word, term_at }
import ./clause { Clause, Tense, is_verb_of_saying }
import ./second_person { is_used_as_verb, opens_clause }
import ./verbs
import ./vocabulary { after, before, class_at, is_plural }

pub type Verdict = verb | doubtful | no

// These are seldom nouns, and their participles seldom follow a noun.
const plainly_verbs = word_set("""
  seem appear remain become happen occur arrive die fail exist belong depend agree apologise reply
  respond resign refuse complain say think believe know want decide try begin continue
  """)

// "This morning" says when, and is no verb's object.
const times_after_this = word_set("morning afternoon evening week month year time")

fn is_plainly_verb(term: Str) -> Bool { plainly_verbs.has(verbs.any_base_of(term)) }

// "Wrote" and "went" can be nothing but a past tense.
pub fn is_only_past(term: Str) -> Bool {
  verbs.is_past(term) and not verbs.is_participle(term) and not verbs.is_base(term)
}

pub fn has_object(words: [Word], at: Int) -> Bool {
  next = term_at(words, at + 1)
  match class_at(words, at + 1) {
    :determiner | :object => true
    :pronoun if opens_clause(words, at + 1) =>
      is_verb_of_saying(term_at(words, at)) or is_used_as_verb(words, at)
    :pronoun => next != "there"
    :pointer => next is "this" | "these" and not times_after_this.has(term_at(words, at + 2))
    :name => term_at(words, at) is not "called" | "named" | "dated" | "marked" | "headed"
    :subject | :relative => is_verb_of_saying(term_at(words, at))
    else => false
  }
}

pub fn is_finite_auxiliary(words: [Word], at: Int) -> Bool {
  term = term_at(words, at)
  earlier = class_at(words, at - 1)
  if class_at(words, at) != :auxiliary or term is "be" | "been" | "being" | "having" {
    return false
  }

  if term == "am" { return earlier != :number }
  is_noun = earlier is :determiner | :adjective or term_at(words, at - 1) is "at" | "of" | "free"
  not (term is "will" | "can" | "must" | "might" and is_noun)
}

fn follows_noun(words: [Word], at: Int) -> Bool {
  class_at(words, before(words, at)) is :open | :name | :number
}

// Looks for a rival verb in the rest of the clause. Clauses that enclose it need verbs too, so that
// many are passed over.
fn rival_after(words: [Word], start: Int, clause: Clause) -> Verdict {
  var sure = 0, found = Verdict.no
  for at in start + 1..words.size {
    if class_at(words, at) is :relative | :conjunction | :link | :joiner { break }
    if opens_clause(words, at) { break }
    term = term_at(words, at)
    earlier = before(words, at)
    if class_at(words, earlier) == :auxiliary or term_at(words, earlier) == "to" { continue }
    is_verb_form = verbs.is_past(term) or verbs.is_base(term) or verbs.is_third_person(term)
    could_be = is_verb_form and follows_noun(words, at)
    is_sure = could_be and (has_object(words, at) or is_plainly_verb(term) or is_only_past(term))
    if is_sure or is_finite_auxiliary(words, at) {
      sure += 1
    } else if could_be and (verbs.is_past(term) or (verbs.is_base(term) and earlier == start)) {
      found = :doubtful
    }
  }

  if sure >= max(1, clause.waiting) { :verb } else if sure > 0 { :no } else { found }
}

fn unless_rivalled(words: [Word], at: Int, clause: Clause) -> Verdict {
  match rival_after(words, at, clause) {
    :verb => :no
    :doubtful => :doubtful
    :no => :verb
  }
}

fn past_after_noun(words: [Word], at: Int, clause: Clause) -> Verdict {
  term = term_at(words, at)
  next = class_at(words, at + 1)
  if class_at(words, at - 1) is :number | :pointer and next == :open { return :no }
  if has_object(words, at) or is_plainly_verb(term) { return :verb }
  if is_verb_of_saying(term) and next != :preposition { return :verb }
  if term is "stopped" | "started" | "kept" and verbs.is_ing_form(term_at(words, at + 1)) {
    return :verb
  }

  if term_at(words, at + 1) == "by" or next == :name { return :no }
  verdict = unless_rivalled(words, at, clause)

  // In "I saw a van and a car parked outside", nothing calls for another verb.
  is_uncalled_for = clause.waiting == 0 and not clause.has_verb and not clause.is_preamble
  if verdict == :verb and is_uncalled_for { :doubtful } else { verdict }
}

fn present_after_noun(words: [Word], at: Int, clause: Clause) -> Verdict {
  term = term_at(words, at)
  if term_at(words, at + 1) is "of" | "are" | "were" { return :no }
  if has_object(words, at) or is_plainly_verb(term) { return :verb }
  if clause.is_preamble { return :no }
  verdict = unless_rivalled(words, at, clause)
  is_called_for = clause.waiting > 0 and not clause.has_verb
  if verdict == :no or (not is_called_for and clause.last_tense == :past) { return :no }
  starts_relative = class_at(words, at + 1) == :relative or opens_clause(words, at + 1)
  if is_called_for and not starts_relative { verdict } else { :doubtful }
}

// Whether the noun or pronoun before a present tense could be its subject.
fn agrees(words: [Word], at: Int) -> Bool {
  subject = before(words, at)
  term = term_at(words, subject)
  is_many = is_plural(term) or term is "you" | "these" | "those" | "some" | "many" | "them" | "us"

  // A number counts the noun in "my 2 notes", but is a part of the subject in "pump 4 leaks".
  is_count =
    class_at(words, subject) == :number and class_at(words, subject - 1) is not :open | :name
  if is_count and not has_object(words, at) { return false }

  // In "one of the pumps leaks", the nearest noun isn't the subject.
  is_compound = any earlier in 0..subject {
    class_at(words, earlier) == :preposition or words[earlier].term == "and"
  }

  if class_at(words, subject) == :relative or (is_compound and has_object(words, at)) {
    return true
  }

  if verbs.is_third_person(term_at(words, at)) { is_compound or not is_many } else { is_many }
}

pub fn after_noun(words: [Word], at: Int, tense: Tense, clause: Clause) -> Verdict {
  if is_only_past(term_at(words, at)) { return :verb }
  if clause.waiting == 0 and not clause.may_open { return :no }
  if tense != :present { return past_after_noun(words, at, clause) }
  if agrees(words, at) { present_after_noun(words, at, clause) } else { :no }
}

// For a word that follows "and" or a comma, and so may share an earlier verb's subject.
pub fn after_joiner(words: [Word], at: Int, tense: Tense, clause: Clause) -> Verdict {
  term = term_at(words, at)
  next = class_at(words, at + 1)
  if is_only_past(term) { return :verb }
  if term_at(words, at + 1) is "by" | "of" or class_at(words, after(words, at)) == :auxiliary {
    return :no
  }

  is_clear = has_object(words, at) or is_plainly_verb(term)

  // The main verb may come after an aside, as in "The pump, which was old, leaked".
  if clause.waiting > 0 and words[..at].count(word => word.text == ",") > 1 {
    return if is_clear { :verb } else { unless_rivalled(words, at, clause) }
  }

  if clause.last_tense is none { return :no }
  match (clause.last_ending, tense) {
    (:infinitive, :present | :either) | (:perfect, :past | :either) => :no
    _ if is_clear => :verb
    (:finite, :past | :either) if next != :open and clause.last_tense == :past => :verb
    (:finite | :linking | :infinitive, :past) => :doubtful
    (:finite, :present) if clause.last_tense == :present and next != :joiner => :doubtful
    else => :no
  }
}

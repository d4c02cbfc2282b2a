// "You" is spelled the same as a subject and as an object. This tells "the statement you made" from
// "keep you informed", by the words on each side.
import ../reading/kinds { word_set }
import ../reading/words { Word, term_at }
import ./asides { past_asides }
import ./evidence { Verdict, is_finite_auxiliary, is_only_past }
import ./nouns { is_also_noun }
import ./verb_groups { Group, group_from }
import ./verbs
import ./vocabulary { after, before, class_at, is_be, is_do, is_modal, is_plural, starts_time }

// Both lists can take "that", but only the second is often followed by a person.
const of_facts = """
  accept acknowledge add admit agree allege announce anticipate appear argue ascertain assert assume
  bet calculate certify claim clarify comment complain concede conclude confess confirm contend decide
  deduce demonstrate determine disagree disclose dispute emerge emphasise ensure establish estimate
  explain gather guess happen highlight hope imply indicate infer insist learn maintain matter note
  predict presume pretend propose protest read realise realize reckon regret remark repeat reply
  respond reveal say seem sense state stress submit suggest suppose swear testify think transpire
  verify
  """

const of_people = """
  appreciate believe check consider declare deny discover doubt expect fear feel find follow forget
  guarantee hear identify imagine know mean mention notice observe promise prove recall recognise
  recognize recollect recommend record remember report see show suspect trust understand wish worry
  write
  """

const verbs_taking_that = verbs.forms_of("{of_facts} {of_people}")
const verbs_of_people = verbs.forms_of(of_people)

// As in "saw you leave".
pub const verbs_before_infinitive =
  verbs.forms_of("feel hear help let make notice observe see watch")

// As in "offered you help".
pub const verbs_of_giving = verbs.forms_of("""
  afford allocate allow ask assign award bring buy call cause cost deny earn email find get give grant
  guarantee hand issue leave lend loan offer owe pay promise refuse save send show spare teach tell
  text wish write
  """)

const gifts =
  word_set("help leave work support notice cover pay care respect trouble concern worry")

// As in "found you injured".
const verbs_of_finding = verbs.forms_of("consider declare find leave report see")

const states = word_set("""
  assaulted attacked collapsed confused distressed dressed exhausted frightened injured involved
  locked qualified seated shocked slumped stranded stuck tired trapped worried
  """)

// Nobody is seen or helped to do these.
const verbs_of_state = word_set("need want know own require receive")

const adjectives_in_ing = word_set("interesting surprising concerning striking troubling puzzling")

// These aren't nouns, though they have no class of their own.
const like_prepositions = word_set("""
  like unlike opposite alongside beneath underneath toward past round amongst besides versus nearest
  """)

// Nor are these verbs.
const like_adverbs = word_set("""
  well better best more less enough alone back away home earlier anyway nevertheless please sir madam
  either neither each people instead otherwise afterward thereafter meanwhile nonetheless overnight
  """)

// The last word of a longer subject, as in "you two", "you and Smith" and "you, as manager,".
fn last_of_subject(words: [Word], you: Int) -> Int {
  if term_at(words, you + 1) == "," {
    return you + 2 + (words[you + 2..].find_where(word => word.text == ",") else return you)
  }

  is_joined = term_at(words, you + 1) is "and" | "or"
    and (class_at(words, you + 2) is :name | :determiner | :pronoun
      or term_at(words, you + 2) == "i")
  var last = if is_joined { you + 2 } else { you }
  while class_at(words, last) is :determiner | :adjective
      or class_at(words, last + 1) == :number
      or like_adverbs.has(term_at(words, last + 1))
      or (is_joined
        and class_at(words, last + 1) is :name | :open
        and not is_known_verb(words, last + 1)) {
    last += 1
  }

  last
}

// Whether its spelling shows that it can be the verb of "you".
fn is_known_verb(words: [Word], at: Int) -> Bool {
  term = term_at(words, at)
  if is_finite_auxiliary(words, at) { return term is not "am" | "is" | "has" | "does" | "'s" }
  verbs.is_past(term) or (verbs.is_base(term) and not starts_time(words, at))
}

// Whether it could be a verb with no ending, even if it's not a known one.
pub fn may_be_bare_verb(words: [Word], at: Int) -> Bool {
  term = term_at(words, at)
  is_other_word = is_plural(term)
    or verbs.is_past(term)
    or verbs.is_ing_form(term)
    or like_adverbs.has(term)
    or like_prepositions.has(term)
  class_at(words, at) == :open and not is_other_word
}

// The word that's its verb, if it's a subject.
pub fn verb_of(words: [Word], you: Int) -> Int? {
  last = last_of_subject(words, you)
  at = if term_at(words, last) == "," { after(words, last) } else { try past_asides(words, last) }
  if is_known_verb(words, at) { return at }
  if last == you and may_be_bare_verb(words, at) { at } else { none }
}

// "Her" is left out, since it may be an object, as in "let her help you".
fn has_article(words: [Word], at: Int) -> Bool {
  class_at(words, at - 1) == :determiner and term_at(words, at - 1) != "her"
}

// Whether the word before a "you" is a verb, and not a noun or an adjective.
pub fn is_used_as_verb(words: [Word], at: Int) -> Bool {
  (term, earlier) = (term_at(words, at), before(words, at))
  lead = term_at(words, earlier)
  if has_article(words, at)
      or adjectives_in_ing.has(term) and class_at(words, earlier) == :auxiliary {
    return false
  }

  if class_at(words, earlier) == :subject or lead == "who" { return true }
  if group_from(words, earlier) == Group { last: at, ending: :passive } { return false }
  if is_be(lead) and verbs.is_ing_form(term) { return class_at(words, earlier - 1) != :edge }
  if (is_modal(lead) or is_do(lead) or lead == "to") and verbs.is_base(term) { return true }
  is_verb_form = verbs.is_base(verbs.any_base_of(term))
    or verbs.is_past(term)
    or verbs.is_participle(term)
    or verbs.is_ing_form(term)
    or verbs_taking_that.has(term)
    or verbs_of_giving.has(term)
  is_verb_form and not is_also_noun(term)
}

fn subject_of(words: [Word], verb: Int) -> Str {
  var subject = before(words, verb)
  while class_at(words, subject) == :auxiliary { subject = before(words, subject) }
  term_at(words, subject)
}

// "I see you work there" and "it shows you work there" can be read either way, but "I saw you work
// there" can't.
fn may_take_present(words: [Word], verb: Int) -> Bool {
  (term, lead) = (term_at(words, verb), term_at(words, before(words, verb)))
  is_present = verbs.is_third_person(term)
    or (verbs.is_base(term) and lead is not "did" | "to" and not is_modal(lead))
  is_present
    and verbs_taking_that.has(term)
    and (verbs.base_of(term) is not "see" | "hear" or subject_of(words, verb) is "i" | "we")
}

// In the next two, the word at `next` may only complete the verb at `lead`, whose object is "you".
fn on_present(words: [Word], lead: Int, next: Int) -> Verdict {
  (verb, term) = (term_at(words, lead), term_at(words, next))
  is_gift = verbs_of_giving.has(verb) and gifts.has(term)
  is_infinitive = verbs_before_infinitive.has(verb) and not verbs_of_state.has(term)
  if not is_gift and not is_infinitive { return :verb }
  if is_gift and class_at(words, next + 1) is :joiner | :auxiliary { return :no }
  if may_take_present(words, lead) { :doubtful } else { :no }
}

fn on_participle(words: [Word], lead: Int, next: Int) -> Verdict {
  (verb, follower) = (term_at(words, lead), class_at(words, next + 1))
  has_object = follower is :determiner | :object | :pronoun | :name | :open | :number
  if verbs_of_finding.has(verb) and states.has(term_at(words, next)) {
    return if has_object { :doubtful } else { :no }
  }

  // As in "saw you pushed" and "denied you paid leave", but not "the log shows you left work".
  base = verbs.any_base_of(verb)
  is_giving = verbs_of_giving.has(verb)
    and is_used_as_verb(words, lead)
    and (base != "show" or subject_of(words, lead) is "i" | "we" | "he" | "she" | "they")
  is_either = (base is "see" | "find" and not has_object) or (is_giving and follower == :open)
  if is_either { :doubtful } else { :verb }
}

fn after_open_word(words: [Word], lead: Int, you: Int, next: Int) -> Verdict {
  (term, next_term) = (term_at(words, lead), term_at(words, next))
  if like_prepositions.has(term) { return :no }
  is_verb = is_used_as_verb(words, lead)
  if has_article(words, lead) or (not is_verb and class_at(words, lead - 1) == :adjective) {
    return :verb
  }

  // Nobody says "you saw you" for "you saw yourself".
  if subject_of(words, lead) == "you" { return :verb }
  if is_verb and not verbs_taking_that.has(term) { return :no }

  // As in "followed you everywhere", "proved you correct" and "show you two signed copies".
  is_plain = is_known_verb(words, next)
    and class_at(words, next) != :adjective
    and class_at(words, you + 1) != :number
    and term_at(words, you + 1) != ","
  if is_verb and verbs_of_people.has(term) and not is_plain { return :no }
  if verbs_of_giving.has(term) and not is_known_verb(words, next) { return :no }
  is_helper = class_at(words, next) == :auxiliary and group_from(words, next).last > next
  if is_helper or is_only_past(next_term) { return :verb }
  if verbs.is_base(next_term) {
    on_present(words, lead, next)
  } else {
    on_participle(words, lead, next)
  }
}

// Whether the word at `at` is a "you" whose neighbours show that a verb of its own follows. Where
// they don't, as after "and" or "when", the rest of the sentence may still.
pub fn verdict_after_you(words: [Word], at: Int) -> Verdict {
  if term_at(words, at) != "you" { return :no }
  next = verb_of(words, at) else return :no
  lead = before(words, at)
  verdict: Verdict = match class_at(words, lead) {
    _ if term_at(words, at - 1) is "all" | "likely" | "unlikely" | "out" | "that" => :verb
    :name | :number | :pronoun | :pointer | :object | :determiner | :adjective => :verb
    :open => after_open_word(words, lead, at, next)
    // As in "the truth is you left", and not as in "it was you".
    :auxiliary if term_at(words, lead) is "is" | "was" or term_at(words, lead - 1) == "chances" => {
      if class_at(words, before(words, lead)) is :open | :auxiliary { :verb } else { :no }
    }
    else => :no
  }

  if verdict == :verb and not is_known_verb(words, next) { :doubtful } else { verdict }
}

// The position of the "you" whose verb is at `verb`, if one's is.
pub fn you_before(words: [Word], verb: Int) -> Int? {
  you = try words[..verb].find_last_where(word => word.term == "you")
  if verb_of(words, you) == verb and verdict_after_you(words, you) != :no { you } else { none }
}

// Whether "I", "you", "he", "she", "we" or "they" surely opens a clause here.
pub fn opens_clause(words: [Word], at: Int) -> Bool {
  class_at(words, at) == :subject or verdict_after_you(words, at) == :verb
}

pub fn may_open_clause(words: [Word], at: Int) -> Bool {
  class_at(words, at) == :subject or verdict_after_you(words, at) != :no
}

pub fn is_you_after_noun(words: [Word], at: Int) -> Bool {
  term_at(words, at) == "you"
    and class_at(words, at - 1) is :open | :name | :pronoun
    and not like_prepositions.has(term_at(words, at - 1))
    and not is_used_as_verb(words, at - 1)
}

// As in "let you have it".
pub fn is_before_infinitive(words: [Word], at: Int) -> Bool {
  term_at(words, at) == "you"
    and verbs_before_infinitive.has(term_at(words, at - 1))
    and verdict_after_you(words, at) == :no
}

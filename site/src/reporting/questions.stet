// Puts a simple question into the order of a statement: "Why did you go?" into "why you did go".
import ../english/demonstratives { is_demonstrative, may_have_swallowed }
import ../english/evidence { is_finite_auxiliary }
import ../english/nouns { deeds, is_doer }
import ../english/opening_phrases { leads_pronoun, may_have_later_subject, verb_after_phrase }
import ../english/run_on { may_be_subject, starts_with_clause, subject_runs_on }
import ../english/subjects { may_ask_for_subject, subject_end }
import ../english/verb_groups { is_helping_do, is_infinitive }
import ../english/verbs
import ../english/vocabulary { after, class_at, is_be, is_do, is_have, is_linking }
import ../reading/contractions { term_of }
import ../reading/day_words { is_day_word }
import ../reading/kinds { word_set }
import ../reading/words { Word, term_at }
import ./draft { Draft }
import ./perfect { verbs_helped_by }

// The words from `auxiliary` up to `subject` change places with those from `subject` up to `end`.
pub data Inversion { auxiliary: Size, subject: Size, end: Size } where auxiliary <= subject <= end

// `start` is where the question proper begins, after any "If so,".
pub data Question { start: Int, is_yes_or_no: Bool, inversion: Inversion? = none }

pub fn is_question(words: [Word]) -> Bool {
  last_word = words.find_last_where(word => word.kind != :mark) else -1
  words[last_word + 1..].any(word => word.text == "?")
}

pub fn is_question_word(term: Str) -> Bool {
  term is "who" | "whom" | "whose" | "what" | "which" | "when" | "where" | "why" | "how"
}

pub fn after_negative(words: [Word], auxiliary: Int) -> Int {
  if term_at(words, auxiliary + 1) == "not" { auxiliary + 2 } else { auxiliary + 1 }
}

// Whether there's a second question or a tag, as in "…, and did you reply?" or "…, didn't you?".
fn asks_again(words: [Word], from: Int) -> Bool {
  any at in from..words.size {
    is_finite_auxiliary(words, at)
      and (class_at(words, at - 1) == :joiner or is_question_word(term_at(words, at - 1)))
      and class_at(words, after_negative(words, at)) is :subject | :pronoun | :determiner | :name
  }
}

fn inversion_at(words: [Word], auxiliary: Int, question_word: Str) -> Inversion? {
  subject = after_negative(words, auxiliary)
  var end = try subject_end(words, words[auxiliary].term, subject, question_word)

  // The auxiliary mustn't come between "a week ago" and the day that it's counted from.
  if term_at(words, end - 1) == "ago" {
    if term_at(words, end) is "last" | "next" { return none }
    if is_day_word(term_at(words, end)) { end += 1 }
  }

  Inversion { auxiliary, subject, end }
}

// The auxiliary that follows a phrase such as "how many of them".
fn auxiliary_after(words: [Word], question_word: Int) -> Int? {
  for at in question_word + 1..words.size {
    if is_finite_auxiliary(words, at) { return at }
    is_verb = verbs.is_past(words[at].term) or class_at(words, at) is :subject | :determiner
    if is_verb or class_at(words, at) == :joiner { break }
  }

  none
}

// After a phrase such as "which of the notes", only a pronoun is surely the subject.
fn inversion_after_phrase(words: [Word], at: Int, question_word: Str) -> Inversion? {
  auxiliary = try verb_after_phrase(words, at)
  if not is_finite_auxiliary(words, auxiliary) or term_at(words, at + 1) is "if" | "about" {
    return none
  }

  inversion = try inversion_at(words, auxiliary, question_word)
  (verb, subject) = (words[auxiliary].term[..], words[inversion.subject].term[..])
  is_lone = is_linking(verb) and inversion.end == inversion.subject + 1
  is_sure = class_at(words, inversion.subject) == :subject
    or (subject == "you" and verb is not "is" | "was" | "'s" | "has")
    or (is_lone and (subject == "it" or is_demonstrative(subject)))
  if is_sure { inversion } else { none }
}

// "Who did the work?" has an object after its auxiliary, but "What did Smith rewire?" has a
// subject.
fn has_later_subject(words: [Word], question_word: Int) -> Bool {
  auxiliary = auxiliary_after(words, question_word) else return false
  (term, next) = (words[auxiliary].term[..], after_negative(words, auxiliary))
  is_main_do = is_do(term) and next == auxiliary + 1 and words[question_word].term != "what"
  takes_object = is_be(term) or is_have(term) or term == "'s" or is_main_do
  not takes_object and class_at(words, next) is :subject | :determiner | :name
}

fn question_from(words: [Word], start: Int) -> Question? {
  if is_finite_auxiliary(words, start) {
    return Question { start, is_yes_or_no: true, inversion: try inversion_at(words, start, "") }
  }

  at = if class_at(words, start) == :preposition { start + 1 } else { start }
  if not is_question_word(term_at(words, at)) { return none }
  question_word = if term_at(words, at + 1) is "many" | "much" {
    "many"
  } else {
    words[at].term[..]
  }

  inversion = if auxiliary_after(words, at) is some(auxiliary) {
    inversion_at(words, auxiliary, question_word)
  } else {
    inversion_after_phrase(words, at, question_word)
  }

  if inversion is not none { return Question { start, is_yes_or_no: false, inversion } }
  is_own_subject = at == start
    and may_ask_for_subject(question_word)
    and term_at(words, at + 1) is not "if" | "about"
    and not has_later_subject(words, at)
    and not may_have_later_subject(words, at)
  if is_own_subject { Question { start, is_yes_or_no: false } } else { none }
}

const quantifiers = word_set("""
  any anyone anybody anything anywhere either every everyone everybody everything everywhere one
  some someone somebody something each many most much no none nobody no-one nothing
  """)

fn is_quantifier(word: Word) -> Bool { quantifiers.has(term_of(word.text).trim_suffix("'s")) }

fn starts_with_quantifier(words: [Word], at: Int) -> Bool {
  word = words.get(at) else return false
  is_quantifier(word)
    or word.kind == :number
    or (word.term == "a" and term_at(words, at + 1) is "single" | "few")
}

// As in "a nurse" and "Smith and a nurse".
fn is_indefinite(subject: [Word]) -> Bool {
  any at in 0..subject.size {
    subject[at].text.lower_ascii() is "a" | "an" and (at == 0 or subject[at - 1].term == "and")
  }
}

// Whether this auxiliary was spoken before its subject, even if the subject's end wasn't found. In
// "Who hasn't any money?", what follows is an object.
fn leads_subject(words: [Word], at: Int, question: Question) -> Bool {
  opens_question = class_at(words, at - 1) is :joiner | :conjunction
  if question.inversion is some(inversion) { return opens_question or at == inversion.auxiliary }
  takes_object = is_be(words[at].term) or is_have(words[at].term)
  opens_question or (at == auxiliary_after(words, question.start) and not takes_object)
}

// "Didn't anyone check?" asks whether nobody did, which "whether anyone had not checked" doesn't.
fn negates_quantifier(words: [Word], question: Question) -> Bool {
  if question.inversion is some(inversion) and term_at(words, inversion.auxiliary + 1) == "not" {
    subject = words[inversion.subject..inversion.end]
    if subject.any(word => is_quantifier(word) or word.term == "or") { return true }
    if question.is_yes_or_no and is_indefinite(subject) { return true }
  }

  any at in 0..words.size {
    term_at(words, at + 1) == "not"
      and is_finite_auxiliary(words, at)
      and starts_with_quantifier(words, at + 2)
      and leads_subject(words, at, question)
  }
}

// The "'d" of "Why'd he go?" may be "did" or "would", and the "'s" of "What's he want?" is "does".
fn may_be_short_for_do(words: [Word], question: Question) -> Bool {
  at = question.start + 1
  term_at(words, at) is "'d" | "'s"
    and subject_end(words, "do", at + 1, "") is some(end)
    and is_infinitive(words, after(words, end - 1))
}

// In "Who did the safety check?", "the safety check" may be what was done.
fn may_ask_who_did(words: [Word], question: Question) -> Bool {
  Inversion { auxiliary, subject, end } = question.inversion else return false
  asked = term_at(words, question.start)
  may_be_doer = asked is "who" | "which" | "whose"
    or (asked == "what" and auxiliary > question.start + 1)
    or term_at(words, question.start + 1) == "many"
  is_named = every at in subject..end {
    class_at(words, at) is :name | :subject | :pronoun | :joiner
  }

  is_stranded = class_at(words, end + 1) == :preposition and class_at(words, end + 2) == :joiner
  may_be_doer
    and is_do(words[auxiliary].term)
    and subject == auxiliary + 1
    and deeds.has(verbs.head(term_at(words, end)))
    and not (is_named or is_stranded or is_doer(words[end - 1].term))
}

// "What was that normal practice?" asks nothing more of its subject, but "Was that…?" and "In what
// way was that…?" do.
fn may_misread_that(words: [Word], question: Question) -> Bool {
  Inversion { auxiliary, subject, end } = question.inversion else return false
  is_linking(words[auxiliary].term)
    and term_at(words, question.start) is not "who" | "what" | "which" | "whose"
    and may_have_swallowed(words, subject, end)
}

// As in "Was the door you used locked?" and "Which door you used was locked?".
fn has_clause_in_subject(words: [Word], question: Question) -> Bool {
  if question.inversion is some(inversion) {
    asked = words[question.start..inversion.auxiliary].first_where(it => is_question_word(it.term))
    return subject_runs_on(
      words,
      words[inversion.auxiliary].term,
      inversion.subject,
      inversion.end,
      asked?.term else "",
    )
  }

  starts_with_clause(words, question.start)
    or (auxiliary_after(words, question.start) is some(auxiliary)
      and may_be_subject(words, auxiliary))
}

// Whether it's in the order of a question, whatever stop it has.
pub fn opens_as_question(words: [Word], first: Int) -> Bool {
  at = if class_at(words, first) == :preposition { first + 1 } else { first }
  if not is_question_word(term_at(words, at)) { return false }
  auxiliary = verb_after_phrase(words, at) else return false
  if not is_finite_auxiliary(words, auxiliary) { return false }
  if auxiliary == first + 1 {
    return class_at(words, after_negative(words, auxiliary)) is :subject | :pronoun | :determiner
      | :name
  }

  // A shorter phrase may open a statement, as in "What Smith did I can't say".
  leads_pronoun(words, auxiliary)
    and any inner in at..auxiliary { class_at(words, inner) is :preposition | :determiner }
}

// Returns none for a question that isn't simple.
pub fn read_question(words: [Word], first: Int) -> Question? {
  question = question_from(words, first) else {
    if class_at(words, first) is not :conjunction | :link | :preposition { return none }
    try question_from(words, 1 + (try words.find_last_where(word => word.text == ",")))
  }

  if negates_quantifier(words, question) or asks_again(words[..question.start], first) {
    return none
  }

  if may_be_short_for_do(words, question) or may_ask_who_did(words, question) { return none }
  if has_clause_in_subject(words, question) or may_misread_that(words, question) { return none }
  if asks_again(words, question.inversion?.end else (question.start + 2)) { none } else { question }
}

pub fn in_statement_order(words: [Word], inversion: Inversion?) -> List<Word> {
  claim is_permutation(result, words)

  Inversion { auxiliary, subject, end } = inversion else return words.list()
  words[..auxiliary].list() + words[subject..end] + words[auxiliary..subject] + words[end..]
}

// Tidies the auxiliary, once the words are in statement order and their tenses have been shifted.
pub fn settle_auxiliary(edit draft: Draft, words: [Word], inversion: Inversion) {
  at = inversion.auxiliary + inversion.end - inversion.subject
  if words[at].term == "shall" {
    draft.replace(at, "should", :question, "A question’s “shall” is reported as “should”")
  }

  is_needed = term_at(words, at + 1) == "not" or not is_helping_do(words, at)
  if words[at].term is "do" | "does" and not is_needed {
    note = "A statement needs no “do”, so the verb takes the tense"
    draft.replace(at, "", :question, note)
    for verb in verbs_helped_by(words, at) {
      draft.replace(verb, verbs.past_of(words[verb].term), :question, note)
    }
  }
}

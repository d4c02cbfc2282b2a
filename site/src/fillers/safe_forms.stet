// The forms in which a filler in mid-sentence can't be marking a correction, or parting a negative
// from what it denies. README.md lists them, and any other filler is restored. The words that are
// given here are as the rules hear them, and the pause comes just before the word at `at`.
import ../english/evidence { is_finite_auxiliary, is_only_past }
import ../english/verb_groups { is_infinitive, is_participle }
import ../english/verbs
import ../english/vocabulary {
  after, class_at, is_article, is_be, is_definite_pronoun, is_do, is_have, is_modal, starts_time,
}
import ../reading/day_words { is_day_word, is_part_of_day }
import ../reading/sentences { titles }
import ../reading/words { Word, term_at }
import ./commas { has_verb, interjections, starts_clause }

fn is_title(word: Word) -> Bool { titles.has(word.text.lower_ascii()) }

// As in "the | office" and "Mr | Smith", but not "a | two nurses" or "my | Mr Smith's key".
fn is_before_its_noun(words: [Word], at: Int) -> Bool {
  (last, class) = (words[at - 1], class_at(words, at))
  if is_title(last) { return class == :name and not is_title(words[at]) }
  if last.term == "the" and class is :name | :number { return not is_title(words[at]) }
  is_article(last.term) and class is :open | :adjective
}

// As in "I | checked it" and "did you | check", but not "I | care staff locked it".
fn is_after_pronoun(words: [Word], at: Int) -> Bool {
  is_subject = class_at(words, at - 1) == :subject
    or (words[at - 1].term is "you" | "it" and not has_verb(words, at))
  verb = after(words, at - 1)
  term = term_at(words, verb)
  if class_at(words, verb) == :auxiliary {
    return is_subject and not (class_at(words, at - 2) == :auxiliary and starts_again(words, verb))
  }

  is_subject
    and (verbs.is_past(term) or verbs.is_base(verbs.base_of(term)))
    and (class_at(words, verb + 1) is not :open | :auxiliary or is_only_past(term))
}

// For the word after a question's subject: "Did you | didn't you?", but not "Did you | have it?".
pub fn starts_again(words: [Word], at: Int) -> Bool {
  is_finite_auxiliary(words, at) and not is_infinitive(words, at)
}

// As in "had | left" and "did not | check", but not "didn't | checked".
fn is_after_auxiliary(words: [Word], at: Int) -> Bool {
  auxiliary = term_at(words, if words[at - 1].term == "not" { at - 2 } else { at - 1 })
  if class_at(words, at) == :auxiliary { return false }
  (is_have(auxiliary) and is_participle(words, at))
    or ((is_do(auxiliary) or is_modal(auxiliary)) and is_infinitive(words, at))
}

// As in "was | a busy night", "had | 4 residents" and "to | the office".
fn is_before_what_it_needs(words: [Word], at: Int) -> Bool {
  (last, next) = (words[at - 1].term[..], words[at].term[..])
  if last is "at" | "for" | "from" | "into" | "of" | "to" | "with" { return is_article(next) }
  (is_be(last) or is_have(last))
    and (is_article(next) or class_at(words, at) is :number | :adjective or is_day_word(next))
}

// As in "last | Friday" and "this | morning".
fn is_in_two_word_day(words: [Word], at: Int) -> Bool {
  last = words[at - 1].text.lower_ascii()
  starts_time(words, at - 1)
    or ((last is "this" | "tomorrow" or last.ends_with("day")) and is_part_of_day(words[at].term))
}

// For a pause that has lost both its commas.
pub fn is_safe_in_phrase(words: [Word], at: Int) -> Bool {
  is_before_its_noun(words, at)
    or is_after_pronoun(words, at)
    or is_after_auxiliary(words, at)
    or (is_before_what_it_needs(words, at) and not starts_clause(words, at))
    or is_in_two_word_day(words, at)
    or (words[at - 1].term is "and" | "but" | "because" and class_at(words, at) == :subject)
}

fn is_subject_pronoun(words: [Word], at: Int) -> Bool {
  class_at(words, at) == :subject or is_definite_pronoun(term_at(words, at))
}

// As in "When I arrived, | he had gone". With a later comma, it may be "When I arrived, | I left,".
fn ends_opening_clause(words: [Word], first: Int, at: Int) -> Bool {
  words[first].term is "when" | "while" | "if" | "before" | "after" | "once"
    and has_verb(words, at - 1)
    and is_subject_pronoun(words, at)
    and words.count(word => word.text == ",") == 1
}

// As in "the keys, | the log and the rota."
fn is_in_plain_list(words: [Word], at: Int) -> Bool {
  [at - 3, at, at + 3].all(it => term_at(words, it) == "the" and class_at(words, it + 1) == :open)
    and term_at(words, at + 2) == "and"
    and words.get(at + 5)?.kind is none | some(:mark)
}

// For a pause that has kept one comma, which is the word before `at`. The sentence proper begins at
// `first`.
pub fn is_safe_at_comma(words: [Word], first: Int, at: Int) -> Bool {
  (last, next) = (term_at(words, at - 2), words[at].term[..])
  is_small = is_subject_pronoun(words, at) or is_article(next)
  is_after_opening = at - 2 == first and interjections.has(last) and last is not "right" | "sorry"
  (is_small and (is_after_opening or last == next))
    or ends_opening_clause(words, first, at)
    or is_in_plain_list(words, at)
}

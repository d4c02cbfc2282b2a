// Recognises the fillers that the rules have to hear as words, since they might otherwise misread
// the sentence. The words that are given here have had their fillers taken out.
import ../english/clause { is_verb_of_saying }
import ../english/finite_verbs { finite_verbs }
import ../english/nouns { is_doer }
import ../english/vocabulary { class_at, is_definite_pronoun, starts_time }
import ../reading/day_words { is_day_word }
import ../reading/sentences { titles }
import ../reading/words { Word, term_at }
import ../reporting/capitals { is_common }
import ../reporting/occasions { weekday_of }
import ../reporting/questions { after_negative, is_question, is_question_word }
import ./commas { has_verb, interjections, is_repeated, runs_straight_on, starts_clause }

type Fact = number | day | name

fn fact_at(words: [Word], at: Int) -> Fact? {
  word = try words.get(at)
  if word.kind == :number { return :number }
  is_day = is_day_word(word.term)
    or weekday_of(word.text.lower_ascii()) is not none
    or starts_time(words, at)
  if is_day { return :day }

  // The first word has a capital anyway.
  may_be_name = at == 0
    and class_at(words, at) == :open
    and not (interjections.has(word.term) or is_common(word.term))
  if word.is_name() or may_be_name { :name } else { none }
}

// As in "4 | 5 and 6", but not "two | hundred and five".
fn goes_on_as_list(words: [Word], at: Int) -> Bool {
  fact = fact_at(words, at)
  if fact == :number and not words[at].text[0].is_digit() { return false }
  var end = at + 1
  while fact_at(words, end) == fact { end += 1 }
  term_at(words, end) is "," | "and" | "or" and fact_at(words, end + 1) == fact
}

// "5, er, 10 mg" is neither "5 10 mg" nor "5, 10 mg".
fn may_mark_correction(words: [Word], at: Int) -> Bool {
  fact = fact_at(words, at) else return false
  is_between_clauses = fact != :number and has_verb(words, at) and starts_clause(words, at)
  fact_at(words, at - 1) == fact
    and not (titles.has(words[at - 1].text.lower_ascii()) or starts_time(words, at - 1))
    and not (is_between_clauses or goes_on_as_list(words, at))
}

// "No staff came" is the opposite of "No, staff came".
fn may_deny_noun(words: [Word], at: Int) -> Bool {
  next = words[at]
  is_acronym = next.is_name() and next.text == next.text.upper_ascii()
  is_noun = class_at(words, at) is :open | :adjective or next.term == "one" or is_acronym
  is_noun
    and not (interjections.has(next.term) or starts_time(words, at))
    and (is_verb_of_saying(term_at(words, at - 2)) or not runs_straight_on(words, at))
}

// Whether a comma might cut a negative off from what it denies.
fn may_part_denial(words: [Word], at: Int) -> Bool {
  (last, next) = (words[at - 1], words[at].term[..])
  if last.term == "no" { return may_deny_noun(words, at) }
  if next == "and" or (next == "but" and class_at(words, at - 1) != :pronoun) { return false }

  // "I don't think | it was locked" has a whole clause to deny, and "It was not | I left" hasn't.
  is_open = if last.kind == :negative {
    class_at(words, at) != :subject and next is not "it" | "there" | "you" | "no"
  } else {
    last.kind is :hedge | :hedging_verb
      and words[max(0, at - 3)..at].any(it => it.kind == :negative)
  }

  is_open and not runs_straight_on(words, at)
}

// The pause comes just before the word at `at`.
pub fn may_be_misread_across(words: [Word], at: Int) -> Bool {
  // "I had been there before | I knew it" can be read both ways.
  may_end_or_link = words[at - 1].term is "before" | "since" | "once"
    and has_verb(words, at)
    and starts_clause(words, at)
  not is_repeated(words, at)
    and (may_end_or_link or may_mark_correction(words, at) or may_part_denial(words, at))
}

// "You know" is meant in "You know, of course, that it was" and in "You know, don't you?".
pub fn may_be_meant_at_start(fillers: [Word], rest: [Word]) -> Bool {
  you = after_negative(rest, 0)
  is_tag =
    (term_at(rest, 0), term_at(rest, you)) == ("do", "you") and class_at(rest, you + 1) == :joiner
  has_object = any at in 1..rest.size { rest[at - 1].text == "," and opens_object(rest, at) }

  // In "You know, um, that it was", the commas may be the hesitation's alone.
  is_own_object = fillers.last()?.term != "know" and opens_object(rest, 0) and not is_question(rest)
  fillers.any(word => word.term == "know") and (is_tag or has_object or is_own_object)
}

fn opens_object(words: [Word], at: Int) -> Bool {
  term_at(words, at) is "what" | "why" | "how" | "whether"
    or (term_at(words, at) == "that" and starts_clause(words, at + 1))
}

// As in "someone, er, you know", where the commas may be the hesitation's alone.
fn may_be_known(fillers: [Word], earlier: [Word]) -> Bool {
  last = term_at(earlier, earlier.size - 1)
  is_thing = class_at(earlier, earlier.size - 1) == :pronoun and not is_definite_pronoun(last)
  fillers.size > 2
    and fillers.last()?.term == "know"
    and (is_thing or is_doer(last) or last is "person" | "people" | "all" | "as" | "what" | "who")
}

// The filler may be all that "He said, um." reports, or the main clause of "What he did, you know."
pub fn may_be_meant_at_end(fillers: [Word], earlier: [Word]) -> Bool {
  earlier.last()?.term is some("said" | "says")
    or may_be_known(fillers, earlier)
    or (is_question_word(term_at(earlier, 0)) and finite_verbs(earlier).size < 2)
}

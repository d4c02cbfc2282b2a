// The minutes call a speaker "she", so a "she" that was spoken has to be marked as someone else.
import ../english/possessive_her { owns_noun }
import ../reading/words { Word }
import ./context { Context }
import ./draft { Draft }
import ./hearing { Gender }
import ./parties { Pronoun, name_in_case, pronoun_for }
import ./people { Person, gender_for_title }
import ./pieces { Slot }
import ./pronouns { Resolved, starts_title }

// A capital may be for emphasis, but it makes a name in "Dr He" and "Her Honour".
fn is_form_at(words: [Word], at: Int, pronoun: Pronoun) -> Bool {
  is_in_name = words[at].is_name() and [at - 1, at + 1].any(it => words.get(it)?.is_name() == true)
  pronoun.has_form(words[at].text.lower_ascii()) and not (is_in_name or starts_title(words, at))
}

fn is_owner(words: [Word], at: Int) -> Bool {
  form = words[at].text.lower_ascii()
  form is "his" | "hers" or (form == "her" and owns_noun(words, at))
}

// The first word from `start` that could be taken for someone of this gender.
fn first_form(words: [Word], start: Int, gender: Gender) -> Int? {
  for at in start..words.size {
    if is_form_at(words, at, pronoun_for(gender)) { return at }
  }

  none
}

fn addressed_at(draft: Draft, at: Int, context: Context) -> Person? {
  answer = try draft.choices.get(at)?.answer
  (try context.exchange).others.first_where(person => answer == :person(person.who))
}

// The speaker is named after a title, or a "you", that shares her pronoun. If that's the only
// place, it doesn't show who an earlier "she" is, as in "She gave Mrs Smith my keys".
fn is_told_apart(
  draft: Draft,
  words: [Word],
  at: Int,
  resolved: Resolved,
  context: Context,
) -> Bool {
  named = resolved.speaker_named_at else return false
  rival = words.find_where(word => {
    gender = gender_for_title(word.text) else addressed_at(draft, word.order, context)?.gender
    gender == context.hearing.gender
  })

  rival is not some(between) or not (at < between < named)
}

fn mark(edit draft: Draft, words: [Word], at: Int, name: Str) {
  owner = name_in_case(name, if is_owner(words, at) { :possessive } else { :subject })
  text = "{spelling_of(words[at])} (not {owner})"
  draft.replace(at, text, :person, "Someone else, who shares this pronoun with {name}")
}

// The witness takes her pronoun too, once a "you" has named her.
fn mark_after_you(edit draft: Draft, words: [Word], context: Context) {
  you = words.find_where(word => addressed_at(draft, word.order, context)?.who == :witness)
    else return
  witness = addressed_at(draft, you, context) else return
  if witness.gender == :they or witness.gender == context.hearing.gender { return }
  mark(edit draft, words, first_form(words, you, witness.gender) else return, witness.name)
}

fn spelling_of(word: Word) -> Str {
  if word.is_name() { word.text } else { word.term }
}

// "The manager" in place of "she" doesn't depend on who is speaking. So the word stays as it was
// when it was reworded, and the rewording holds, unless that has a mark of its own to go stale.
fn keep_reworded(edit draft: Draft, words: [Word], context: Context) {
  for correction in context.corrections {
    at = words.find_where(word => correction.slot == Slot { at: word.at, is_insertion: false })
      else continue
    is_kept = [Pronoun.she, Pronoun.he].any(pronoun => is_form_at(words, at, pronoun))
      and correction.instead_of.cut_text(" (not ").0 == spelling_of(words[at])
      and not correction.wording.contains("(not ")
    if is_kept {
      draft.replace(at, correction.instead_of, :person, "Someone else")
    }
  }
}

// For a statement, once its "I" and "you" have been resolved.
pub fn mark_someone_else(edit draft: Draft, words: [Word], resolved: Resolved, context: Context) {
  hearing = context.hearing
  if hearing.gender != :they {
    if first_form(words, 0, hearing.gender) is some(at)
        and not is_told_apart(draft, words, at, resolved, context) {
      mark(edit draft, words, at, hearing.speaker_name())
    }

    if resolved.witness_named_at is none { mark_after_you(edit draft, words, context) }
  }

  keep_reworded(edit draft, words, context)
}

// Puts the first and second persons into the third. "I" is always the speaker, but only the clerk
// can say who "we" and "you" are.
import ../english/verbs
import ../english/vocabulary { class_at }
import ../reading/words { Word, term_at }
import ./doubts { Doubt, Meaning, Reading, Topic }
import ./draft { Draft }
import ./hearing { Hearing }
import ./parties {
  Case, Party, Pronoun, name_in_case, parties_for_we, parties_for_you, pronoun_for,
}
import ./tenses { Plurals }

type Person = speaker | we | you

table person_of(term: Str) -> (Person, Case)? {
  "i"                        => (:speaker, :subject)
  "me"                       => (:speaker, :object)
  "my"                       => (:speaker, :possessive)
  "mine"                     => (:speaker, :standalone)
  "myself"                   => (:speaker, :reflexive)
  "we"                       => (:we, :subject)
  "us"                       => (:we, :object)
  "our"                      => (:we, :possessive)
  "ours"                     => (:we, :standalone)
  "ourselves"                => (:we, :reflexive)
  "you"                      => (:you, :subject)
  "your"                     => (:you, :possessive)
  "yours"                    => (:you, :standalone)
  "yourself" or "yourselves" => (:you, :reflexive)
  else                       => none
}

fn is_noun(words: [Word], at: Int) -> Bool {
  term = term_at(words, at)
  is_verb = verbs.is_base(term)
    or verbs.is_past(term)
    or verbs.is_participle(term)
    or verbs.is_third_person(term)
    or verbs.is_ing_form(term)
  class_at(words, at) == :open and not is_verb
}

// As in "the mine", "a coal mine" and "mine workers".
pub fn is_a_mine(words: [Word], at: Int) -> Bool {
  words[at].term == "mine"
    and (class_at(words, at - 1) is :determiner | :pointer | :adjective | :name
      or is_noun(words, at - 1)
      or is_noun(words, at + 1))
}

// "Mine" doesn't count, since it may be a noun.
pub fn is_first_or_second_person(word: Word) -> Bool {
  person_of(word.term) is not none and word.term != "mine"
}

// Whether the witness uses this pronoun for someone or something else in the sentence.
pub fn is_taken(words: [Word], pronoun: Pronoun) -> Bool {
  words.any(word => pronoun.has_form(word.term))
}

fn resolve_speaker(edit draft: Draft, words: [Word], at: Int, case: Case, hearing: Hearing) {
  pronoun = pronoun_for(hearing.gender)
  text = pronoun.in_case(case)
  if is_taken(words, pronoun) and case != :reflexive {
    named = "{text} ({name_in_case(hearing.speaker_name(), case)})"
    draft.replace(at, named, :person, "The speaker, named because someone else has this pronoun")
  } else {
    draft.replace(at, text, :person, "The speaker")
  }
}

// Each "we" or "you" is taken to mean what the last one in its sentence did, until the clerk says
// otherwise.
fn resolve_group(
  edit draft: Draft,
  words: [Word],
  at: Int,
  case: Case,
  topic: Topic,
  parties: [Party],
  last: Meaning?,
) -> Party? {
  readings = parties.map(party => {
    by_pronoun = last == party.meaning and party.is_shortened and not is_taken(words, party.pronoun)
    Reading { meaning: party.meaning, text: party.called(case, by_pronoun), note: party.note }
  })

  doubt = Doubt { topic, question: "Who is meant by “{words[at].term}”?", readings }
  meaning = draft.ask(words, at, doubt, :person, assumed: last)
  parties.first_where(party => party.meaning == meaning)
}

pub fn resolve_pronouns(edit draft: Draft, words: [Word], hearing: Hearing) -> Plurals {
  var plurals = Plurals(), last_meanings = Map<Topic, Meaning>()
  for at, word in words {
    (person, case) = person_of(word.term) else continue
    if is_a_mine(words, at) { continue }
    if person == :speaker {
      resolve_speaker(edit draft, words, at, case, hearing)
      plurals[at] = hearing.gender == :they
      continue
    }

    topic: Topic = if person == :we { :we } else { :you }
    parties = if person == :we { parties_for_we(hearing) } else { parties_for_you(hearing) }
    last: Meaning? = last_meanings.get(topic)
    party = resolve_group(edit draft, words, at, case, topic, parties, last) else continue
    plurals[at] = party.is_plural
    last_meanings[topic] = party.meaning
  }

  plurals
}

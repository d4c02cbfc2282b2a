// Puts the first and second persons into the third. "I" is always the speaker, but only the clerk
// can say who "we" and "you" are, apart from the "you" of a question that's put to the witness.
import ../english/subjects { is_subject }
import ../english/verbs
import ../english/vocabulary { class_at }
import ../reading/words { Word, term_at }
import ./doubts { Doubt, Meaning, Reading, Topic }
import ./draft { Answers, Draft }
import ./hearing { Hearing }
import ./parties {
  Case, Party, Pronoun, name_in_case, parties_addressed_in, parties_for_we, parties_for_you,
  pronoun_for,
}
import ./people { Exchange, gender_for_title }
import ./questions { is_question }
import ./tenses { Plurals, rules_out }

// Whom a pronoun of the first or second person stands for.
type Referent = speaker | we | you

table referent_of(term: Str) -> (Referent, Case)? {
  "i"                        => (:speaker, :subject)
  "me"                       => (:speaker, :object)
  "my"                       => (:speaker, :possessive)
  "mine"                     => (:speaker, :standalone)
  "myself"                   => (:speaker, :reflexive)
  "we"                       => (:we, :subject)
  "us"                       => (:we, :object)
  "our"                      => (:we, :possessive)
  "ours"                     => (:we, :standalone)
  "ourselves"                => (:we, :reflexive)
  "you"                      => (:you, :subject)
  "your"                     => (:you, :possessive)
  "yours"                    => (:you, :standalone)
  "yourself" or "yourselves" => (:you, :reflexive)
  else                       => none
}

fn is_noun(words: [Word], at: Int) -> Bool {
  term = term_at(words, at)
  is_verb = verbs.is_base(term)
    or verbs.is_past(term)
    or verbs.is_participle(term)
    or verbs.is_third_person(term)
    or verbs.is_ing_form(term)
  class_at(words, at) == :open and not is_verb
}

// As in "the mine", "a coal mine" and "mine workers".
pub fn is_a_mine(words: [Word], at: Int) -> Bool {
  words[at].term == "mine"
    and (class_at(words, at - 1) is :determiner | :pointer | :adjective | :name
      or is_noun(words, at - 1)
      or is_noun(words, at + 1))
}

// "Mine" doesn't count, since it may be a noun.
pub fn is_first_or_second_person(word: Word) -> Bool {
  referent_of(word.term) is not none and word.term != "mine"
}

// Whether the witness uses this pronoun for someone or something else in the sentence.
pub fn is_taken(words: [Word], pronoun: Pronoun) -> Bool {
  words.any(word => pronoun.has_form(word.term))
}

// What's written for a pronoun, and whether that has a name in brackets.
data Wording { text: Text, is_named: Bool = false }

// As in "her (Ms Okafor’s)".
fn with_name(pronoun: Pronoun, name: Str, case: Case) -> Wording {
  Wording { text: "{pronoun.in_case(case)} ({name_in_case(name, case)})", is_named: true }
}

// Returns whether the speaker was named in brackets. `earlier` has whoever "we" and "you" have
// stood for so far in the sentence.
fn resolve_speaker(
  edit draft: Draft,
  words: [Word],
  at: Int,
  case: Case,
  hearing: Hearing,
  earlier: [Party],
) -> Bool {
  pronoun = pronoun_for(hearing.gender)
  follows_title = not is_question(words)
    and words[..at].any(word => gender_for_title(word.text) == hearing.gender)
  is_shared = is_taken(words, pronoun)
    or follows_title
    or earlier.any(it => it.is_person() and it.pronoun == pronoun)
  is_named = is_shared and case != :reflexive
  if is_named {
    named = with_name(pronoun, hearing.speaker_name(), case).text
    draft.replace(at, named, :person, "The speaker, named because someone else has this pronoun")
  } else {
    draft.replace(at, pronoun.in_case(case), :person, "The speaker")
  }

  is_named
}

// Whether this person's pronoun could be taken for the speaker, or for someone else in the
// sentence.
fn shares_pronoun(party: Party, words: [Word], exchange: Exchange, earlier: [Party]) -> Bool {
  said = words.filter(word => word.kind != :quotation).map(word => word.text).join(" ")
  rest = said.replace(party.name, "")
  var genders = rest.words().list().filter_map(gender_for_title)
  genders.push(exchange.speaker.gender)
  for other in exchange.others {
    if rest.contains(other.name) { genders.push(other.gender) }
  }

  genders.any(gender => pronoun_for(gender) == party.pronoun)
    or is_taken(words, party.pronoun)
    or earlier.any(it => it.meaning != party.meaning and it.pronoun == party.pronoun)
}

// A person is named the first time in a sentence, and then takes their pronoun.
fn person_called(
  party: Party,
  case: Case,
  words: [Word],
  at: Int,
  exchange: Exchange,
  earlier: [Party],
  answers: Answers,
) -> Wording {
  Party { name, pronoun, .. } = party
  if earlier.all(it => it.meaning != party.meaning) {
    if case == :reflexive { return Wording { text: "{name} {pronoun.in_case(case)}" } }
    return Wording { text: name_in_case(name, case) }
  }

  // "You" is spelled the same as a subject and as an object.
  is_object = case == :subject and not is_subject(words, at, word => rules_out(answers, word))
  used: Case = if is_object { :object } else { case }
  is_shared = case != :reflexive and shares_pronoun(party, words, exchange, earlier)
  if is_shared { with_name(pronoun, name, used) } else { Wording { text: pronoun.in_case(used) } }
}

// The "Your" of "Your Honour" is never the witness's.
pub fn starts_title(words: [Word], at: Int) -> Bool {
  words.get(at + 1)?.text is some("Honour" | "Lordship" | "Ladyship" | "Worship")
}

fn parties_for(topic: Topic, hearing: Hearing, exchange: Exchange?) -> List<Party> {
  if topic == :we { return parties_for_we(hearing) }
  parties_addressed_in(exchange else return parties_for_you(hearing), hearing)
}

// Each "we" or "you" is taken to mean what the last one in its sentence did, until the clerk says
// otherwise. Returns who that is, and whether they were named in brackets.
fn resolve_group(
  edit draft: Draft,
  words: [Word],
  at: Int,
  case: Case,
  topic: Topic,
  parties: [Party],
  exchange: Exchange?,
  earlier: [Party],
  last: Meaning?,
) -> (Party, Bool)? {
  var readings = List<Reading>(), named = List<Meaning>()
  for party in parties {
    by_pronoun = last == party.meaning and party.is_shortened and not is_taken(words, party.pronoun)
    Wording { text, is_named } = take if party.is_person() and exchange is some(turn) {
      person_called(party, case, words, at, turn, earlier, draft.answers)
    } else {
      Wording { text: party.called(case, by_pronoun) }
    }

    readings.push(Reading { meaning: party.meaning, text, note: party.note })
    if is_named { named.push(party.meaning) }
  }

  if edit draft.answers.get(words[at].at) is some(answer) {
    answer = parties.first_where(party => party.aliases.has(answer))?.meaning else answer
  }

  assumed: Meaning? = if topic == :you and exchange?.is_examining == true {
    if starts_title(words, at) { none } else { some(last else :person(:witness)) }
  } else {
    last
  }

  doubt = Doubt { topic, question: "Who is meant by “{words[at].term}”?", readings }
  meaning = try draft.ask(words, at, doubt, :person, assumed: assumed)
  (try parties.first_where(party => party.meaning == meaning), named.has(meaning))
}

// What the later rules need to know of a sentence's pronouns. The places are the first at which
// the speaker's "I", and a "you" that's the witness, were given a name in brackets.
pub data Resolved {
  plurals: Plurals = Map(),
  speaker_named_at: Int? = none,
  witness_named_at: Int? = none,
}

pub fn resolve_pronouns(
  edit draft: Draft,
  words: [Word],
  hearing: Hearing,
  exchange: Exchange? = none,
) -> Resolved {
  var resolved = Resolved {}, last_meanings = Map<Topic, Meaning>(), earlier = List<Party>()
  for at, word in words {
    (referent, case) = referent_of(word.term) else continue
    if is_a_mine(words, at) { continue }
    if referent == :speaker {
      if resolve_speaker(edit draft, words, at, case, hearing, earlier) {
        resolved.speaker_named_at = resolved.speaker_named_at else at
      }

      resolved.plurals[at] = hearing.gender == :they
      continue
    }

    topic: Topic = if referent == :we { :we } else { :you }
    parties = parties_for(topic, hearing, exchange)
    last: Meaning? = last_meanings.get(topic)
    (party, is_named) = resolve_group(
      edit draft,
      words,
      at,
      case,
      topic,
      parties,
      exchange,
      earlier,
      last,
    ) else continue
    if is_named and party.meaning == :person(:witness) {
      resolved.witness_named_at = resolved.witness_named_at else at
    }

    is_by_pronoun = party.is_person() and earlier.any(it => it.meaning == party.meaning)
    resolved.plurals[at] = party.is_plural or (is_by_pronoun and party.pronoun == :they)
    last_meanings[topic] = party.meaning
    earlier.push(party)
  }

  resolved
}

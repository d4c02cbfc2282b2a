// The people whom a pronoun can stand for, and what the minutes call them.
import unicode
import ./doubts { Meaning }
import ./hearing { Gender, Hearing }
import ./people { Exchange, Person, is_same_name }

// As in "we", "us", "our", "ours" and "ourselves".
pub type Case = subject | object | possessive | standalone | reflexive

pub type Pronoun = she | he | they | it | one

table forms_of(pronoun: Pronoun) -> [Str; 5] {
  :she  => ["she", "her", "her", "hers", "herself"]
  :he   => ["he", "him", "his", "his", "himself"]
  :they => ["they", "them", "their", "theirs", "themselves"]
  :it   => ["it", "it", "its", "its own", "itself"]
  :one  => ["one", "one", "one’s", "one’s own", "oneself"]
}

pub fn Pronoun.in_case(self, case: Case) -> Str { forms_of(self)[Int(case)] }

pub fn Pronoun.has_form(self, term: Str) -> Bool { forms_of(self).has(term) }

pub table pronoun_for(gender: Gender) -> Pronoun {
  :she  => :she
  :he   => :he
  :they => :they
}

pub fn name_in_case(name: Str, case: Case) -> Text {
  if case is not :possessive | :standalone { return name }
  if name.ends_with("s") { "{name}’" } else { "{name}’s" }
}

pub data Party {
  meaning: Meaning,
  note: Text,
  // A party with no name is always called by its pronoun.
  name: Text = "",
  // The pronoun that comes before the name, as in "she and her colleagues".
  partner: Pronoun? = none,
  pronoun: Pronoun,
  is_plural: Bool = false,
  // Whether the pronoun may take the name's place once that's been given.
  is_shortened: Bool = true,
  // The other meanings that go by the same name, and so aren't offered.
  aliases: List<Meaning> = [],
}

pub fn Party.is_person(self) -> Bool { @meaning is :person(_) }

pub fn Party.called(self, case: Case, by_pronoun: Bool) -> Text {
  if by_pronoun or @name.is_empty() or case == :reflexive { return @pronoun.in_case(case) }
  name = name_in_case(@name, case)
  partner = @partner else return name
  "{partner.in_case(if case == :standalone { :possessive } else { case })} and {name}"
}

fn with_speaker(hearing: Hearing, meaning: Meaning, name: Str, note: Str) -> Party {
  partner = pronoun_for(hearing.gender)

  // A second "they" couldn't be told from a witness who is "they".
  is_shortened = hearing.gender != :they
  Party { meaning, note, name, partner, pronoun: :they, is_plural: true, is_shortened }
}

pub fn parties_for_we(hearing: Hearing) -> List<Party> {
  (body, listener) = (unicode.trim(hearing.body), unicode.trim(hearing.listener))
  colleagues = "{pronoun_for(hearing.gender).in_case(:possessive)} colleagues"
  var parties = List<Party>()
  if not body.is_empty() {
    parties.push(Party { meaning: :body, note: "The organisation", name: body, pronoun: :it })
  }

  parties.push(with_speaker(hearing, :colleagues, colleagues, "The people at work"))
  if not listener.is_empty() {
    parties.push(with_speaker(hearing, :with_listener, listener, "Speaker and listener"))
  }

  note = "A group that’s clear from the context"
  parties.push(Party { meaning: :others, note, pronoun: :they, is_plural: true })
  parties
}

pub fn parties_for_you(hearing: Hearing) -> List<Party> {
  (name, inquiry) = (unicode.trim(hearing.listener), "the Inquiry")
  var parties = List<Party>()
  if not name.is_empty() and not unicode.equals_no_case(name, inquiry) {
    note = "The person addressed"
    parties.push(Party { meaning: :listener, note, name, pronoun: :they, is_shortened: false })
  }

  parties.push(Party { meaning: :inquiry, note: "As a body", name: inquiry, pronoun: :it })
  parties.push(Party { meaning: :anyone, note: "People in general", pronoun: :one })
  parties
}

fn party_for(person: Person) -> Party {
  Party {
    meaning: :person(person.who),
    note: if person.who == :witness { "The witness" } else { "Another speaker" },
    name: person.name,
    pronoun: pronoun_for(person.gender),
  }
}

// In a transcript, "you" may be any of the other people too.
pub fn parties_addressed_in(exchange: Exchange, hearing: Hearing) -> List<Party> {
  claim every party in result { not is_same_name(party.name, exchange.speaker.name) }
  claim every later in 0..result.size {
    every earlier in 0..later { not is_same_name(result[earlier].name, result[later].name) }
  }

  var parties = List<Party>()
  for party in exchange.others.map(party_for) + parties_for_you(hearing) {
    if is_same_name(party.name, exchange.speaker.name) { continue }
    if edit parties.first_where(it => is_same_name(it.name, party.name)) is some(namesake) {
      namesake.aliases.push(party.meaning)
    } else {
      parties.push(party)
    }
  }

  parties
}

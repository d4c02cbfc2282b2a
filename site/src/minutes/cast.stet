// Everyone who speaks in the record, and who is speaking to whom in each turn.
import unicode
import ../reporting/people { Details, Exchange, Person, Who, person_tagged }
import ./record { Record }
import ./turns { speakers_of, tagged_speakers }

// The witness is the first of the people, and there's a speaker for each turn.
pub data Cast { people: List<Person>, speakers: List<Who> }

// What the fields for this person hold.
pub fn details_of(record: Record, tagged: Str) -> Details {
  Person { name, gender, .. } = person_tagged(tagged)
  record.people.get(tagged) else Details { name, gender }
}

fn person_for(who: Who, record: Record) -> Person {
  claim result.who == who

  :other(tagged) = who
    else return Person { who, name: record.hearing.speaker_name(), gender: record.hearing.gender }
  details = details_of(record, tagged)
  name = unicode.trim(details.name)
  Person {
    who,
    name: if name.is_empty() { person_tagged(tagged).name } else { name },
    gender: details.gender,
  }
}

// Someone stays listed while they have a tag, or a turn that was given to them.
pub fn cast_of(record: Record) -> Cast {
  claim result.speakers == speakers_of(record.turns, record.hearing)

  speakers = speakers_of(record.turns, record.hearing)
  var listed = Set.of([Who.witness])
  for who in tagged_speakers(record.turns, record.hearing) + speakers { listed.add(who) }
  var people = List<Person>()
  for who in listed { people.push(person_for(who, record)) }
  Cast { people, speakers }
}

pub fn Cast.exchange_in(self, turn: Int, record: Record) -> Exchange {
  claim result.speaker.who == @speakers[turn]

  who = @speakers[turn]
  previous = @speakers[..turn].last_where(speaker => speaker != who)
  is_examining = record.turns[turn].is_question() and who != :witness
  others = @people
    .filter(person => person.who != who)
    .sorted_by(person => (not (is_examining and person.who == :witness), previous != person.who))
  Exchange { speaker: person_for(who, record), others, is_examining }
}

// Whether anyone but the witness has had a turn since the turn `last`, or had that one.
pub fn Cast.is_reply(self, turn: Int, last: Int) -> Bool {
  @speakers[turn] == :witness and any earlier in last..turn { @speakers[earlier] != :witness }
}

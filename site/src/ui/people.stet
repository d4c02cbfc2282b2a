// The other people in a transcript, whose names and pronouns the clerk can change.
import ../desk
import ../minutes/cast { details_of }
import ../reporting/people { Details, person_tagged }
import ./hearing_fields { GenderOptions }

view PersonFields(tagged: Str) {
  live details = details_of(desk.record, tagged)

  <li>
    <span class="tag">{tagged}</span>
    <input
      aria-label="Name for {tagged}"
      placeholder={person_tagged(tagged).name}
      autocomplete="off"
      value={@details.name}
      on.input={desk.set_details(tagged, Details { ..@details, name: value })}
    />
    <select
      aria-label="Pronouns for {tagged}"
      value={@details.gender}
      on.change={desk.set_details(tagged, Details { ..@details, gender: value })}
    >
      <GenderOptions/>
    </select>
  </li>
}

pub view People() {
  if desk.people.all(person => person.who == :witness) { return }
  <h3>"Also speaking"</h3>
  <ul class="people" aria-label="Also speaking">
    for person in desk.people {
      if person.who is :other(tagged) { <PersonFields tagged={tagged}/> }
    }
  </ul>
}

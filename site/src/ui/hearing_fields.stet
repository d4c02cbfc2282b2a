// The fields that say who is speaking, to whom, and when.
import ../reporting/calendar { date_of, date_with_weekday }
import ../reporting/hearing { Gender, Hearing }
import ../reporting/parties { pronoun_for }

pub view GenderOptions() {
  for gender in Gender.all {
    <option value={gender.name}>"{gender.name} / {pronoun_for(gender).in_case(:object)}"</option>
  }
}

pub view HearingFields(hearing: Hearing, on.revise: Hearing) {
  <div class="hearing-fields">
    <label>
      "Speaker"
      <input
        placeholder="the witness"
        autocomplete="off"
        value={hearing.speaker}
        on.input={on.revise(Hearing { ..hearing, speaker: value })}
      />
    </label>
    <label>
      "Pronouns"
      <select value={hearing.gender} on.change={on.revise(Hearing { ..hearing, gender: value })}>
        <GenderOptions/>
      </select>
    </label>
    <label>
      "Hearing date"
      <input
        type="date"
        aria-label="Hearing date"
        required
        value={hearing.date}
        on.change={on.revise(Hearing { ..hearing, date: value })}
      />
      <small class="yesterday">
        "“Yesterday” is {date_with_weekday(date_of(:yesterday, hearing.date))}"
      </small>
    </label>
    <label>
      "Speaking for"
      <input
        aria-label="Speaking for"
        placeholder="an organisation, if any"
        autocomplete="off"
        value={hearing.body}
        on.input={on.revise(Hearing { ..hearing, body: value })}
      />
      <small>"Offered as a meaning of “we”"</small>
    </label>
    <label>
      "Speaking to"
      <input
        aria-label="Speaking to"
        placeholder="the Chair, or counsel"
        autocomplete="off"
        value={hearing.listener}
        on.input={on.revise(Hearing { ..hearing, listener: value })}
      />
      <small>"Offered as a meaning of “you”"</small>
    </label>
  </div>
}

// A converted sentence's original, with what was changed and why.
import icons { Icon }
import widgets/menus
import ../desk
import ../minutes/alterations { Alteration, alterations_in }
import ../minutes/lines { Line }
import ../reading/labels { cut_label }
import ../reading/words { words_of }
import ../reporting/minute { Minute }
import ../reporting/people { Who }
import ./minute_text { marking_for }
import ./reword_dialog { reword }
import ./sentences { go_to_sentence }

view AlterationItem(alteration: Alteration) {
  <li>
    <span class="was">
      if alteration.spoken.is_empty() { <i>"added"</i> } else { {alteration.spoken} }
    </span>
    " → "
    <span class="now {marking_for(alteration.reason)}">
      if alteration.written.is_empty() { <i>"left out"</i> } else { {alteration.written} }
    </span>
    " "
    <small>{alteration.note}</small>
  </li>
}

view TurnMenu(turn: Int, speaker: Who) {
  <menus.Menu class="small" popup_label="Whose turn is this?">
    view label() {
      <Icon name={icons.user_round}/>"Give this turn to" <Icon name={icons.chevron_down}/>
    }
    for person in desk.people {
      <menus.RadioItem checked={person.who == speaker} on.click={desk.give_turn(turn, person.who)}>
        {person.name}
      </menus.RadioItem>
    }
  </menus.Menu>
}

pub view Original(line: Line, minute: Minute) {
  live alterations = alterations_in(minute, words_of(line.sentence.after_label()))

  <div class="original">
    <blockquote class="spoken">
      (label, said) = cut_label(line.sentence.spoken, line.sentence.opens_line())
      if not line.sentence.tag.is_empty() { "{line.sentence.tag} " }
      {label}
      for word in words_of(said) key word.at {
        if word.is_protected() or word.kind == :hedging_verb {
          <b>{word.spoken}</b>
        } else {
          {word.spoken}
        }
      }
    </blockquote>
    if not @alterations.is_empty() {
      <ul class="alterations" aria-label="What was changed">
        for index, alteration in @alterations key index {
          <AlterationItem alteration={alteration}/>
        }
      </ul>
    }
    <div class="row">
      if minute.style == :reported {
        <button class="small" on.click={reword(line.index)}>
          <Icon name={icons.pencil}/>"Reword it"
        </button>
      }
      is_quoted = line.can_be_reported()
      if minute.style == :reported or is_quoted {
        <button class="small" on.click={desk.set_quoted(line.index, not is_quoted)}>
          <Icon name={icons.quote}/>
          if is_quoted { "Report it instead" } else { "Quote it instead" }
        </button>
      }
      <button
        class="small"
        on.click={
          go_to_sentence(line.index)
          desk.put_back(line.index)
        }
      >
        <Icon name={icons.rotate_ccw}/>"Put it back"
      </button>
      if line.sentence.turn is some(turn) and line.speaker is some(speaker) {
        <TurnMenu turn={turn} speaker={speaker.who}/>
      }
    </div>
  </div>
}

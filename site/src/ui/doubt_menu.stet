// A doubtful word is drawn as a small menu of its readings, and stays one after it's been answered.
import icons { Icon }
import widgets/menus
import ../desk
import ../minutes/lines { Place, open_alike }
import ../reporting/doubts { Meaning }
import ../reporting/draft { Choice }
import ./reword_dialog { reword }

fn menu_id(place: Place) -> HtmlName { "doubt-{place.sentence}-{place.word}" }

// Opens the first menu that still needs an answer.
pub fn open_next_doubt() {
  for line in desk.lines {
    open = line.open_pieces()
    piece = open.first() else continue
    id = menu_id(Place { sentence: line.index, word: piece.slot.at })
    Window.scroll_into_view("sentence-{line.index}")
    Window.focus(id)
    return menus.open_menu(id)
  }
}

view Readings(place: Place, choice: Choice) {
  var is_for_all = false
  live others = open_alike(desk.lines, place, choice.doubt.topic)

  fn choose(meaning: Meaning) {
    var places: List<Place> = [place]
    if @is_for_all { places.extend(@others) }
    desk.answer(places, meaning)
  }

  <p class="doubt-question" aria-hidden="true">{choice.doubt.question}</p>
  for reading in choice.doubt.readings {
    <menus.RadioItem
      aria-label={reading.text}
      aria-description={reading.note}
      checked={choice.answer == reading.meaning}
      on.click={choose(reading.meaning)}
    >
      <span class="reading"><span>{reading.text}</span><small>{reading.note}</small></span>
    </menus.RadioItem>
  }
  if choice.doubt.topic is not :frame | :sentence {
    <menus.MenuItem on.click={reword(place.sentence)}>"Something else…"</menus.MenuItem>
  }
  if not @others.is_empty() {
    <hr/>
    <menus.CheckboxItem
      class="for-all"
      checked={@is_for_all}
      on.click={@is_for_all = not @is_for_all}
    >
      <Icon name={if @is_for_all { icons.square_check } else { icons.square }}/>
      "Answer for {@others.size.with_noun("other sentence", "other sentences")} too"
    </menus.CheckboxItem>
  }
}

pub view DoubtMenu(place: Place, choice: Choice, text: Str) {
  live is_open = choice.answer is none
  live shown = if @is_open { choice.phrase } else { text }

  <menus.Menu
    id={menu_id(place)}
    class="plain doubt"
    class.is-open={@is_open}
    aria-label="{@shown}, {if @is_open { "to decide" } else { "decided" }} in sentence {place.sentence + 1}"
    popup_label={choice.doubt.question}
    popup_class="readings"
  >
    view label() { {@shown} <Icon name={icons.chevron_down}/> }
    <Readings place={place} choice={choice}/>
  </menus.Menu>
}

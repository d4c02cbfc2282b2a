// Switches between the draft and the fair copy, says how far the work has got, and offers the next
// step.
import icons { Icon }
import widgets/tabs
import ../desk
import ./doubt_menu { open_next_doubt }
import ./fair_copy_view { FairCopyButtons }

pub table Paper | label: Str {
  draft         | "Working draft"
  fair_copy     | "Fair copy"
}

pub var paper = Paper.draft

pub fn show(chosen: Paper) { @paper = chosen }

pub fn convert_next() {
  index = desk.record.next_waiting() else return
  desk.convert(index)
  Window.scroll_into_view("sentence-{index}")
}

view DraftButtons() {
  live is_all_converted = desk.progress.converted == desk.progress.sentences

  if desk.progress.open_doubts > 0 {
    <button
      class="to-decide"
      data-tip="Open the next one"
      data-tip-keys="D"
      on.click={open_next_doubt()}
    >
      "{desk.progress.open_doubts} to decide"
    </button>
  }
  if desk.progress.is_finished() {
    <button class="primary" on.click={show(:fair_copy)}>
      "Read the fair copy" <Icon name={icons.arrow_right}/>
    </button>
  } else {
    <button class="ghost" disabled={@is_all_converted} on.click={desk.convert_rest()}>
      "Convert all"
    </button>
    <button
      class="primary"
      data-tip="Convert the next sentence"
      data-tip-keys="N"
      disabled={@is_all_converted}
      on.click={convert_next()}
    >
      "Convert next" <Icon name={icons.arrow_down}/>
    </button>
  }
}

pub view Toolbar() {
  <div class="toolbar">
    <tabs.Tabs
      id="papers"
      aria-label="Papers"
      items={Paper.all}
      selected={@paper}
      on.select={show(value)}
    >
      view label(item) { {item.label} }
    </tabs.Tabs>
    <div class="tally">
      <p role="status">"{desk.progress.converted} of {desk.progress.sentences} converted"</p>
      <progress
        aria-label="Converted"
        value={desk.progress.converted}
        max={desk.progress.sentences}
      ></progress>
    </div>
    <div class="row">
      match @paper {
        :draft => <DraftButtons/>
        :fair_copy => <FairCopyButtons/>
      }
    </div>
  </div>
}

// Says how far the work has got, and offers the next step.
import icons { Icon }
import ../desk
import ./doubt_menu { open_next_doubt }

pub fn convert_next() {
  index = desk.record.next_waiting() else return
  desk.convert(index)
  Window.scroll_into_view("sentence-{index}")
}

pub view Toolbar() {
  live is_all_converted = desk.progress.converted == desk.progress.sentences

  <div class="toolbar">
    <div class="tally">
      <p role="status">"{desk.progress.converted} of {desk.progress.sentences} converted"</p>
      <progress
        aria-label="Converted"
        value={desk.progress.converted}
        max={desk.progress.sentences}
      ></progress>
    </div>
    if desk.progress.open_doubts > 0 {
      <button class="to-decide" on.click={open_next_doubt()}>
        "{desk.progress.open_doubts} to decide"
      </button>
    }
    <button class="ghost" disabled={@is_all_converted} on.click={desk.convert_rest()}>
      "Convert all"
    </button>
    <button class="primary" disabled={@is_all_converted} on.click={convert_next()}>
      "Convert next" <Icon name={icons.arrow_down}/>
    </button>
  </div>
}

// The working draft: every sentence of the testimony, converted or waiting.
import icons { Icon }
import ../desk
import ../minutes/lines { Line }
import ./minute_text { MinuteText }

// The focus follows, since the button that was pressed may have gone.
pub fn go_to_sentence(index: Int) {
  Window.focus("sentence-{index}")
  Window.scroll_into_view("sentence-{index}")
}

view Waiting(line: Line) {
  <p class="spoken">{line.sentence.spoken}</p>
  <button
    class="small"
    aria-label="Convert sentence {line.index + 1}"
    on.click={
      desk.convert(line.index)
      go_to_sentence(line.index)
    }
  >
    "Convert" <Icon name={icons.arrow_right}/>
  </button>
}

pub view Sentences() {
  live next = desk.record.next_waiting()

  <ol class="sentences sheet">
    for line in desk.lines {
      <li
        id="sentence-{line.index}"
        tabindex="-1"
        class.starts-paragraph={line.sentence.starts_paragraph}
        class.is-next={@next == line.index}
      >
        <span class="numeral" aria-hidden="true">"{line.index + 1}"</span>
        match line.minute {
          some(minute) => <MinuteText sentence={line.index} minute={minute}/>
          none => <Waiting line={line}/>
        }
      </li>
    }
  </ol>
}

// The working draft: every sentence of the testimony, converted or waiting.
import icons { Icon }
import ../desk
import ../minutes/lines { Line }
import ../reporting/hearing { capitalised }
import ../reporting/minute { Minute }
import ./minute_text { MinuteText }
import ./original { Original }

// The focus follows, since the button that was pressed may have gone.
pub fn go_to_sentence(index: Int) {
  Window.focus("sentence-{index}")
  Window.scroll_into_view("sentence-{index}")
}

view Waiting(line: Line) {
  <p class="spoken">{line.sentence.with_tag()}</p>
  <button
    class="small"
    aria-label="Convert sentence {line.index + 1}"
    on.click={
      desk.convert(line.index)
      go_to_sentence(line.index)
    }
  >
    "Convert" <Icon name={icons.arrow_right}/>
  </button>
}

view Converted(line: Line, minute: Minute) {
  var shows_original = false

  <MinuteText sentence={line.index} minute={minute}/>
  <button
    class="small ghost"
    aria-label="Original of sentence {line.index + 1}"
    aria-expanded={@shows_original}
    on.click={@shows_original = not @shows_original}
  >
    "Original" <Icon name={if @shows_original { icons.chevron_up } else { icons.chevron_down }}/>
  </button>
  if line.remark() is some(remark) { <p class="remark"><Icon name={icons.info}/>{remark}</p> }
  if @shows_original { <Original line={line} minute={minute}/> }
}

pub view Sentences() {
  live next = desk.record.next_waiting()

  <ol class="sentences sheet">
    for line in desk.lines {
      <li
        id="sentence-{line.index}"
        tabindex="-1"
        class.starts-paragraph={line.sentence.starts_paragraph}
        class.is-next={@next == line.index}
      >
        if line.sentence.starts_paragraph and line.speaker is some(speaker) {
          <p class="turn" class.is-witness={speaker.who == :witness}>{capitalised(speaker.name)}</p>
        }
        <span class="numeral" aria-hidden="true">"{line.index + 1}"</span>
        match line.minute {
          some(note) if line.sentence.is_note => <p class="note">{note.text}</p>
          some(minute) => <Converted line={line} minute={minute}/>
          none => <Waiting line={line}/>
        }
      </li>
    }
  </ol>
}

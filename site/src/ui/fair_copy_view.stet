// The minutes as they'll be read, with the ways to take them away.
import browser
import icons { Icon }
import widgets/toasts
import ../desk
import ../minutes/fair_copy { dateline_of, fair_text, paragraphs_of, plain_text, title_of }
import ../minutes/lines { Progress }

action copy_minutes() {
  skip if running

  if not await Clipboard.write(plain_text(desk.record.hearing, desk.lines)) {
    toasts.show("This browser wouldn’t copy the minutes. Try Download.", kind: :error)
  } else if desk.progress.is_finished() {
    toasts.show("The minutes are copied.", kind: :success)
  } else {
    toasts.show("Copied, with the unfinished parts in brackets.", kind: :warning)
  }
}

fn download_minutes() {
  hearing = desk.record.hearing
  Files.download(File([plain_text(hearing, desk.lines)], "minutes-{hearing.date}.txt"))
}

pub view FairCopyButtons() {
  <button class="ghost" on.click={Window.print()}><Icon name={icons.printer}/>"Print"</button>
  <button class="ghost" on.click={download_minutes()}>
    <Icon name={icons.download}/>"Download"
  </button>
  <button class="primary" on.click={copy_minutes()}>
    <Icon name={icons.clipboard_copy}/>"Copy"
  </button>
}

fn work_left(progress: Progress) -> Text {
  waiting = progress.sentences - progress.converted
  var parts = List<Text>()
  if waiting > 0 {
    parts.push("{waiting.with_noun("sentence", "sentences")} to convert")
  }

  if progress.open_doubts > 0 {
    parts.push("{progress.open_doubts.with_noun("word", "words")} to decide")
  }

  parts.join(" and ")
}

pub view FairCopy() {
  <article class="fair-copy sheet">
    if not desk.progress.is_finished() {
      <p class="unfinished">"Unfinished: {work_left(desk.progress)}, in square brackets below."</p>
    }
    <header>
      <h2>{title_of(desk.record.hearing)}</h2>
      <p>{dateline_of(desk.record.hearing)}</p>
    </header>
    for index, paragraph in paragraphs_of(desk.lines) key index {
      <p class="paragraph">
        for line in paragraph {
          <span class.muted={line.minute is none}>{fair_text(line)}</span>
          " "
        }
      </p>
    }
  </article>
}

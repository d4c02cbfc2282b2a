// The finished minutes, as they're shown, copied and downloaded. Anything that's unfinished stands
// in square brackets, so that nothing is left out and nothing passes for done.
import ../reporting/calendar { date_with_weekday }
import ../reporting/hearing { Hearing }
import ./lines { Line }

pub fn title_of(hearing: Hearing) -> Text { "Evidence of {hearing.speaker_name()}" }

pub fn dateline_of(hearing: Hearing) -> Text { "Heard on {date_with_weekday(hearing.date)}" }

pub fn fair_text(line: Line) -> Text {
  line.minute?.text else "[Not yet converted: {line.sentence.spoken}]"
}

pub fn paragraphs_of(lines: [Line]) -> List<List<Line>> {
  var paragraphs = List<List<Line>>()
  for line in lines {
    if not line.sentence.starts_paragraph and edit paragraphs.last() is some(paragraph) {
      paragraph.push(line)
    } else {
      paragraphs.push([line])
    }
  }

  paragraphs
}

pub fn plain_text(hearing: Hearing, lines: [Line]) -> Text {
  claim every line in lines {
    if line.minute is some(minute) { result.contains(minute.text) }
  }

  var text = "{title_of(hearing)}\n{dateline_of(hearing)}"
  for index, line in lines {
    invariant every done in lines[..index] {
      if done.minute is some(minute) { text.contains(minute.text) }
    }

    text.add(if line.sentence.starts_paragraph { "\n\n" } else { " " })
    text.add(fair_text(line))
  }

  text + "\n"
}

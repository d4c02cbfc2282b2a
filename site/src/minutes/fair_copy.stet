// The finished minutes, as they're shown, copied and downloaded. Anything that's unfinished stands
// in square brackets, so that nothing is left out and nothing passes for done.
import ../reporting/calendar { date_with_weekday }
import ../reporting/hearing { Hearing }
import ./lines { Line }

pub fn title_of(hearing: Hearing) -> Text { "Evidence of {hearing.speaker_name()}" }

pub fn dateline_of(hearing: Hearing) -> Text { "Heard on {date_with_weekday(hearing.date)}" }

pub fn fair_text(line: Line) -> Text {
  line.minute?.text else "[Not yet converted: {line.sentence.with_tag()}]"
}

pub fn paragraphs_of(lines: [Line]) -> List<List<Line>> {
  claim identical(result.flat_map(paragraph => paragraph), lines)

  var paragraphs = List<List<Line>>()
  for index, line in lines {
    invariant identical(paragraphs.flat_map(paragraph => paragraph), lines[..index])

    if not line.sentence.starts_paragraph and edit paragraphs.last() is some(paragraph) {
      paragraph.push(line)
    } else {
      paragraphs.push([line])
    }
  }

  paragraphs
}

// Each sentence has its own place, in order, with white space before it.
spec fn set_out(lines: [Line]) -> [u8] {
  lines.flat_map(line => {
    gap = if line.sentence.starts_paragraph { "\n\n" } else { " " }
    match line.minute {
      some(minute) => gap + minute.text
      none => gap + "[Not yet converted: " + line.sentence.with_tag() + "]"
    }
  })
}

pub fn plain_text(hearing: Hearing, lines: [Line]) -> Text {
  claim result == title_of(hearing) + "\n" + dateline_of(hearing) + set_out(lines) + "\n"

  var text = "{title_of(hearing)}\n{dateline_of(hearing)}"
  for line in lines {
    text.add(if line.sentence.starts_paragraph { "\n\n" } else { " " })
    text.add(fair_text(line))
  }

  text + "\n"
}

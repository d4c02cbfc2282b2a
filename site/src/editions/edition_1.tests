import test_tabs { css }
import ../minutes/cases { unticked }
import ../minutes/record { current_edition }
import ../reading/words { words_of }
import ../reporting/context { Context }
import ../reporting/corrections { corrections_for }
import ../reporting/doubts { Meaning }
import ../reporting/helpers { hearing_of }
import ./reopening {
  downloaded, move_hearing, opened_on, read_back, reopened_from, reword, rewording, work_with_days,
}

with test_tabs

test "saved work opens with the clerk's answers and rewordings, and keeps them when it's saved again" {
  minutes = [
    "Ms Okafor said that they had left on Monday 22 February 2027.",
    "She added that she had noticed that the day before.",
    "She said that she had sat with him on that final night.",
    "She added that she had said that on the previous Friday.",
    // These rewordings would have left the hearing misdated, and a "yesterday" in the minutes.
    "She said that she had written a week before 2 March 2027.",
    "She added that she had seen that on the morning of 2 March 2027.",
  ].join(" ")

  tab = opened_on(work_with_days)
  tab.click("Fair copy")
  expect tab.texts(css(".paragraph")) == [minutes] and tab.count(css(".unfinished")) == 0
  tab.type("Speaking to", "the Panel")
  tab.reload()
  tab.click("Fair copy")
  expect tab.texts(css(".paragraph")) == [minutes]
}

test "a saved rewording of a day gives way when the hearing date changes" {
  tab = opened_on(work_with_days)
  tab.click("Fair copy")
  tab.type("Hearing date", "2027-03-10")
  tab.focus("Speaker")
  tab.reload()
  tab.click("Fair copy")
  minutes = tab.texts(css(".paragraph"))[0]
  for part in ["had noticed that on 9 March 2027.", "that [last night?].", "that [last Friday?]."] {
    expect minutes.contains(part)
  }
}

test "a rewording that lapsed with the hearing date stays lapsed when the work is opened" {
  var record = unticked("I left last Friday.")
  reword(edit record, 0, 2, "the week before")
  expect downloaded(record).contains("had left the week before.")
  move_hearing(edit record, -4)
  expect downloaded(reopened_from(each(current_edition, 0), record))
    .contains("had left [last Friday?].")
}

test "a rewording that lapsed with an answer stays lapsed when the work is opened" {
  var record = unticked("I left on Friday.")
  record.answer(0, 3, :unchanged)
  reword(edit record, 0, 3, "some Friday")
  expect downloaded(record).contains("had left on some Friday.")
  record.answer(0, 3, :past)
  expect downloaded(reopened_from(each(current_edition, 0), record))
    .contains("had left on Friday 26 February 2027.")
}

test "earlier work is carried over only once" {
  var record = read_back(work_with_days.replace("2027-03-03", "2027-03-10"))
  move_hearing(edit record, 0)
  expect downloaded(record).contains("with him on that [last night?].")
  expect downloaded(reopened_from(current_edition, record)) == downloaded(record)
}

test "earlier work isn't asked again whether its converted sentences are minutes" {
  var record = unticked("She said it was late. She said it was wet.")
  record.put_back(1)
  var opened = reopened_from(0, record)
  opened.convert(1)
  expect downloaded(opened).ends_with(
    "that she (not Ms Okafor) had said it had been late. [Minutes?] She said it was wet.\n"
  )
}

test "a rewording of what the page writes now is opened just as it was saved" {
  for spoken in ["I saw this this morning.", "I said that last Friday.", "I am here on Friday."] {
    for answer in [Meaning.past, Meaning.unchanged, Meaning.body] {
      answers = Map.of(words_of(spoken), word => (word.at, answer))
      pieces = report(spoken, Context { hearing: hearing_of(), answers }).pieces
      saved = corrections_for(pieces, pieces.map(piece => "{piece.text} or so"))
      expect carried_over(pieces, answers, saved) == saved
    }
  }
}

import test_tabs { css, open_blank_tab }
import ../reading/words { words_of }
import ../reporting/corrections { corrections_for }
import ../reporting/doubts { Meaning }
import ../reporting/helpers { hearing_of }

with test_tabs

// As saved by a page that left "this yesterday" and "that last Friday", and dated "that last
// night".
const earlier_work = [
  `{"hearing":{"speaker":"Ms Okafor","gender":"she","body":"the Rivers Trust",`,
  `"listener":"the Chair","date":"2027-03-03"},`,
  `"testimony":"We left last Monday. I saw this yesterday. I sat with him on that last night. `,
  `I said that last Friday. I wrote a week ago yesterday. I saw this yesterday morning.",`,
  `"sentences":[`,
  `{"spoken":"We left last Monday.","starts_paragraph":true,`,
  `"stage":"converted","answers":[[0,"others"],[2,"further"]],"corrections":[]},`,
  `{"spoken":"I saw this yesterday.","starts_paragraph":false,`,
  `"stage":"converted","answers":[],"corrections":[`,
  `{"slot":{"at":1,"is_insertion":false},"instead_of":"had seen","wording":"had noticed"},`,
  `{"slot":{"at":3,"is_insertion":false},"instead_of":"yesterday","wording":"the day before"}]},`,
  `{"spoken":"I sat with him on that last night.","starts_paragraph":false,`,
  `"stage":"converted","answers":[],"corrections":[`,
  `{"slot":{"at":6,"is_insertion":false},"instead_of":"on the night of 2 March 2027",`,
  `"wording":"final night"}]},`,
  `{"spoken":"I said that last Friday.","starts_paragraph":false,`,
  `"stage":"converted","answers":[],"corrections":[`,
  `{"slot":{"at":3,"is_insertion":false},"instead_of":"last","wording":"on the previous"}]},`,
  `{"spoken":"I wrote a week ago yesterday.","starts_paragraph":false,`,
  `"stage":"converted","answers":[],"corrections":[`,
  `{"slot":{"at":5,"is_insertion":false},"instead_of":"on 2 March 2027","wording":"of 2 March"}]},`,
  `{"spoken":"I saw this yesterday morning.","starts_paragraph":false,`,
  `"stage":"converted","answers":[],"corrections":[`,
  `{"slot":{"at":4,"is_insertion":false},"instead_of":"morning","wording":"at dawn"}]}]}`,
].join("")

fn reopened() -> test_tabs.BrowserTab {
  tab = open_blank_tab()
  tab.store(:local, "record", earlier_work)
  tab.visit("/")
  tab.click("Fair copy")
  tab
}

test "saved work opens with the clerk's answers and rewordings, and keeps them when it's saved again" {
  minutes = [
    "Ms Okafor said that they had left on Monday 22 February 2027.",
    "She added that she had noticed that the day before.",
    "She said that she had sat with him on that final night.",
    "She added that she had said that on the previous Friday.",
    // These rewordings would have left the hearing misdated, and a "yesterday" in the minutes.
    "She said that she had written a week before 2 March 2027.",
    "She added that she had seen that on the morning of 2 March 2027.",
  ].join(" ")

  tab = reopened()
  expect tab.texts(css(".paragraph")) == [minutes] and tab.count(css(".unfinished")) == 0
  tab.type("Speaking to", "the Panel")
  tab.reload()
  tab.click("Fair copy")
  expect tab.texts(css(".paragraph")) == [minutes]
}

test "a saved rewording of a day gives way when the hearing date changes" {
  tab = reopened()
  tab.type("Hearing date", "2027-03-10")
  tab.focus("Speaker")
  tab.reload()
  tab.click("Fair copy")
  minutes = tab.texts(css(".paragraph"))[0]
  for part in ["had noticed that on 9 March 2027.", "that [last night?].", "that [last Friday?]."] {
    expect minutes.contains(part)
  }
}

test "a rewording of what the page writes now is opened just as it was saved" {
  for spoken in ["I saw this this morning.", "I said that last Friday.", "I am here on Friday."] {
    for answer in [Meaning.past, Meaning.unchanged, Meaning.body] {
      answers = Map.of(words_of(spoken), word => (word.at, answer))
      pieces = report(spoken, Context { hearing: hearing_of(), answers }).pieces
      saved = corrections_for(pieces, pieces.map(piece => "{piece.text} or so"))
      expect carried_over(pieces, saved) == saved
    }
  }
}

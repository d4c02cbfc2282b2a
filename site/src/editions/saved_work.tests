import test_tabs { css, open_blank_tab }
import ../minutes/cases { unticked }
import ../reporting/doubts { Meaning }
import ./reopening { downloaded, move_hearing, opened_on, reopened_from, reword, work_with_days }

with test_tabs

// Each has its doubt or its day at word 3, so that the steps often meet.
const dated_sentences = [
  "I left it last Friday.", "I left on Friday.", "I saw that last night.", "I saw this yesterday.",
  "I saw that last Monday.", "I saw it last March.", "It is late now.", "I saw the yesterday log.",
  "I saw it this morning.", "I read it, we said.",
]

table Answer | meaning: Meaning {
  past       | :past
  present    | :present
  further    | :further
  unchanged  | :unchanged
  body       | :body
}

type Days = Int where -7 <= it <= 7
type Near = Int where 2 <= it <= 4
type Step = answer(Answer) | reword(Near) | move_hearing(Days) | quote(Bool) | start_again
type Steps = List<Step> where it.size <= 8

test "any work that's saved reopens with the same fair copy" (steps: Steps) {
  set_time_limit(120s)
  for spoken in dated_sentences {
    var record = unticked(spoken)
    for step in steps {
      match step {
        :answer(answer) => record.answer(0, 3, answer.meaning)
        :reword(word) => reword(edit record, 0, word, "whenever")
        :move_hearing(days) => move_hearing(edit record, days)
        :quote(is_quoted) => record.set_quoted(0, is_quoted)
        :start_again => {
          record.put_back(0)
          record.convert(0)
        }
      }
    }

    expect record_from(json.encode(record)) == record
    expect downloaded(reopened_from(0, record)) == downloaded(record)
  }
}

const notice = "The saved work couldn’t be read, so this is the sample."

test "the clerk is told when the saved work can't be read" {
  tab = opened_on("broken")
  expect tab.is_visible("4 of 11 converted")
  expect tab.texts(css("main [role=alert]")) == [notice]
}

test "the notice is given for any damage to the saved work, and only then" {
  (saved, is_damaged) = each(
    (work_with_days, false),
    (work_with_days.first_bytes(300), true),
    (work_with_days.replace("converted", "shifted"), true),
    (work_with_days.replace("2027-03-03", "0001-03-03"), true),
    ("", true),
    ("null", true),
    (`{}`, true),
  )

  tab = opened_on(saved)
  expect tab.is_visible(notice) == is_damaged
  expect tab.is_visible("Paste your own testimony") == is_damaged
  tab.reload()
  expect tab.is_visible(notice) == is_damaged
}

test "there's no notice on a first visit, or once new work has been saved" {
  first = open_blank_tab(browser: "new")
  first.visit("/")
  expect first.is_visible("4 of 11 converted") and not first.is_visible(notice)
  tab = opened_on("broken")
  tab.click("Convert next")
  expect not tab.is_visible(notice)
}

// As saved by a page that minuted fillers, left "she" unmarked, and wrote "before the hearing".
const work_for_two_upgrades = [
  `{"hearing":{"speaker":"Ms Okafor","gender":"she","body":"the Trust","listener":"the Chair",`,
  `"date":"2027-03-03"},"testimony":"She gave the, um, keys to us an hour ago.","sentences":[`,
  `{"spoken":"She gave the, um, keys to us an hour ago.","starts_paragraph":true,`,
  `"stage":"converted","answers":[[8,"body"]],"corrections":[`,
  `{"slot":{"at":0,"is_insertion":false},"instead_of":"she","wording":"the manager"},`,
  `{"slot":{"at":11,"is_insertion":false},"instead_of":"before the hearing",`,
  `"wording":"previously"}],"tag":"","is_note":false}],`,
  `"edition":3,"is_transcript":false,"turns":[],"people":{}}`,
].join("")

test "work that needs two upgrades keeps its decisions through both" {
  tab = opened_on(work_for_two_upgrades)
  tab.click("Fair copy")
  expect tab.texts(css(".paragraph"))
    == ["Ms Okafor said that the manager had given the keys to the Trust an hour previously."]
  expect tab.count(css(".unfinished")) == 0
}

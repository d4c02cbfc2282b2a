import test_tabs { BrowserTab, css, open_blank_tab, open_tab }
import ../minutes/cases { in_lines }

with test_tabs

const case_1 = "MR HALE: I have the log. / Q. Did you check your notes yesterday? / "
  + "A. No, I didn't. I was probably asleep."

const case_1_minutes: List<Text> = [
  "Mr Hale said that he had the log.",
  "Mr Hale asked whether Ms Okafor had checked her notes on 2 March 2027.",
  "Ms Okafor replied that no, she had not. She added that she had probably been asleep.",
]

// Fills in the dialog for new testimony, and leaves it open.
fn pasted(testimony: Str) -> BrowserTab {
  tab = open_tab("/")
  tab.click("New testimony")
  tab.type("Testimony", in_lines(testimony))
  tab.type("Speaker", "Ms Okafor")
  tab.type("Pronouns", "she / her")
  tab.type("Hearing date", "2027-03-03")
  tab.type("Speaking for", "the Trust")
  tab
}

fn fair_copy(tab: BrowserTab) -> List<Text> {
  tab.click("Fair copy")
  paragraphs = tab.texts(css(".paragraph"))
  tab.click("Working draft")
  paragraphs
}

test "a transcript ticks the box, and its turns are shown before and after they're converted" {
  tab = pasted(case_1)
  expect tab.is_checked("Transcript") and tab.is_visible("4 sentences")
  tab.click("Start")
  expect tab.texts(css(".turn")) == ["Mr Hale", "Mr Hale", "Ms Okafor"]
  expect tab.texts(css(".spoken"))[2..] == ["A. No, I didn't.", "I was probably asleep."]
  expect fair_copy(tab)[1] == "[Not yet converted: Q. Did you check your notes yesterday?]"
  tab.click("Convert all")
  expect tab.texts(css(".turn")) == ["Mr Hale", "Mr Hale", "Ms Okafor"]
  expect fair_copy(tab) == case_1_minutes and tab.count(css(".to-decide")) == 0
  tab.click("Original of sentence 2")
  expect tab.texts(css(".original blockquote")) == ["Q. Did you check your notes yesterday?"]
}

test "notes are nobody's, and need no converting" {
  tab = pasted("MS ADAEZE OKAFOR (sworn) / Q. Why? / A. I left. / (Pause) / I came.")
  expect tab.is_visible("3 sentences and 2 notes")
  tab.click("Start")
  expect tab.texts(css(".note")) == ["MS ADAEZE OKAFOR (sworn)", "(Pause)"]
  expect tab.texts(css(".turn")) == ["Counsel", "Ms Okafor", "Ms Okafor"]
  expect tab.is_visible("0 of 3 converted")
  for _ in 0..3 { tab.click("Convert next") }
  tab.click("Read the fair copy")
  expect tab.texts(css(".paragraph"))[3] == "(Pause)" and tab.count(css(".unfinished")) == 0
}

test "one tag doesn't tick the box" {
  tab = pasted("A. I left.")
  expect not tab.is_checked("Transcript")
  tab.click("Start")
  tab.click("Convert all")
  expect fair_copy(tab) == ["A. Ms Okafor said that she had left."] and tab.count(css(".turn")) == 0
}

test "a box that's been set stays so while the clerk types on" {
  tab = pasted("NAME: Adaeze Okafor / ROLE: Manager")
  expect tab.is_checked("Transcript")
  tab.click("Transcript")
  tab.type("Testimony", "NAME: Adaeze Okafor\nROLE: Manager\n\nA. I left.")
  expect not tab.is_checked("Transcript")
  tab.click("Start")
  tab.click("Convert all")
  expect fair_copy(tab) == [
    "Ms Okafor said: “NAME: Adaeze Okafor ROLE: Manager”",
    "A. Ms Okafor said that she had left.",
  ]

  tab.click("Edit")
  expect not tab.is_checked("Transcript")
}

test "ticking the box is a change that Escape keeps, and that makes another tab's edit stale" {
  (first, second) = (open_tab("/"), open_tab("/"))
  first.click("Edit")
  second.click("Edit")
  second.click("Transcript")
  second.press("escape")
  second.click("Save")
  expect first.is_disabled("Save")
}

// Case 1, as the page saved it before it knew of transcripts.
const earlier_work = [
  `{"hearing":{"speaker":"Ms Okafor","gender":"she","body":"the Trust","listener":"the Chair",`,
  `"date":"2027-03-03"},"testimony":"MR HALE: I have the log.\nQ. Did you check your notes `,
  `yesterday?\nA. No, I didn't. I was probably asleep.","sentences":[`,
  `{"spoken":"MR HALE: I have the log.","starts_paragraph":true,`,
  `"stage":"converted","answers":[],"corrections":[]},`,
  `{"spoken":"Q. Did you check your notes yesterday?","starts_paragraph":true,`,
  `"stage":"converted","answers":[],"corrections":[]},`,
  `{"spoken":"A. No, I didn't.","starts_paragraph":true,`,
  `"stage":"converted","answers":[],"corrections":[]},`,
  `{"spoken":"I was probably asleep.","starts_paragraph":false,`,
  `"stage":"converted","answers":[],"corrections":[]}],"edition":2}`,
].join("")

test "earlier work opens unticked and as it was, and can then be ticked" {
  tab = open_blank_tab()
  tab.store(:local, "record", earlier_work)
  tab.visit("/")
  expect fair_copy(tab) == [
    "Ms Okafor said that MR HALE: she had the log.",
    "Ms Okafor asked: “Q. Did you check your notes yesterday?”",
    "A. Ms Okafor said that no, she had not. She added that she had probably been asleep.",
  ]

  tab.click("Edit")
  expect not tab.is_checked("Transcript")
  tab.click("Transcript")
  tab.click("Save")
  tab.click("Convert all")
  expect fair_copy(tab) == case_1_minutes
}

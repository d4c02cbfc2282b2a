import test_tabs { BrowserTab, css, open_blank_tab, open_tab }
import ../minutes/cases { in_lines }

with test_tabs

const short_hearing = "MR HALE: I have the log. / Q. Did you check your notes yesterday? / "
  + "A. No, I didn't. I was probably asleep."

const short_hearing_minutes: List<Text> = [
  "Mr Hale said that he had the log.",
  "Mr Hale asked whether Ms Okafor had checked her notes on 2 March 2027.",
  "Ms Okafor replied that no, she had not. She added that she had probably been asleep.",
]

// Fills in the dialog for new testimony, and leaves it open.
fn pasted_in_dialog(testimony: Str) -> BrowserTab {
  tab = open_tab("/")
  tab.click("New testimony")
  tab.type("Testimony", in_lines(testimony))
  tab.type("Speaker", "Ms Okafor")
  tab.type("Pronouns", "she / her")
  tab.type("Hearing date", "2027-03-03")
  tab.type("Speaking for", "the Trust")
  tab
}

fn fair_copy(tab: BrowserTab) -> List<Text> {
  tab.click("Fair copy")
  paragraphs = tab.texts(css(".paragraph"))
  tab.click("Working draft")
  paragraphs
}

test "a transcript ticks the box, and its turns are shown before and after they're converted" {
  tab = pasted_in_dialog(short_hearing)
  expect tab.is_checked("Transcript") and tab.is_visible("4 sentences")
  tab.click("Start")
  expect tab.texts(css(".turn")) == ["Mr Hale", "Mr Hale", "Ms Okafor"]
  expect tab.texts(css(".spoken"))[2..] == ["A. No, I didn't.", "I was probably asleep."]
  expect fair_copy(tab)[1] == "[Not yet converted: Q. Did you check your notes yesterday?]"
  tab.click("Convert all")
  expect tab.texts(css(".turn")) == ["Mr Hale", "Mr Hale", "Ms Okafor"]
  expect fair_copy(tab) == short_hearing_minutes and tab.count(css(".to-decide")) == 0
  tab.click("Original of sentence 2")
  expect tab.texts(css(".original blockquote")) == ["Q. Did you check your notes yesterday?"]
}

test "notes are nobody's, and need no converting" {
  tab = pasted_in_dialog("MS ADAEZE OKAFOR (sworn) / Q. Why? / A. I left. / (Pause) / I came.")
  expect tab.is_visible("3 sentences and 2 notes")
  tab.click("Start")
  expect tab.texts(css(".note")) == ["MS ADAEZE OKAFOR (sworn)", "(Pause)"]
  expect tab.texts(css(".turn")) == ["Counsel", "Ms Okafor", "Ms Okafor"]
  expect tab.is_visible("0 of 3 converted")
  for _ in 0..3 { tab.click("Convert next") }
  tab.click("Read the fair copy")
  expect tab.texts(css(".paragraph"))[3] == "(Pause)" and tab.count(css(".unfinished")) == 0
}

test "one tag doesn't tick the box" {
  tab = pasted_in_dialog("A. I left.")
  expect not tab.is_checked("Transcript")
  tab.click("Start")
  tab.click("Convert all")
  expect fair_copy(tab) == ["A. Ms Okafor said that she had left."] and tab.count(css(".turn")) == 0
}

test "a box that's been set stays so while the clerk types on" {
  tab = pasted_in_dialog("NAME: Adaeze Okafor / ROLE: Manager")
  expect tab.is_checked("Transcript")
  tab.click("Transcript")
  tab.type("Testimony", "NAME: Adaeze Okafor\nROLE: Manager\n\nA. I left.")
  expect not tab.is_checked("Transcript")
  tab.click("Start")
  tab.click("Convert all")
  expect fair_copy(tab) == [
    "Ms Okafor said: “NAME: Adaeze Okafor ROLE: Manager”",
    "A. Ms Okafor said that she had left.",
  ]

  tab.click("Edit")
  expect not tab.is_checked("Transcript")
}

test "ticking the box is a change that Escape keeps, and that makes another tab's edit stale" {
  (first, second) = (open_tab("/"), open_tab("/"))
  first.click("Edit")
  second.click("Edit")
  second.click("Transcript")
  second.press("escape")
  second.click("Save")
  expect first.is_disabled("Save")
}

// One turn doesn't tick the Transcript box by itself.
fn converted_in_tab(testimony: Str, is_one_turn: Bool = false) -> BrowserTab {
  tab = pasted_in_dialog(testimony)
  if is_one_turn { tab.click("Transcript") }
  tab.click("Start")
  tab.click("Convert all")
  tab
}

test "the minutes follow a change to someone's name, after a reload too" {
  tab = converted_in_tab(
    "Q. Didn't you hear the alarm? / A. No. / Q. Didn't anyone check? / A. Who told you that?"
  )
  tab.click("1 to decide")
  expect tab.texts(css(".reading span")) == ["Counsel", "the Chair", "the Inquiry", "one"]
  tab.click(css(".reading span", text: "Counsel"))
  tab.type("Name for COUNSEL", "Mr Hale")
  tab.reload()
  expect fair_copy(tab) == [
    "Mr Hale asked whether Ms Okafor had not heard the alarm.",
    "Ms Okafor replied: “No.”",
    "Mr Hale asked: “Didn't anyone check?”",
    "Ms Okafor asked who had told Mr Hale that.",
  ]
}

test "the others are listed with their pronouns, which can be changed and undone" {
  tab = converted_in_tab("MS ROE: I am late. / THE CHAIR: I am here to help. / MS OKAFOR: Yes.")
  expect tab.texts(css(".people .tag")) == ["MS ROE", "THE CHAIR"]
  expect tab.value("Name for THE CHAIR") == "the Chair"
    and tab.value("Pronouns for MS ROE") == "she"
  tab.type("Pronouns for MS ROE", "they / them")
  expect fair_copy(tab)[0] == "Ms Roe said that they were late."
  tab.click("Undo")
  expect fair_copy(tab)[0] == "Ms Roe said that she was late."
  tab.click("New testimony")
  tab.type("Testimony", "I left.")
  tab.click("Start")
  expect tab.count(css(".people")) == 0
}

test "a turn can be given to someone else, which outlasts Redo, a reload and an edit" {
  tab = converted_in_tab(
    "MR HALE: I have the log. / MS ROE: I have the rota. / Q. Was it locked? / A. Yes."
  )
  before = fair_copy(tab)
  expect before[2] == "Ms Roe asked whether it had been locked."
  var given = copy before
  given[2] = "Mr Hale asked whether it had been locked."
  tab.click("Original of sentence 3")
  tab.click("Give this turn to")
  expect tab.texts(css("[role=menuitemradio]")) == ["Ms Okafor", "Mr Hale", "Ms Roe"]
  tab.click(css("[role=menuitemradio]", text: "Mr Hale"))
  expect fair_copy(tab) == given and tab.texts(css(".turn"))[2] == "Mr Hale"
  tab.click("Undo")
  expect fair_copy(tab) == before
  tab.click("Redo")
  tab.reload()
  expect fair_copy(tab) == given
  tab.click("Edit")
  tab.type("Testimony", "THE CHAIR: We will begin.\n{tab.value("Testimony")}")
  tab.click("Save")
  expect fair_copy(tab)[1..] == given
}

test "one answer for every 'we' goes only to the same person's" {
  tab = converted_in_tab("A. We left. We came. / MR HALE: We know.")
  tab.click("we, to decide in sentence 1")
  tab.click("Answer for 1 other sentence too")
  tab.click("she and her colleagues")
  expect fair_copy(tab)[1] == "Mr Hale said that [we?] knew." and tab.is_visible("1 to decide")
}

test "two tabs can change the people and the turns at once" {
  first = converted_in_tab("MR HALE: Go on. / MS ROE: Yes. / Q. Was it locked?")
  second = open_tab("/")
  first.click("Original of sentence 3")
  first.click("Give this turn to")
  second.type("Name for MR HALE", "Sir John")
  first.click(css("[role=menuitemradio]", text: "Sir John"))
  expect fair_copy(second)[2] == "Sir John asked whether it had been locked."
}

const interrupted = "Q. Was the door you used locked? / A. I locked it -- / "
  + "Q. -- do you accept you missed it? / Q. Do you stand by the statement you made? / "
  + "A. — and then I left."

test "counsel's everyday questions reach the fair copy with nothing to decide" {
  tab = converted_in_tab(interrupted)
  expect tab.count(css(".to-decide")) == 0
  expect fair_copy(tab) == [
    "Counsel asked: “Was the door you used locked?”",
    "Ms Okafor replied: “I locked it --”",
    "Counsel asked: “-- do you accept you missed it?”",
    "Counsel asked whether Ms Okafor stood by the statement she had made.",
    "Ms Okafor replied: “— and then I left.”",
  ]
}

test "longer openings and 'that' are reported, and the draft says why 'the two of you' is quoted" {
  tab = converted_in_tab(
    "Q. Is that your signature on page 4? / A. It is. / Q. Which of the nurses did you call? / "
      + "Q. Did the two of you discuss it?"
  )
  expect tab.count(css(".to-decide")) == 0
  expect tab.texts(css(".remark"))
    == ["This seems to be put to several people, not just the witness, so it’s quoted."]
  expect fair_copy(tab) == [
    "Counsel asked whether that was Ms Okafor’s signature on page 4.",
    "Ms Okafor replied that it was.",
    "Counsel asked which of the nurses Ms Okafor had called.",
    "Counsel asked: “Did the two of you discuss it?”",
  ]
}

test "where there are two grounds for quoting, the remark gives one that can't be overruled" {
  span = "A day such as “tomorrow week” can’t safely be dated, so it’s quoted."
  broken_off = "This breaks off at the end of its turn, so it’s quoted as it was spoken."
  (tag, sentence, frame, remark) = each(
    ("Q.", "Did you both go tomorrow week?", "Counsel asked", span),
    ("A.", "He said, I will go tomorrow week.", "Ms Okafor said", span),
    ("Q.", "Did you both, er, see it --", "Counsel said", broken_off),
  )

  tab = converted_in_tab("{tag} {sentence}", is_one_turn: true)
  expect tab.texts(css(".minute")) == ["{frame}: “{sentence}”"]
  expect tab.texts(css(".remark")) == [remark]
  tab.click("Original of sentence 1")
  expect tab.is_visible("Put it back") and not tab.is_visible("Report it instead")
}

test "the original lists a filler, a marked pronoun, a short form and 'ago' in their order" {
  tab = converted_in_tab("A. Um, she'd no idea five minutes ago.", is_one_turn: true)
  expect fair_copy(tab)
    == ["Ms Okafor said that she (not Ms Okafor) had had no idea five minutes earlier."]
  tab.click("Original of sentence 1")
  expect tab.texts(css(".alterations li")) == [
    "Um → left out A filler is left out",
    "she → she (not Ms Okafor) Someone else, who shares this pronoun with Ms Okafor",
    "'d → had had The past moves back to the past perfect",
    "ago → earlier It may have been during the hearing",
  ]
}

test "a transcript fits a phone, and random clicks and keys don't break it" {
  set_time_limit(120s)
  tab = converted_in_tab("DAY 3 / COUNSEL TO THE INQUIRY: We know you. / (Pause) / {short_hearing}")
  tab.resize(360, 740)
  tab.click("Original of sentence 2")
  expect not tab.overflows_horizontally(css("html"))
  tab.run_random_steps(60)
}

// The short hearing, as the page saved it before it knew of transcripts.
const work_before_transcripts = [
  `{"hearing":{"speaker":"Ms Okafor","gender":"she","body":"the Trust","listener":"the Chair",`,
  `"date":"2027-03-03"},"testimony":"MR HALE: I have the log.\nQ. Did you check your notes `,
  `yesterday?\nA. No, I didn't. I was probably asleep.","sentences":[`,
  `{"spoken":"MR HALE: I have the log.","starts_paragraph":true,`,
  `"stage":"converted","answers":[],"corrections":[]},`,
  `{"spoken":"Q. Did you check your notes yesterday?","starts_paragraph":true,`,
  `"stage":"converted","answers":[],"corrections":[]},`,
  `{"spoken":"A. No, I didn't.","starts_paragraph":true,`,
  `"stage":"converted","answers":[],"corrections":[]},`,
  `{"spoken":"I was probably asleep.","starts_paragraph":false,`,
  `"stage":"converted","answers":[],"corrections":[]}],"edition":2}`,
].join("")

test "earlier work opens unticked and as it was, and can then be ticked" {
  tab = open_blank_tab()
  tab.store(:local, "record", work_before_transcripts)
  tab.visit("/")
  expect fair_copy(tab) == [
    "Ms Okafor said that MR HALE: she had the log.",
    "Ms Okafor asked: “Q. Did you check your notes yesterday?”",
    "A. Ms Okafor said that no, she had not. She added that she had probably been asleep.",
  ]

  tab.click("Edit")
  expect not tab.is_checked("Transcript")
  tab.click("Transcript")
  tab.click("Save")
  tab.click("Convert all")
  expect fair_copy(tab) == short_hearing_minutes
}

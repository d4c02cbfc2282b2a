import test_tabs { css, open_blank_tab, open_tab }
import time

with test_tabs

test "a clerk pastes new testimony, and sets the speaker and the date" {
  tab = open_tab("/")
  tab.click("New testimony")
  expect tab.is_disabled("Start") and tab.is_visible("0 sentences")
  tab.type("Testimony", "I am the\nnight porter. I left yesterday.")
  expect tab.is_visible("2 sentences")
  tab.type("Speaker", "Mx Lee")
  tab.type("Hearing date", "2027-01-01")
  tab.click("Start")
  expect tab.texts(css(".spoken")) == ["I am the night porter.", "I left yesterday."]
  tab.click("Convert all")
  expect tab.texts(css(".minute")) == [
    "Mx Lee said that they were the night porter.",
    "They added that they had left on 31 December 2026.",
  ]

  tab.click("Undo")
  tab.click("Undo")
  expect tab.value("Speaker") == "Ms Okafor" and tab.is_visible("4 of 11 converted")
}

test "a dialog that's cancelled half filled changes nothing" {
  tab = open_tab("/")
  tab.click("New testimony")
  tab.type("Testimony", "I left.")
  tab.type("Speaker", "Mx Lee")
  tab.click("Cancel")
  expect tab.value("Speaker") == "Ms Okafor" and tab.is_visible("4 of 11 converted")
  expect tab.is_disabled("Undo")
}

test "testimony can come from a text file, and any other file is turned down" {
  tab = open_tab("/")
  tab.add_file("scan.txt", "text/plain", [0xff, 0xfe, 0x00])
  tab.add_file("day1.txt", "text/plain", "I left.\r\n\r\nI came back.".bytes)
  tab.click("New testimony")
  tab.type(css("input[type=file]"), "scan.txt")
  expect tab.is_visible("That isn’t a plain text file.")
  tab.type(css("input[type=file]"), "day1.txt")
  tab.click("Start")
  expect tab.texts(css(".starts-paragraph .spoken")) == ["I left.", "I came back."]
}

test "editing the testimony keeps the work on the sentences that didn't change" {
  tab = open_tab("/")
  tab.click("we, to decide in sentence 1")
  tab.click("they")
  tab.click("Edit")
  tab.type("Testimony", tab.value("Testimony").replace("eleven", "twelve"))
  tab.click("Save")
  expect tab.is_visible("3 of 11 converted") and tab.is_visible("they, decided in sentence 1")
  expect tab.texts(css(".spoken"))[0].ends_with("for twelve years.")
}

test "an unclosed quotation and pasted minutes are each left alone, and the page says so" {
  tab = open_tab("/")
  tab.click("Edit")
  tab.type("Testimony", "Ms Okafor said that she knew.\n\nHe told me “I am late. I will go.")
  tab.click("Save")
  tab.click("Convert all")
  expect tab.texts(css(".minute")) == [
    "Ms Okafor said that she knew.",
    "Ms Okafor said that he had told her “I am late. I will go.",
  ]

  expect tab.texts(css(".remark")) == [
    "This reads as minutes already, so it hasn’t been shifted again.",
    "A quotation here is never closed, so the rest of its paragraph is untouched.",
  ]
}

test "the first witness is heard today, and the next on the same date as the last" {
  tab = open_blank_tab()
  tab.set_time_zone("UTC")
  tab.visit("/")
  tab.click("New testimony")
  expect tab.value("Hearing date") == "{time.date(Clock.now())}"
  tab.type("Testimony", "I left.")
  tab.type("Hearing date", "2025-05-06")
  tab.click("Start")
  tab.click("New testimony")
  expect tab.value("Hearing date") == "2025-05-06"
}

test "an edit that was left open can't replace the next witness's testimony" {
  (first, second) = (open_tab("/"), open_tab("/"))
  first.click("Edit")
  second.click("New testimony")
  second.type("Testimony", "I am new.")
  second.click("Start")
  expect first.is_disabled("Save")
}

test "an edit is refused just when another tab has changed the words, and what's typed stays" {
  step = each("Edit", "New testimony", "Convert all")
  (first, second) = (open_tab("/"), open_tab("/"))
  first.click("Edit")
  first.type("Testimony", "I came.")
  second.click(step)
  is_stale = step != "Convert all"
  if is_stale {
    second.type("Testimony", "I left.")
    second.click(if step == "Edit" { "Save" } else { "Start" })
  }

  expect first.is_disabled("Save") == is_stale
  expect first.has_text(css("dialog"), "changed in another tab") == is_stale
  expect first.value("Testimony") == "I came."
}

test "Escape doesn't throw away testimony that's been typed" {
  tab = open_tab("/")
  tab.click("New testimony")
  tab.type("Testimony", "I left.")
  tab.press("escape")
  expect tab.count(css("dialog")) == 1 and tab.value("Testimony") == "I left."
  tab.click("Cancel")
  expect tab.count(css("dialog")) == 0
}

import test_tabs { css, open_tab }

with test_tabs

test "the page opens on a sample, whose first four sentences are converted" {
  tab = open_tab("/")
  expect tab.texts(css(".minute")) == [
    "Ms Okafor said that she had written to you on 30 November 2026, and we would publish soon.",
    "She added that she had managed the Millbrook pumping station for eleven years.",
    "She said that she probably had not seen the flood warning until 4.15 that morning.",
    "Ms Okafor said that her supervisor had told her, “We can’t afford a new pump, so don’t ask me again.”",
  ]

  expect tab.texts(css(".is-kept", text: "probably")) == ["probably"]
  expect tab.is_visible("4 of 11 converted")
}

test "sentences are converted one at a time, in order or out of it" {
  tab = open_tab("/")
  tab.click("Convert sentence 9")
  tab.click("Convert next")
  expect tab.texts(css(".minute"))[4..] == [
    "She asked why the alarm had been switched off.",
    "She said that she was not sure that anyone had read it.",
  ]

  expect tab.is_visible("6 of 11 converted")
  tab.click("Convert all")
  expect tab.is_visible("11 of 11 converted") and tab.count(css(".spoken")) == 0
}

test "converted sentences follow the speaker and the hearing date, and outlast a reload" {
  tab = open_tab("/")
  tab.type("Speaker", "Dr Rao")
  tab.type("Pronouns", "he / him")
  tab.type("Hearing date", "2028-03-01")
  tab.press("tab")
  tab.reload()
  expect tab.is_visible("“Yesterday” is Tuesday 29 February 2028")
  expect tab.texts(css(".minute"))[0].starts_with("Dr Rao said that he had written to")
  expect tab.texts(css(".minute .is-day")) == ["on 29 February 2028"]
}

test "a hearing date that's been cleared leaves the last one in force" {
  tab = open_tab("/")
  tab.type("Hearing date", "")
  tab.focus("Speaker")
  expect tab.texts(css(".minute .is-day")) == ["on 30 November 2026"]
  expect tab.value("Hearing date") == "2026-12-01"
}

test "a doubtful word is a menu, and its answer can be changed" {
  tab = open_tab("/")
  expect tab.is_visible("2 to decide")
  tab.click("we, to decide in sentence 1")
  expect tab.texts(css(".reading span"))
    == ["the Rivers Trust", "she and her colleagues", "she and the Chair", "they"]
  tab.click("the Rivers Trust")
  expect tab.is_visible("1 to decide")
  tab.click("the Rivers Trust, decided in sentence 1")
  tab.click("she and her colleagues")
  expect tab.texts(css(".minute"))[0].ends_with("and she and her colleagues would publish soon.")
}

test "the count of doubts leads to each in turn" {
  tab = open_tab("/")
  tab.click("2 to decide")
  tab.click("the Chair")
  tab.click("1 to decide")
  tab.click("they")
  expect tab.texts(css(".minute"))[0]
    == "Ms Okafor said that she had written to the Chair on 30 November 2026, and they would publish soon."
  expect tab.count(css(".to-decide")) == 0
}

test "one answer can be given for every open 'we', and only when that's asked for" {
  is_for_all = each(true, false)
  tab = open_tab("/")
  tab.click("Convert all")
  expect tab.is_visible("6 to decide")
  tab.click("we, to decide in sentence 1")
  if is_for_all { tab.click("Answer for 1 other sentence too") }
  tab.click("the Rivers Trust")
  (who, whose) = if is_for_all { ("the Rivers Trust", "the Rivers Trust’s") } else { ("we", "our") }
  expect tab.texts(css(".minute"))[5]
    == "She said that {who} checked the gauges twice a day, but {whose} logs did not always show it."
  expect tab.is_visible(if is_for_all { "3 to decide" } else { "5 to decide" })
}

test "an answer follows its name, and is asked for again if the name is cleared" {
  tab = open_tab("/")
  tab.click("we, to decide in sentence 1")
  tab.click("the Rivers Trust")
  tab.type("Speaking for", "Acme")
  expect tab.is_visible("Acme, decided in sentence 1")
  tab.type("Speaking for", "")
  expect tab.is_visible("we, to decide in sentence 1")
}

test "the original is one click away, with each change explained" {
  tab = open_tab("/")
  tab.click("Convert sentence 10")
  tab.click("Original of sentence 10")
  expect tab.texts(css(".original blockquote")) == ["I will bring the originals next Friday."]
  expect tab.texts(css(".alterations .was")) == ["I", "will"]
  tab.click("next Friday, to decide in sentence 10")
  tab.click("on Friday 11 December 2026")
  expect tab.texts(css(".alterations .was")) == ["I", "will", "next Friday"]
  expect tab.texts(css(".alterations .now")) == ["she", "would", "on Friday 11 December 2026"]
  expect tab.texts(css(".alterations small"))
    == ["The speaker", "“will” moves back to “would”", "10 days after the hearing"]
  tab.click("Original of sentence 10")
  expect tab.count(css(".original")) == 0
}

test "a sentence can be quoted, reported again and put back, and is only ever shifted once" {
  tab = open_tab("/")
  reported = "She added that she had managed the Millbrook pumping station for eleven years."
  spoken = "I have managed the Millbrook pumping station for eleven years."
  tab.click("Original of sentence 2")
  tab.click("Quote it instead")
  expect tab.texts(css(".minute"))[1] == "She said: “{spoken}”"
  tab.click("Report it instead")
  expect tab.texts(css(".minute"))[1] == reported
  tab.click("Put it back")
  expect tab.texts(css(".spoken"))[0] == spoken and tab.is_visible("3 of 11 converted")
  tab.click("Convert next")
  tab.click("Convert all")
  expect tab.texts(css(".minute"))[1] == reported
  expect tab.texts(css(".remark"))
    == ["This isn’t a statement or a simple question, so it’s quoted as it was spoken."]
}

test "each step can be undone and redone, and typing a name is one step" {
  tab = open_tab("/")
  expect tab.is_disabled("Undo")
  tab.click("Convert all")
  tab.type("Speaker", "Dr")
  tab.type("Speaker", "Dr Rao")
  tab.click("Undo")
  expect tab.value("Speaker") == "Ms Okafor" and tab.is_visible("11 of 11 converted")
  tab.click("Undo")
  expect tab.is_visible("4 of 11 converted") and tab.is_disabled("Undo")
  tab.click("Redo")
  expect tab.is_visible("11 of 11 converted")
}

test "two tabs share the work, and neither can undo the other's" {
  (first, second) = (open_tab("/"), open_tab("/"))
  first.click("Convert sentence 5")
  second.click("Convert sentence 9")
  expect first.is_visible("6 of 11 converted") and second.is_visible("6 of 11 converted")
  expect first.is_disabled("Undo")
  second.click("Undo")
  expect first.texts(css(".minute"))[4..] == ["She asked why the alarm had been switched off."]
}

test "a clerk pastes new testimony, and sets the speaker and the date" {
  tab = open_tab("/")
  tab.click("New testimony")
  expect tab.is_disabled("Start") and tab.is_visible("0 sentences")
  tab.type("Testimony", "I am the\nnight porter. I left yesterday.")
  expect tab.is_visible("2 sentences")
  tab.type("Speaker", "Mx Lee")
  tab.type("Hearing date", "2027-01-01")
  tab.click("Start")
  expect tab.texts(css(".spoken")) == ["I am the night porter.", "I left yesterday."]
  tab.click("Convert all")
  expect tab.texts(css(".minute")) == [
    "Mx Lee said that they were the night porter.",
    "They added that they had left on 31 December 2026.",
  ]

  tab.click("Undo")
  tab.click("Undo")
  expect tab.value("Speaker") == "Ms Okafor" and tab.is_visible("4 of 11 converted")
}

test "a dialog that's cancelled half filled changes nothing" {
  tab = open_tab("/")
  tab.click("New testimony")
  tab.type("Testimony", "I left.")
  tab.type("Speaker", "Mx Lee")
  tab.press("escape")
  expect tab.value("Speaker") == "Ms Okafor" and tab.is_visible("4 of 11 converted")
  expect tab.is_disabled("Undo")
}

test "testimony can come from a text file, and any other file is turned down" {
  tab = open_tab("/")
  tab.add_file("scan.txt", "text/plain", [0xff, 0xfe, 0x00])
  tab.add_file("day1.txt", "text/plain", "I left.\r\n\r\nI came back.".bytes)
  tab.click("New testimony")
  tab.type(css("input[type=file]"), "scan.txt")
  expect tab.is_visible("That isn’t a plain text file.")
  tab.type(css("input[type=file]"), "day1.txt")
  tab.click("Start")
  expect tab.texts(css(".starts-paragraph .spoken")) == ["I left.", "I came back."]
}

test "editing the testimony keeps the work on the sentences that didn't change" {
  tab = open_tab("/")
  tab.click("we, to decide in sentence 1")
  tab.click("they")
  tab.click("Edit")
  tab.type("Testimony", tab.value("Testimony").replace("eleven", "twelve"))
  tab.click("Save")
  expect tab.is_visible("3 of 11 converted") and tab.is_visible("they, decided in sentence 1")
  expect tab.texts(css(".spoken"))[0].ends_with("for twelve years.")
}

test "an unclosed quotation and pasted minutes are each left alone, and the page says so" {
  tab = open_tab("/")
  tab.click("Edit")
  tab.type("Testimony", "Ms Okafor said that she knew.\n\nHe told me “I am late. I will go.")
  tab.click("Save")
  tab.click("Convert all")
  expect tab.texts(css(".minute")) == [
    "Ms Okafor said that she knew.",
    "Ms Okafor said that he had told her “I am late. I will go.",
  ]

  expect tab.texts(css(".remark")) == [
    "This reads as minutes already, so it hasn’t been shifted again.",
    "A quotation here is never closed, so the rest of its paragraph is untouched.",
  ]
}

test "the finished minutes are shown, copied and downloaded" {
  tab = open_tab("/")
  tab.click("Convert all")
  for (count, answer) in [
    (6, "the Chair"),
    (5, "the Rivers Trust"),
    (4, "she and her colleagues"),
    (2, "the Inquiry"),
    (1, "on Friday 4 December 2026"),
  ] {
    tab.click("{count} to decide")
    tab.click(answer)
  }

  tab.click("Read the fair copy")
  paragraphs: List<Text> = [
    "Ms Okafor said that she had written to the Chair on 30 November 2026, and the Rivers Trust would "
      + "publish soon. She added that she had managed the Millbrook pumping station for eleven years. "
      + "She said that she probably had not seen the flood warning until 4.15 that morning.",
    "Ms Okafor said that her supervisor had told her, “We can’t afford a new pump, so don’t ask me "
      + "again.” She asked why the alarm had been switched off. She said that she and her colleagues "
      + "checked the gauges twice a day, but their logs did not always show it.",
    "Ms Okafor said that she had found about forty missing pages three days before the hearing (28 "
      + "November 2026). She asked whether the Inquiry had received her copy. She said that she was not "
      + "sure that anyone had read it. She added that she would bring the originals on Friday 4 "
      + "December 2026. She said: “Thank you.”",
  ]

  expect tab.texts(css(".paragraph")) == paragraphs and tab.count(css(".unfinished")) == 0
  minutes = "Evidence of Ms Okafor\nHeard on Tuesday 1 December 2026\n\n{paragraphs.join("\n\n")}\n"
  tab.click("Copy")
  expect tab.copied() == minutes and tab.is_visible("The minutes are copied.")
  tab.click("Download")
  expect tab.downloads().map(file => (file.name, file.text()))
    == [("minutes-2026-12-01.txt", minutes)]
}

test "unfinished minutes say so, and leave nothing out" {
  tab = open_tab("/")
  tab.click("Fair copy")
  expect tab.texts(css(".unfinished"))
    == ["Unfinished: 7 sentences to convert and 2 words to decide, in square brackets below."]
  paragraphs = tab.texts(css(".paragraph"))
  expect paragraphs[0].contains("written to [you?] on 30 November 2026, and [we?] would")
  expect paragraphs[2].ends_with("[Not yet converted: Thank you.]")
  tab.click("Copy")
  expect tab.is_visible("Copied, with the unfinished parts in brackets.")
}

test "a sentence can be reworded, but not its negatives, numbers or hedges" {
  tab = open_tab("/")
  tab.click("Original of sentence 3")
  tab.click("Reword it")
  expect tab.texts(css(".locked")) == ["probably", "not", "4.15"]
  expect tab.texts(css(".gloss small")) == ["hedge", "negative", "number"]
  tab.type("Wording for “seen”", " noticed ")
  tab.type("Wording for “flood”", "")
  reworded = "She said that she probably had not noticed the warning until 4.15 that morning."
  expect tab.texts(css(".preview")) == [reworded]
  tab.click("Save")
  expect tab.texts(css(".minute"))[2] == reworded
  tab.click("Reword it")
  expect tab.value("Wording for “seen”") == "noticed"
  tab.click("Reset")
  tab.click("Cancel")
  expect tab.texts(css(".minute"))[2] == reworded
}

test "a doubt can be settled in the clerk's own words" {
  tab = open_tab("/")
  tab.click("we, to decide in sentence 1")
  tab.click("Something else…")
  tab.type("Wording for “[we?]”", "the board")
  tab.click("Save")
  expect tab.texts(css(".minute"))[0].ends_with("and the board would publish soon.")
  expect tab.is_visible("1 to decide")
}

test "a date that was reworded by hand gives way when the hearing date changes" {
  tab = open_tab("/")
  tab.click("Original of sentence 1")
  tab.click("Reword it")
  tab.type("Wording for “on 30 November 2026”", "on Monday 30 November")
  tab.click("Save")
  expect tab.texts(css(".minute .is-clerk")) == ["on Monday 30 November"]
  tab.type("Hearing date", "2026-12-08")
  tab.focus("Speaker")
  expect tab.texts(css(".minute .is-day")) == ["on 7 December 2026"]
  expect tab.count(css(".minute .is-clerk")) == 0
}

test "a doubtful day that was written by hand is asked about again when the hearing date changes" {
  tab = open_tab("/")
  tab.click("Convert sentence 10")
  tab.click("next Friday, to decide in sentence 10")
  tab.click("Something else…")
  tab.type("Wording for “[next Friday?]”", "on 4 December")
  tab.click("Save")
  expect tab.texts(css(".minute .is-clerk")) == ["on 4 December"]
  tab.type("Hearing date", "2026-12-08")
  tab.focus("Speaker")
  expect tab.is_visible("next Friday, to decide in sentence 10")
}

test "rewording ends if another tab puts the sentence back" {
  (first, second) = (open_tab("/"), open_tab("/"))
  first.click("Original of sentence 2")
  first.click("Reword it")
  expect first.is_visible("Reword sentence 2")
  second.click("Original of sentence 2")
  second.click("Put it back")
  second.click("Convert next")
  expect not first.is_visible("Reword sentence 2")
}

test "the keyboard converts, decides and undoes" {
  tab = open_tab("/")
  tab.press("n")
  expect tab.is_visible("5 of 11 converted")
  tab.press("f")
  expect tab.is_visible("Evidence of Ms Okafor")
  tab.press("d")
  tab.press("down")
  tab.press("enter")
  expect tab.is_visible("the Inquiry, decided in sentence 1")
  tab.press("control+z")
  expect tab.is_visible("you, to decide in sentence 1")
  tab.press("?")
  expect tab.is_visible("Convert the next sentence")
}

test "a letter that's typed in a field or a menu isn't a shortcut" {
  tab = open_tab("/")
  tab.press_in("Speaker", "n")
  tab.click("2 to decide")
  tab.press("n")
  expect tab.is_visible("4 of 11 converted")
}

test "a run of random clicks and keys doesn't break the page" {
  set_time_limit(120s)
  open_tab("/").run_random_steps(80)
}

test "the page fits a phone" {
  tab = open_tab("/")
  tab.resize(360, 740)
  tab.click("Convert all")
  tab.click("Original of sentence 1")
  expect not tab.overflows_horizontally(css("html"))
  tab.click("Fair copy")
  expect not tab.overflows_horizontally(css("html"))
}

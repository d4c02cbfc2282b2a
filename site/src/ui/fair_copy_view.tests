import test_tabs { css, open_tab }

with test_tabs

test "the finished minutes are shown, copied and downloaded" {
  tab = open_tab("/")
  tab.click("Convert all")
  for (count, answer) in [
    (6, "the Chair"),
    (5, "the Rivers Trust"),
    (4, "she and her colleagues"),
    (2, "the Inquiry"),
    (1, "on Friday 4 December 2026"),
  ] {
    tab.click("{count} to decide")
    tab.click(answer)
  }

  tab.click("Read the fair copy")
  paragraphs: List<Text> = [
    "Ms Okafor said that she had written to the Chair on 30 November 2026, and the Rivers Trust would "
      + "publish soon. She added that she had managed the Millbrook pumping station for eleven years. "
      + "She said that she probably had not seen the flood warning until 4.15 that morning.",
    "Ms Okafor said that her supervisor had told her, “We can’t afford a new pump, so don’t ask me "
      + "again.” She asked why the alarm had been switched off. She said that she and her colleagues "
      + "checked the gauges twice a day, but their logs did not always show it.",
    "Ms Okafor said that she had found about forty missing pages three days before the hearing (28 "
      + "November 2026). She asked whether the Inquiry had received her copy. She said that she was not "
      + "sure that anyone had read it. She added that she would bring the originals on Friday 4 "
      + "December 2026. She said: “Thank you.”",
  ]

  expect tab.texts(css(".paragraph")) == paragraphs and tab.count(css(".unfinished")) == 0
  minutes = "Evidence of Ms Okafor\nHeard on Tuesday 1 December 2026\n\n{paragraphs.join("\n\n")}\n"
  tab.click("Copy")
  expect tab.copied() == minutes and tab.is_visible("The minutes are copied.")
  tab.click("Download")
  expect tab.downloads().map(file => (file.name, file.text()))
    == [("minutes-2026-12-01.txt", minutes)]
}

test "unfinished minutes say so, and leave nothing out" {
  tab = open_tab("/")
  tab.click("Fair copy")
  expect tab.texts(css(".unfinished"))
    == ["Unfinished: 7 sentences to convert and 2 words to decide, in square brackets below."]
  paragraphs = tab.texts(css(".paragraph"))
  expect paragraphs[0].contains("written to [you?] on 30 November 2026, and [we?] would")
  expect paragraphs[2].ends_with("[Not yet converted: Thank you.]")
  tab.click("Copy")
  expect tab.is_visible("Copied, with the unfinished parts in brackets.")
}

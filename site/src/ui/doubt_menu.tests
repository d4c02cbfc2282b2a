import test_tabs { css, open_tab }

with test_tabs

test "a doubtful word is a menu, and its answer can be changed" {
  tab = open_tab("/")
  expect tab.is_visible("2 to decide")
  tab.click("we, to decide in sentence 1")
  expect tab.texts(css(".reading span"))
    == ["the Rivers Trust", "she and her colleagues", "she and the Chair", "they"]
  tab.click("the Rivers Trust")
  expect tab.is_visible("1 to decide")
  tab.click("the Rivers Trust, decided in sentence 1")
  expect tab.texts(css("[aria-checked=true] .reading span")) == ["the Rivers Trust"]
  tab.click("she and her colleagues")
  expect tab.texts(css(".minute"))[0].ends_with("and she and her colleagues would publish soon.")
}

test "the count of doubts leads to each in turn" {
  tab = open_tab("/")
  tab.click("2 to decide")
  tab.click("the Chair")
  tab.click("1 to decide")
  tab.click("they")
  expect tab.texts(css(".minute"))[0]
    == "Ms Okafor said that she had written to the Chair on 30 November 2026, and they would publish soon."
  expect tab.count(css(".to-decide")) == 0
}

test "one answer can be given for every open 'we', and only when that's asked for" {
  is_for_all = each(true, false)
  tab = open_tab("/")
  tab.click("Convert all")
  expect tab.is_visible("6 to decide")
  tab.click("we, to decide in sentence 1")
  if is_for_all { tab.click("Answer for 1 other sentence too") }
  tab.click("the Rivers Trust")
  (who, whose) = if is_for_all { ("the Rivers Trust", "the Rivers Trust’s") } else { ("we", "our") }
  expect tab.texts(css(".minute"))[5]
    == "She said that {who} checked the gauges twice a day, but {whose} logs did not always show it."
  expect tab.is_visible(if is_for_all { "3 to decide" } else { "5 to decide" })
}

test "an answer follows its name, and is asked for again if the name is cleared" {
  tab = open_tab("/")
  tab.click("we, to decide in sentence 1")
  tab.click("the Rivers Trust")
  tab.type("Speaking for", "Acme")
  expect tab.is_visible("Acme, decided in sentence 1")
  tab.type("Speaking for", "")
  expect tab.is_visible("we, to decide in sentence 1")
}

test "'that last Friday' is undecided until the clerk picks the date or the words as spoken" {
  answer = each("on Friday 27 November 2026", "last Friday")
  tab = open_tab("/")
  tab.click("Edit")
  tab.type("Testimony", "I said that last Friday.")
  tab.click("Save")
  tab.click("Convert all")
  tab.click("1 to decide")
  expect tab.texts(css(".reading span")) == ["on Friday 27 November 2026", "last Friday"]
  tab.click(answer)
  expect tab.count(css(".to-decide")) == 0
  tab.click("Fair copy")
  expect tab.texts(css(".paragraph")) == ["Ms Okafor said that she had said that {answer}."]
}

test "the clerk says whether pasted sentences are minutes already, for all of them at once" {
  (answer, minutes) = each(
    ("Minutes", "She said it was late. She said it was wet."),
    (
      "Testimony",
      "Ms Okafor said that she (not Ms Okafor) had said it had been late. "
        + "Ms Okafor added that she (not Ms Okafor) had said it had been wet.",
    ),
  )

  tab = open_tab("/")
  tab.click("Edit")
  tab.type("Testimony", "She said it was late. She said it was wet.")
  tab.click("Save")
  tab.click("Convert all")
  tab.click("2 to decide")
  tab.click("Answer for 1 other sentence too")
  tab.click(answer)
  tab.click("Fair copy")
  expect tab.texts(css(".paragraph")) == [minutes] and tab.count(css(".unfinished")) == 0
}

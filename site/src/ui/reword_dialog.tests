import test_tabs { css, open_tab }

with test_tabs

test "a sentence can be reworded, but not its negatives, numbers or hedges" {
  tab = open_tab("/")
  tab.click("Original of sentence 3")
  tab.click("Reword it")
  expect tab.texts(css(".locked")) == ["probably", "not", "4.15"]
  expect tab.texts(css(".gloss small")) == ["hedge", "negative", "number"]
  tab.type("Wording for “seen”", " noticed ")
  tab.type("Wording for “flood”", "")
  reworded = "She said that she probably had not noticed the warning until 4.15 that morning."
  expect tab.texts(css(".preview")) == [reworded]
  tab.click("Save")
  expect tab.texts(css(".minute"))[2] == reworded
  tab.click("Reword it")
  expect tab.value("Wording for “seen”") == "noticed"
  tab.click("Reset")
  tab.click("Cancel")
  expect tab.texts(css(".minute"))[2] == reworded
}

test "a hedge that's a verb can only be given another of its forms" {
  tab = open_tab("/")
  tab.click("Edit")
  tab.type("Testimony", "I think it sort of works.")
  tab.click("Save")
  tab.click("Convert all")
  tab.click("Original of sentence 1")
  expect tab.texts(css(".original b")) == ["think", "sort", "of"]
  tab.click("Reword it")
  expect tab.texts(css(".gloss option"))
    == ["think", "thinks", "thought", "thinking", "had thought"]
  expect tab.count(css(".gloss small")) == 3 and tab.value("Form of “thought”") == "thought"
  tab.type("Form of “thought”", "had thought")
  tab.click("Save")
  expect tab.texts(css(".minute .is-clerk")) == ["had thought"]
}

test "a doubt can be settled in the clerk's own words" {
  tab = open_tab("/")
  tab.click("we, to decide in sentence 1")
  tab.click("Something else…")
  tab.type("Wording for “[we?]”", "the board")
  tab.click("Save")
  expect tab.texts(css(".minute"))[0].ends_with("and the board would publish soon.")
  expect tab.is_visible("1 to decide")
}

test "a date that was reworded by hand gives way when the hearing date changes" {
  tab = open_tab("/")
  tab.click("Original of sentence 1")
  tab.click("Reword it")
  tab.type("Wording for “on 30 November 2026”", "on Monday 30 November")
  tab.click("Save")
  expect tab.texts(css(".minute .is-clerk")) == ["on Monday 30 November"]
  tab.type("Hearing date", "2026-12-08")
  tab.focus("Speaker")
  expect tab.texts(css(".minute .is-day")) == ["on 7 December 2026"]
  expect tab.count(css(".minute .is-clerk")) == 0
}

test "a doubtful day that was written by hand is asked about again when the hearing date changes" {
  tab = open_tab("/")
  tab.click("Convert sentence 10")
  tab.click("next Friday, to decide in sentence 10")
  tab.click("Something else…")
  tab.type("Wording for “[next Friday?]”", "on 4 December")
  tab.click("Save")
  expect tab.texts(css(".minute .is-clerk")) == ["on 4 December"]
  tab.type("Hearing date", "2026-12-08")
  tab.focus("Speaker")
  expect tab.is_visible("next Friday, to decide in sentence 10")
}

test "rewording ends if another tab puts the sentence back" {
  (first, second) = (open_tab("/"), open_tab("/"))
  first.click("Original of sentence 2")
  first.click("Reword it")
  expect first.is_visible("Reword sentence 2")
  second.click("Original of sentence 2")
  second.click("Put it back")
  second.click("Convert next")
  expect not first.is_visible("Reword sentence 2")
}

test "a reworded frame is kept when a sentence is added before it" {
  tab = open_tab("/")
  tab.click("Original of sentence 2")
  tab.click("Reword it")
  tab.type("Wording for “She added that”", "She accepted that")
  tab.click("Save")
  tab.click("Edit")
  tab.type("Testimony", "I swear. {tab.value("Testimony")}")
  tab.click("Save")
  expect tab.texts(css(".minute .is-clerk")) == ["She accepted that"]
}

test "a label is shown ahead of the frame, and can't be reworded" {
  tab = open_tab("/")
  tab.click("Edit")
  tab.type("Testimony", "1.2 I left.")
  tab.click("Save")
  tab.click("Convert all")
  tab.click("Original of sentence 1")
  expect tab.texts(css(".original blockquote")) == ["1.2 I left."]
  tab.click("Reword it")
  tab.type("Wording for “had left”", "had gone")
  expect tab.texts(css(".preview")) == ["1.2 Ms Okafor said that she had gone."]
  expect tab.count(css(".gloss")) == 4
  tab.click("Save")
  expect tab.texts(css(".minute")) == ["1.2 Ms Okafor said that she had gone."]
}

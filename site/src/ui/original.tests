import test_tabs { BrowserTab, css, open_tab }

with test_tabs

test "the original is one click away, with each change explained" {
  tab = open_tab("/")
  tab.click("Convert sentence 10")
  tab.click("Original of sentence 10")
  expect tab.texts(css(".original blockquote")) == ["I will bring the originals next Friday."]
  expect tab.texts(css(".alterations .was")) == ["I", "will"]
  tab.click("next Friday, to decide in sentence 10")
  tab.click("on Friday 11 December 2026")
  expect tab.texts(css(".alterations .was")) == ["I", "will", "next Friday"]
  expect tab.texts(css(".alterations .now")) == ["she", "would", "on Friday 11 December 2026"]
  expect tab.texts(css(".alterations small"))
    == ["The speaker", "“will” moves back to “would”", "10 days after the hearing"]
  tab.click("Original of sentence 10")
  expect tab.count(css(".original")) == 0
}

test "a sentence can be quoted, reported again and put back, and is only ever shifted once" {
  tab = open_tab("/")
  reported = "She added that she had managed the Millbrook pumping station for eleven years."
  spoken = "I have managed the Millbrook pumping station for eleven years."
  tab.click("Original of sentence 2")
  tab.click("Quote it instead")
  expect tab.texts(css(".minute"))[1] == "She said: “{spoken}”"
  tab.click("Report it instead")
  expect tab.texts(css(".minute"))[1] == reported
  tab.click("Put it back")
  expect tab.texts(css(".spoken"))[0] == spoken and tab.is_visible("3 of 11 converted")
  tab.click("Convert next")
  tab.click("Convert all")
  expect tab.texts(css(".minute"))[1] == reported
  expect tab.texts(css(".remark"))
    == ["This isn’t a statement or a simple question, so it’s quoted as it was spoken."]
}

test "the original picks out the words that are protected" {
  tab = open_tab("/")
  tab.click("Original of sentence 3")
  expect tab.texts(css(".original b")) == ["probably", "n’t", "4.15"]
}

test "someone else's unmarked words are quoted with a remark, until the clerk has them reported" {
  tab = open_tab("/")
  quoted = "Ms Okafor said: “The doctor said, I did not give the dose.”"
  tab.click("Edit")
  tab.type("Testimony", "The doctor said, I did not give the dose.")
  tab.click("Save")
  tab.click("Convert all")
  expect tab.texts(css(".minute")) == [quoted]
  expect tab.texts(css(".remark"))
    == ["This may give someone else’s words with no quotation marks, so it’s quoted."]
  tab.click("Original of sentence 1")
  tab.click("Report it instead")
  tab.reload()
  expect tab.texts(css(".minute"))
    == ["Ms Okafor said that the doctor had said, she had not given the dose."]
  expect tab.count(css(".remark")) == 0
  tab.click("Original of sentence 1")
  tab.click("Put it back")
  tab.click("Convert all")
  expect tab.texts(css(".minute")) == [quoted]
}

fn original_of(sentence: Str) -> BrowserTab {
  tab = open_tab("/")
  tab.click("Edit")
  tab.type("Testimony", sentence)
  tab.click("Save")
  tab.click("Convert all")
  tab.click("Original of sentence 1")
  tab
}

test "the original has every word, and lists each filler that was left out" {
  tab = original_of("Um, we, you know, locked it.")
  expect tab.texts(css(".minute")) == ["Ms Okafor said that we had locked it."]
  expect tab.count(css(".minute .doubt.is-open")) == 1
  expect tab.texts(css(".original blockquote")) == ["Um, we, you know, locked it."]
  expect tab.texts(css(".alterations .was")) == ["Um", "you know", "locked"]
  expect tab.texts(css(".alterations .now")) == ["left out", "left out", "had locked"]
}

test "a filler is listed in its place, and only if it went" {
  (sentence, listed) = each(
    ("1.2 Well, um, er, I left last, uh, week, erm.", "Well,|um|er|I|left|last week|uh|erm"),
    ("Um, it is, sort of, 5, er, 10.", "Um|is"),
    ("Um, it is on, er, off.", "Um|is"),
    ("Er, yes.", ""),
  )

  expect original_of(sentence).texts(css(".alterations .was")).join("|") == listed
}

test "a question that's quoted for its filler says why, and can be reported instead" {
  tab = original_of("Was he, er, she there?")
  expect tab.is_visible("A filler here leaves room for two readings, so the sentence is quoted.")
  tab.click("Report it instead")
  expect tab.texts(css(".minute")) == ["Ms Okafor asked whether he had been, er, she there."]
}

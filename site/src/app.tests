import test_tabs { css, open_tab }

with test_tabs

test "the page opens on a sample, whose first four sentences are converted" {
  tab = open_tab("/")
  expect tab.texts(css(".minute")) == [
    "Ms Okafor said that she had written to you on 30 November 2026, and we would publish soon.",
    "She added that she had managed the Millbrook pumping station for eleven years.",
    "She said that she probably had not seen the flood warning until 4.15 that morning.",
    "Ms Okafor said that her supervisor had told her, “We can’t afford a new pump, so don’t ask me again.”",
  ]

  expect tab.texts(css(".is-kept", text: "probably")) == ["probably"]
  expect tab.is_visible("4 of 11 converted")
}

test "sentences are converted one at a time, in order or out of it" {
  tab = open_tab("/")
  tab.click("Convert sentence 9")
  tab.click("Convert next")
  expect tab.texts(css(".minute"))[4..] == [
    "She asked why the alarm had been switched off.",
    "She said that she was not sure that anyone had read it.",
  ]

  expect tab.is_visible("6 of 11 converted")
  expect tab.attribute(css("progress"), "value") == "6"
    and tab.attribute(css("progress"), "max") == "11"
  tab.click("Convert all")
  expect tab.is_visible("11 of 11 converted") and tab.count(css(".spoken")) == 0
}

test "converted sentences follow the speaker and the hearing date, and outlast a reload" {
  tab = open_tab("/")
  tab.type("Speaker", "Dr Rao")
  tab.type("Pronouns", "he / him")
  tab.type("Hearing date", "2028-03-01")
  tab.press("tab")
  tab.reload()
  expect tab.is_visible("“Yesterday” is Tuesday 29 February 2028")
  expect tab.texts(css(".minute"))[0].starts_with("Dr Rao said that he had written to")
  expect tab.texts(css(".minute .is-day")) == ["on 29 February 2028"]
}

test "a hearing date that's been cleared leaves the last one in force" {
  tab = open_tab("/")
  tab.type("Hearing date", "")
  tab.focus("Speaker")
  expect tab.texts(css(".minute .is-day")) == ["on 30 November 2026"]
  expect tab.value("Hearing date") == "2026-12-01"
}

test "each step can be undone and redone, and typing a name is one step" {
  tab = open_tab("/")
  expect tab.is_disabled("Undo")
  tab.click("Convert all")
  tab.type("Speaker", "Dr")
  tab.type("Speaker", "Dr Rao")
  tab.click("Undo")
  expect tab.value("Speaker") == "Ms Okafor" and tab.is_visible("11 of 11 converted")
  tab.click("Undo")
  expect tab.is_visible("4 of 11 converted") and tab.is_disabled("Undo")
  tab.click("Redo")
  expect tab.is_visible("11 of 11 converted")
}

test "two tabs share the work, and neither can undo the other's" {
  (first, second) = (open_tab("/"), open_tab("/"))
  first.click("Convert sentence 5")
  second.click("Convert sentence 9")
  expect first.is_visible("6 of 11 converted") and second.is_visible("6 of 11 converted")
  expect first.is_disabled("Undo")
  second.click("Undo")
  expect first.texts(css(".minute"))[4..] == ["She asked why the alarm had been switched off."]
}

test "a run of random clicks and keys doesn't break the page" {
  set_time_limit(120s)
  open_tab("/").run_random_steps(80)
}

test "the page fits a phone" {
  tab = open_tab("/")
  tab.resize(360, 740)
  tab.click("Convert all")
  tab.click("Original of sentence 1")
  expect not tab.overflows_horizontally(css("html"))
  tab.click("Fair copy")
  expect not tab.overflows_horizontally(css("html"))
}

fn open_dialog_by(tab: test_tabs.BrowserTab, button: Str) {
  if button == "Reword it" and not tab.is_visible(button) { tab.click("Original of sentence 1") }
  tab.click(button)
}

test "once any field of a dialog has changed, only its buttons close it" {
  (button, field, typed) = each(
    ("New testimony", "Testimony", "I left."),
    ("New testimony", "Speaker", "Mx Lee"),
    ("New testimony", "Pronouns", "he / him"),
    ("New testimony", "Hearing date", "2025-05-06"),
    ("New testimony", "Speaking for", "Acme"),
    ("New testimony", "Speaking to", "the Panel"),
    ("Edit", "Testimony", "I left."),
    ("Edit", "Testimony", ""),
    ("Reword it", "Wording for “had written”", "had replied"),
  )

  tab = open_tab("/")
  open_dialog_by(tab, button)
  tab.type(field, typed)
  shown = tab.value(field)

  // A browser may insist on closing a dialog at the second Escape.
  for _ in 0..3 { tab.press("escape") }
  expect tab.count(css("dialog[open]")) == 1 and tab.value(field) == shown
  tab.click("Cancel")
  expect tab.count(css("dialog")) == 0 and tab.is_disabled("Undo")
  open_dialog_by(tab, button)
  tab.press("escape")
  expect tab.count(css("dialog")) == 0
}

test "opening a file, or resetting a rewording, is a change that Escape keeps too" {
  tab = open_tab("/")
  tab.add_file("day1.txt", "text/plain", "I left.".bytes)
  tab.click("New testimony")
  tab.type(css("input[type=file]"), "day1.txt")
  tab.press("escape")
  expect tab.count(css("dialog")) == 1 and tab.value("Testimony") == "I left."
  tab.click("Cancel")
  open_dialog_by(tab, "Reword it")
  tab.type("Wording for “had written”", "had replied")
  tab.click("Save")
  tab.click("Reword it")
  tab.click("Reset")
  tab.press("escape")
  expect tab.count(css("dialog")) == 1
}

test "the example in README.md runs as shown" {
  tab = open_tab("/")
  tab.click("New testimony")
  tab.type("Testimony", "I wrote to you yesterday, and we will publish soon.")
  tab.type("Speaker", "Ms Okafor")
  tab.type("Pronouns", "she / her")
  tab.type("Hearing date", "2027-03-03")
  tab.type("Speaking for", "the Trust")
  tab.type("Speaking to", "the Chair")
  tab.click("Start")
  tab.click("Convert next")
  expect tab.texts(css(".minute"))
    == ["Ms Okafor said that she had written to you on 2 March 2027, and we would publish soon."]
  expect tab.texts(css(".minute .doubt.is-open")) == ["you", "we"]
  for answer in ["the Chair", "the Trust"] {
    tab.press("d")
    tab.click(css(".reading span", text: answer))
  }

  tab.click("Fair copy")
  expect tab.texts(css(".paragraph")) == [
    "Ms Okafor said that she had written to the Chair on 2 March 2027, "
      + "and the Trust would publish soon.",
  ]
}

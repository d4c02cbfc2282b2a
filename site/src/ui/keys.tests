import test_tabs { open_tab }

with test_tabs

test "the keyboard converts, decides and undoes" {
  tab = open_tab("/")
  tab.press("n")
  expect tab.is_visible("5 of 11 converted")
  tab.press("f")
  expect tab.is_visible("Evidence of Ms Okafor")
  tab.press("d")
  tab.press("down")
  tab.press("enter")
  expect tab.is_visible("the Inquiry, decided in sentence 1")
  tab.press("control+z")
  expect tab.is_visible("you, to decide in sentence 1")
  tab.press("?")
  expect tab.is_visible("Convert the next sentence")
}

test "a letter that's typed in a field or a menu isn't a shortcut" {
  tab = open_tab("/")
  tab.press_in("Speaker", "n")
  tab.click("2 to decide")
  tab.press("n")
  expect tab.is_visible("4 of 11 converted")
}

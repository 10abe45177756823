import test_tabs { open_tab }

with test_tabs

test "the keys move through the steps, and stop at the ends" {
  tab = open_tab("/")
  tab.press("j")
  expect tab.is_visible("Step 7 of 10")
  for _ in 0..8 { tab.press("k") }
  expect tab.is_visible("Step 1 of 10")
}

test "the editor's key isn't typed into it, and it keeps its own keys" {
  tab = open_tab("/")
  tab.press("e")
  expect tab.value("Report text").starts_with("Sort ")
    and tab.value("Report text").ends_with("ms\n")
  tab.type("Report text", "jj")
  tab.click("Cancel")
  expect tab.is_visible("Step 6 of 10")
}

test "the guide opens and closes" {
  tab = open_tab("/")
  tab.click("How to read this")
  expect tab.is_visible("adds up here") and tab.is_visible("Clock, Work")
  tab.click("Close")
  expect not tab.is_visible("adds up here")
}

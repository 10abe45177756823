import test_tabs { css, open_tab }

with test_tabs

test "a step's figures are multiplied by its loops" {
  tab = open_tab("/")
  tab.click("Step 7: Index Scan on orders o")
  expect tab.texts(css("#inspector .working"))
    == ["8 × 5,089 loops", "9 × 5,089 loops", "0.094 ms × 5,089 loops"]
  expect tab.texts(css("#inspector .total")) == ["40,712", "45,801", "478.366 ms"]
  expect tab.texts(css("#inspector .verdict")) == ["estimate OK", "17% of all own time"]
  expect tab.is_visible(
    "It ran so often because step 6 gave 5,089 rows, where the planner expected 6."
  )
}

test "own time is the total less the children's" {
  tab = open_tab("/")
  tab.click("Step 4: Nested Loop")
  expect tab.texts(css(".time-working .total")) == ["2,701.950 ms", "2,667.555 ms", "34.395 ms"]
}

test "a discrepancy is shown in place of a negative time" {
  tab = open_tab("/")
  tab.click("Parallel workers")
  tab.click("Work")
  tab.click("Step 2: Gather Merge")
  expect tab.texts(css(".time-working dt")) == ["Total", "Children", "Discrepancy"]
  expect tab.texts(css(".time-working .total")) == ["1,340.109 ms", "3,931.380 ms", "2,591.271 ms"]
  expect tab.has_text(css(".time-working"), "Its workers ran at once")
  expect tab.has_text(css(".row-working"), "Step 1 seems to have stopped asking for rows.")
}

test "a time that's shared with workers or a CTE comes with a warning" {
  tab = open_tab("/")
  expect tab.count(css(".time-working p")) == 0
  tab.click("Parallel workers")
  tab.click("Work")
  expect tab.has_text(css(".time-working"), "This adds up the time of workers")
  tab.click("Two bad guesses")
  tab.click("Step 7: CTE Scan on alerts d")
  expect tab.has_text(css(".time-working"), "If it has several, each one's part is a guess.")
}

test "an inherited error can be followed to where it started" {
  tab = open_tab("/")
  tab.click("Step 3: Hash Join")
  expect tab.texts(css(".related button")) == ["6 Seq Scan on customers c"]
  tab.click(css(".related button"))
  expect tab.texts(css(".related button")) == ["5 Nested Loop", "4 Nested Loop", "3 Hash Join"]
  expect tab.texts(css(".details p")).last() == "Rows Removed by Filter: 294911"
}

test "a step that never ran has no verdict and no time" {
  tab = open_tab("/")
  tab.click("Idle branch")
  for _ in 0..5 { tab.click("Next step") }
  expect tab.is_visible("Step 8 of 8") and tab.is_disabled("Next step")
  expect tab.texts(css("#inspector .verdict")) == ["never ran"]
  tab.click("Previous step")
  expect tab.texts(css("#inspector h2")) == ["Hash"]
}

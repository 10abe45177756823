import test_tabs { BrowserTab, css, open_tab }

with test_tabs

fn thickness(tab: BrowserTab, step: Int, part: Str = "actual") -> Text? {
  tab.attribute(css(".pipe:nth-of-type({step}) .{part}"), "stroke-width")
}

test "pipes are labeled with the rows of all their loops" {
  tab = open_tab("/")
  expect tab.texts(css(".pipe-label .rows"))[5..8] == ["5,089 rows", "45,801 rows", "183,204 rows"]
  expect tab.texts(css(".pipe-label .guess"))[5..8]
    == ["expected 6", "expected 40,712", "expected 183,204"]
}

test "pipes are as thick as their rows" {
  tab = open_tab("/")

  // Step 7 carries a quarter of the rows that step 8 does.
  expect thickness(tab, 8) == "38" and thickness(tab, 7) == "19"
  tab.click("Width")
  expect thickness(tab, 8) == "38" and thickness(tab, 7) == "9.5"
  tab.click("Idle branch")
  expect thickness(tab, 3) == "1.5" and thickness(tab, 3, part: "expected") == "17.7"
}

test "cards show own times and verdicts" {
  tab = open_tab("/")
  expect tab.texts(css(".step-card .time"))[4..8] == ["7.27 ms", "212 ms", "478 ms", "1.97 s"]
  expect tab.texts(css(".step-card .verdict"))[4..7]
    == ["↑974× inherited", "↑848× starts here", "estimate OK"]
  expect tab.count(css(".pipe.tone-blamed")) == 1 and tab.count(css(".pipe.tone-inherited")) == 3
  tab.click("Parallel workers")
  tab.click("Work")
  expect tab.texts(css(".step-card .time"))[..3] == ["0.009 ms", "2.59 s gap", "367 ms"]
  tab.click("Idle branch")
  expect tab.texts(css(".step-card .verdict"))[3..] == List.filled(5, "never ran")
}

test "a click selects a card, until another plan is opened" {
  tab = open_tab("/")
  selected = css(".step-card[aria-current=true] .ordinal")
  expect tab.texts(selected) == ["6"]
  tab.click("Step 10: Seq Scan on products p")
  expect tab.texts(selected) == ["10"]
  tab.click("Parallel workers")
  expect tab.texts(selected) == ["5"]
}

test "a pipe runs from its own card to its parent's" {
  tab = open_tab("/")
  expect tab.attribute(css(".pipe:nth-of-type(6) .actual"), "d")
    == "M150 692V672C150 641 258 641 258 610v-4"
}

test "ripples follow the selected step's error up the tree" {
  tab = open_tab("/")
  expect tab.count(css(".ripples")) == 4 and tab.count(css(".tone-inherited .ripples")) == 3
}

test "a card's bar is its share of the time, and its arrow is the way that it missed" {
  tab = open_tab("/")
  expect tab.attribute("Step 8: Index Scan on order_items i", "style")?.contains("69.1%") == true
  tab.click("Idle branch")
  expect tab.texts(css(".step-card.tone-blamed .verdict")) == ["↓41,000× starts here"]
}

test "only the longest pipes of a wide plan go without dashes and ripples" {
  figures = "(cost=0..1 rows=50 width=4) (actual rows=0 loops=1)"
  tab = open_tab("/")
  scans = "\n  ->  CTE Scan on c {figures}".repeat(80)
  tab.paste("Edit", "Append {figures}\n  CTE c\n    ->  Result {figures}{scans}")

  // The three outermost cards on each side are more than 10,000 pixels from the Append.
  expect tab.count(css(".pipe")) == 82
  expect tab.count(css(".pipe.dry")) == 76 and tab.count(css(".ripples")) == 76
}

import test_tabs { BrowserTab, css, open_tab, wait }
import ../testing/page { enter }

with test_tabs

fn thickness(tab: BrowserTab, step: Int, part: Str = "actual") -> Text? {
  tab.attribute(css(".pipe:nth-of-type({step}) .{part}"), "stroke-width")
}

test "pipes are labeled with the rows of all their loops" {
  tab = open_tab("/")
  expect tab.texts(css(".pipe-label .rows"))[5..8] == ["5,089 rows", "45,801 rows", "183,204 rows"]
  expect tab.texts(css(".pipe-label .guess"))[5..8]
    == ["expected 6", "expected 40,712", "expected 183,204"]
}

test "pipes are as thick as their rows" {
  tab = open_tab("/")

  // Step 7 carries a quarter of the rows that step 8 does.
  expect thickness(tab, 8) == "38" and thickness(tab, 7) == "19"
  tab.click("Width")
  expect thickness(tab, 8) == "38" and thickness(tab, 7) == "9.5"
  tab.click("Idle branch")
  expect thickness(tab, 3) == "1.5" and thickness(tab, 3, part: "expected") == "17.7"
}

test "cards show own times and verdicts" {
  tab = open_tab("/")
  expect tab.texts(css(".step-card .time"))[4..8] == ["7.27 ms", "212 ms", "478 ms", "1.97 s"]
  expect tab.texts(css(".step-card .verdict"))[4..7]
    == ["↑974× inherited", "↑848× starts here", "estimate OK"]
  expect tab.count(css(".pipe.tone-blamed")) == 1 and tab.count(css(".pipe.tone-inherited")) == 3
  tab.click("Parallel workers")
  tab.click("Work")
  expect tab.texts(css(".step-card .time"))[..3] == ["0.009 ms", "2.59 s gap", "367 ms"]
  tab.click("Idle branch")
  expect tab.texts(css(".step-card .verdict"))[3..] == List.filled(5, "never ran")
}

test "a click selects a card, until another plan is opened" {
  tab = open_tab("/")
  selected = css(".step-card[aria-current=true] .ordinal")
  expect tab.texts(selected) == ["6"]
  tab.click("Step 10: Seq Scan on products p")
  expect tab.texts(selected) == ["10"]
  tab.click("Parallel workers")
  expect tab.texts(selected) == ["5"]
}

test "a pipe runs from its own card to its parent's" {
  tab = open_tab("/")
  expect tab.attribute(css(".pipe:nth-of-type(6) .actual"), "d")
    == "M150 692V672C150 641 258 641 258 610v-4"
}

test "ripples follow the selected step's error up the tree" {
  tab = open_tab("/")
  expect tab.count(css(".ripples")) == 4 and tab.count(css(".tone-inherited .ripples")) == 3
}

test "a card's bar is its share of the time, and its arrow is the way that it missed" {
  tab = open_tab("/")
  expect tab.attribute("Step 8: Index Scan on order_items i", "style")?.contains("69.1%") == true
  tab.click("Idle branch")
  expect tab.texts(css(".step-card.tone-blamed .verdict")) == ["↓41,000× starts here"]
}

// Each scan expects 5 rows, and all but the last give just that.
fn partitions(count: Int, last_rows: Int = 5) -> Text {
  scans = List.filled_by(count, at => {
    rows = if at == count - 1 { last_rows } else { 5 }
    "\n  ->  Seq Scan on part_{at} (cost=0..1 rows=5 width=4) (actual time=0..1 rows={rows} loops=1)"
  })

  measured = "time=0..{count} rows={count * 5 - 5 + last_rows} loops=1"
  "Append (cost=0..1 rows={count * 5} width=4) (actual {measured}){scans.join("")}"
}

fn can_read_selected_card(tab: BrowserTab) -> Bool {
  wait(1s)
  (card, frame) =
    (tab.bounding_box(css(".step-card[aria-current=true]")), tab.bounding_box(css(".map .frame")))
  card.width > 130.0
    and frame.x <= card.x
    and card.x + card.width <= frame.x + frame.width
    and frame.y <= card.y
    and card.y + card.height <= frame.y + frame.height
}

test "in a wide plan, the view follows the selected step" {
  set_time_limit(120s)
  tab = open_tab("/")
  tab.resize(each(390, 1440), 800)
  enter(tab, partitions(40))
  expect can_read_selected_card(tab)
  tab.click("Previous step")
  expect can_read_selected_card(tab)
  expect not tab.overflows_horizontally(css("html"))
}

test "a plan that can be read whole stays in the middle of its frame" {
  set_time_limit(120s)
  tab = open_tab("/")
  tab.resize(1400, 900)
  for step in ["Step 6: Seq Scan on customers c", "Step 10: Seq Scan on products p"] {
    tab.click(step)
    expect can_read_selected_card(tab)
    (drawing, frame) =
      (tab.bounding_box(css(".map svg:has(.pipe)")), tab.bounding_box(css(".map .frame")))
    expect (drawing.x + drawing.width / 2.0).is_near(frame.x + frame.width / 2.0, 1.0)
    expect (drawing.y + drawing.height / 2.0).is_near(frame.y + frame.height / 2.0, 1.0)
  }
}

test "a plan of 1,000 partitions opens on its blamed step, and does so again after a reload" {
  set_time_limit(120s)
  tab = open_tab("/")
  (width, height) = each((1400, 900), (390, 844))
  tab.resize(width, height)
  tab.paste("Edit", partitions(1000, last_rows: 500))
  expect tab.texts(css(".step-card[aria-current=true] .ordinal")) == ["1001"]
  expect can_read_selected_card(tab)
  tab.reload()
  expect can_read_selected_card(tab)
}

test "selecting a step brings its card back, after the drawing was moved or enlarged by hand" {
  set_time_limit(120s)
  tab = open_tab("/")
  tab.resize(1400, 900)
  tab.paste("Edit", partitions(40, last_rows: 500))
  for key in ["arrowleft", "+", "0"] {
    for _ in 0..6 { tab.press_in("Plan drawing", key) }
    expect not can_read_selected_card(tab)
    tab.click(css(".culprits .headline"))
    expect can_read_selected_card(tab)
  }
}

test "only the longest pipes of a wide plan go without dashes and ripples" {
  figures = "(cost=0..1 rows=50 width=4) (actual rows=0 loops=1)"
  tab = open_tab("/")
  scans = "\n  ->  CTE Scan on c {figures}".repeat(80)
  tab.paste("Edit", "Append {figures}\n  CTE c\n    ->  Result {figures}{scans}")

  // The three outermost cards on each side are more than 10,000 pixels from the Append.
  expect tab.count(css(".pipe")) == 82
  expect tab.count(css(".pipe.dry")) == 76 and tab.count(css(".ripples")) == 76
}

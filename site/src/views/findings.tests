import test_tabs { BrowserTab, css, open_tab, wait }
import ../testing/page { enter, footer_times }
import ../testing/reports { gathered_scan, lone_scan, small_report, unread_cte }

with test_tabs

test "the first screen names the bad estimate, the slow step and the wasteful one" {
  tab = open_tab("/")
  expect tab.texts(css(".headline"))
    == ["6 Seq Scan on customers c", "8 Index Scan on order_items i", "6 Seq Scan on customers c"]
  expect tab.texts(css(".culprits p")) == ["Expected 6 rows, got 5,089. Spreads to 3 steps."]
  expect tab.texts(css(".time-sinks p"))
    == ["1.97 s in 45,801 loops, 69% of all own time.", "Discards 294,911 rows to keep 5,089."]
  expect tab.is_visible("Ran in 2.85 s") and tab.is_visible("Planned in 1.28 ms")
}

test "the tolerance decides what's blamed" {
  tab = open_tab("/")
  tab.click("Two bad guesses")
  expect tab.texts(css(".culprits .headline")) == ["2 Index Scan on events", "4 Hash Join"]
  expect tab.has_text(css(".culprits"), "Makes an inherited error 32× worse. Spreads to 1 step.")
  tab.click("100×")
  expect tab.texts(css(".culprits .headline")) == ["4 Hash Join"]
  expect tab.texts(css(".step-card.tone-blamed .verdict")) == ["↑1,472× adds up here"]
}

test "the copied findings list each blamed step" {
  tab = open_tab("/")
  tab.click("Two bad guesses")
  tab.click("Copy findings")
  expect tab.copied() == """
    Where estimates go wrong
    - Step 2: Index Scan on events. Expected 400 rows, got 18,400. Spreads to 4 steps.
    - Step 4: Hash Join. Expected 2,000 rows, got 2,944,000. Makes an inherited error 32× worse. Spreads to 1 step.

    Where the time goes
    - Step 3: Sort. 4.61 s in 1 loop, 71% of all own time.
    """
}

test "the findings, their copy and the selected step all name the tolerance that's set" {
  tolerance = each("2×", "100×")
  tab = open_tab("/")
  enter(tab, lone_scan)
  tab.click(tolerance)
  nobody = "No step is to blame for an error of {tolerance} or more."
  expect tab.texts(css(".culprits li")) == [nobody]
  expect tab.texts(css(".row-working p")) == ["Its estimate is off by less than {tolerance}."]
  tab.click("Copy findings")
  expect (tab.copied() else "").lines()[1] == nobody
}

test "if no step took any time, none is named as the slowest" {
  tab = open_tab("/")
  enter(tab, lone_scan.replace("12.000", "0.000"))
  expect tab.texts(css(".time-sinks li")) == ["No step took any measurable time."]
  expect tab.texts(css(".ranking .amount")) == ["0.000 ms"]
  expect tab.texts(css(".ranking .share")) == ["0%"]
}

test "time that no step accounts for is pointed out" {
  tab = open_tab("/")
  expect not tab.has_text(css(".time-sinks"), "outside the steps")
  tab.paste("Edit", "{small_report}\nTrigger audit: time=79.9 calls=900\nExecution Time: 84.200 ms")
  expect tab.has_text(css(".time-sinks"), "Another 80.0 ms went outside the steps")
}

// What the page says of time outside the steps, which the copied findings have to say too.
fn times_outside(tab: BrowserTab) -> List<Text> {
  shown = tab.texts(css(".time-sinks li")).filter(line => line.contains("outside the steps"))
  tab.click("Copy findings")
  copied = tab.copied() else panic("the findings were copied")
  expect copied.lines().filter(line => line.contains("outside the steps")).join("")
    == shown.join("")

  // Toasts would pile up over the controls.
  wait(11s)
  shown.map(line => "{line.cut_text(" went").0}")
}

test "a CTE's time isn't counted again as outside the steps" {
  tab = open_tab("/")
  enter(tab, unread_cte)
  expect tab.texts(css(".step-card .time")) == ["900 ms gap", "800 ms", "100 ms"]
  expect times_outside(tab) == []
  enter(tab, unread_cte.replace("900.200", "1000.000"))
  expect times_outside(tab) == []
  enter(tab, unread_cte.replace("900.200", "1001.000"))
  expect times_outside(tab) == ["Another 101 ms"]
  enter(tab, unread_cte.replace("900.200", "1200.000"))
  expect times_outside(tab) == ["Another 300 ms"]
}

test "the time outside the steps is by the clock, whichever way the switch is set" {
  tab = open_tab("/")
  enter(tab, gathered_scan)
  expect times_outside(tab) == ["Another 100 ms"]
  tab.click("Work")
  expect times_outside(tab) == ["Another 100 ms"]
}

test "an old report's Total runtime is its Execution Time" {
  tab = open_tab("/")
  enter(tab, "{lone_scan}\nTotal runtime: 12.500 ms")
  expect footer_times(tab) == ["Ran in 12.5 ms"] and times_outside(tab) == []
}

test "the footer's times are read in lower case too, and with a byte order mark and CRLF" {
  (mark, line_end) = each(("", "\n"), ("\u{feff}", "\r\n"))
  report = "{mark}{lone_scan}\nPlanning time: 0.250 ms\nExecution time: 20.000 ms\n"
  tab = open_tab("/")
  tab.paste("Edit", report.replace("\n", line_end))
  expect footer_times(tab) == ["Ran in 20.0 ms", "Planned in 0.250 ms"]
  expect times_outside(tab) == ["Another 8.00 ms"]
  expect tab.texts(css("#inspector h2")) == ["Seq Scan on t"]
  expect tab.attribute(css(".step-card"), "data-tip") == "Seq Scan on t"
}

test "the findings can be copied, with any discrepancy" {
  tab = open_tab("/")
  tab.click("Parallel workers")
  tab.click("Work")
  tab.click("Copy findings")
  expect tab.copied() == """
    Where estimates go wrong
    No step is to blame for an error of 10× or more.

    Where the time goes (Work)
    - Step 5: Parallel Seq Scan on trips t. 3.07 s in 3 loops, 78% of all own time.
    - Step 2: Gather Merge. Its children report 2.59 s more than it does.
    """
  expect tab.texts(css(".headline")) == ["5 Parallel Seq Scan on trips t", "2 Gather Merge"]
}

test "on a phone, all the findings can be read without scrolling, above the drawing" {
  set_time_limit(120s)
  tab = open_tab("/")
  tab.resize(390, 844)
  tab.click(each("Idle branch", "Parallel workers", "Runaway loop", "Two bad guesses"))
  (findings, drawing) =
    (tab.bounding_box(css("[aria-label=Findings]")), tab.bounding_box(css(".map")))
  expect 0.0 < findings.y and findings.y + findings.height <= min(drawing.y, 844.0)

  // Each list of findings can scroll by itself too.
  for part in [".culprits", ".time-sinks"] {
    (list, last) =
      (tab.bounding_box(css("{part} ul")), tab.bounding_box(css("{part} li:last-child")))
    expect last.y + last.height <= list.y + list.height
  }

  expect drawing.y < tab.bounding_box(css("#inspector")).y
  expect not tab.overflows_horizontally(css("html"))
}

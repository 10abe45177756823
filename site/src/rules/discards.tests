import test_tabs { BrowserTab, css, open_tab }
import ../testing/analyses { analyze_text }
import ../testing/page { enter, row_working }
import ../testing/reports { filtered_join, filtered_partitions, lost_orders }

expect rows_removed("Rows Removed by Filter: 9000000") == 9_000_000.0
expect rows_removed("Rows Removed by Join Filter: 4") == 4.0
expect rows_removed("Rows Removed by Index Recheck: 0") == 0.0
expect rows_removed("Rows Removed by Filter: 100000000000000000000") == 1.0e20

test "no other words give a count" {
  detail = each(
    "Filter: (note = 'Rows Removed by Filter: 5000'::text)",
    "Rows Removed by Conflict Filter: 5000",
    "Worker 0:  Rows Removed by Filter: 5000",
    "Rows Removed by Filter 5000",
  )
  expect rows_removed(detail) is none
}

test "only a whole number is a count" {
  figure = each("", "many", "-5000", "+5000", "50.5", "5e3", "5,000", "5000 rows", "9".repeat(400))
  expect rows_removed("Rows Removed by Filter: {figure}") is none
}

fn discarded(text: Str) -> List<F64> {
  analyze_text(text, :clock).findings.map(it => it.discarded_rows)
}

fn scan(measured: Str, details: Str) -> Text {
  "Seq Scan on t  (cost=0..1 rows=1 width=4) ({measured})\n  {details}"
}

test "all three details count, each for the step that it stands under" {
  expect discarded(filtered_join) == [5000.0, 4500.0, 0.0, 0.0, 0.0]
}

test "a count is per loop" {
  detail = "Rows Removed by Filter: 40"
  expect discarded(scan("actual rows=1 loops=30", detail)) == [1200.0]
  expect discarded(scan("never executed", detail)) == [0.0]
}

test "a worker's lines don't count, though the step's own count after them does" {
  details = "Worker 0:  actual rows=1 loops=1\n    Rows Removed by Filter: 7000"
  expect discarded(scan("actual rows=1 loops=3", details)) == [0.0]
  expect discarded(scan("actual rows=1 loops=3", "{details}\n  Rows Removed by Filter: 5"))
    == [15.0]
}

test "both limits are on the rows of all the loops" {
  (removed, kept, loops, is_named) = each(
    (10, "1", 100, true),
    (9, "1", 111, false),
    (9, "1", 112, true),
    (5000, "1000", 10, false),
    (3, "0.33", 1000, true),
    (3, "0.34", 1000, false),
  )
  text = scan("actual rows={kept} loops={loops}", "Rows Removed by Filter: {removed}")
  expect (analyze_text(text, :clock).most_wasteful() is not none) == is_named
}

// What the page says of discarded rows.

test "a step shows the rows that it discarded, and still has its details" with test_tabs {
  tab = open_tab("/")
  enter(tab, lost_orders)
  kept: List<Text> = ["Expected | 3 × 1 loop | 3", "Actual | 3 × 1 loop | 3"]
  expect row_working(tab, "Step 1: Sort") == kept
  expect row_working(tab, "Step 2: Seq Scan on orders")
    == kept + ["Discarded | 9,000,000 × 1 loop | 9,000,000"]
  expect tab.texts(css(".details p"))
    == ["Filter: (state = 'lost'::text)", "Rows Removed by Filter: 9000000"]
}

test "the discarded rows are added up, and multiplied by the loops" with test_tabs {
  tab = open_tab("/")
  enter(tab, filtered_join)
  expect row_working(tab, "Step 2: Bitmap Heap Scan on orders").last()
    == "Discarded | 4,500 × 1 loop | 4,500"
  tab.click("Parallel workers")
  expect row_working(tab, "Step 5: Parallel Seq Scan on trips t").last()
    == "Discarded | 2,174,357 × 3 loops | 6,523,071"
}

fn time_findings(tab: BrowserTab) -> List<Text> { tab.texts(css(".time-sinks li > *")) }

fn copied_time_findings(tab: BrowserTab) -> List<Text> {
  tab.click("Copy findings")
  (_, rest) = (tab.copied() else "").cut_text("Where the time goes\n")
  (rest else "").lines().map(line => "{line}")
}

// The step that's named for discarding, and its sentence.
fn named(tab: BrowserTab) -> Text { time_findings(tab)[2..].join(": ") }

test "the slowest step is named again for what it discards, and so it's copied" with test_tabs {
  tab = open_tab("/")
  enter(tab, lost_orders)
  expect time_findings(tab) == [
    "2 Seq Scan on orders",
    "900 ms in 1 loop, >99% of all own time.",
    "2 Seq Scan on orders",
    "Discards 9,000,000 rows to keep 3.",
  ]
  tab.click("Copy findings")
  expect tab.copied() == """
    Where estimates go wrong
    No step is to blame for an error of 10× or more.

    Where the time goes
    - Step 2: Seq Scan on orders. 900 ms in 1 loop, >99% of all own time.
    - Step 2: Seq Scan on orders. Discards 9,000,000 rows to keep 3.
    """
}

test "a report with no times has the finding after the sentence that says so" with test_tabs {
  tab = open_tab("/")
  enter(tab, lost_orders.replace("time=0.001..901.000 ", "").replace("time=0.001..900.000 ", ""))
  expect tab.texts(css(".time-sinks li:first-child")) == ["This report has no times for its steps."]
  expect time_findings(tab) == ["2 Seq Scan on orders", "Discards 9,000,000 rows to keep 3."]
  expect copied_time_findings(tab) == [
    "This report has no times for its steps.",
    "- Step 2: Seq Scan on orders. Discards 9,000,000 rows to keep 3.",
  ]
}

test "the finding comes before the time outside the steps, and before a discrepancy"
    with test_tabs {
  tab = open_tab("/")
  enter(tab, "{lost_orders.replace("901.000", "800.000")}\nExecution Time: 1100.000 ms")
  sentences: List<Text> = [
    "900 ms in 1 loop, 100% of all own time.",
    "Discards 9,000,000 rows to keep 3.",
    "Another 200 ms went outside the steps, as on starting up or on triggers.",
    "Its children report 100 ms more than it does.",
  ]
  for lines in [tab.texts(css(".time-sinks li")), copied_time_findings(tab)] {
    expect lines.map(line => sentences.find_where(it => line.ends_with(it))) == [0, 1, 2, 3]
  }
}

test "the step that discarded the most is named, or the first on a tie" with test_tabs {
  tab = open_tab("/")
  for (rechecked, finding) in [
    (3000, "1 Hash Left Join: Discards 5,000 rows to keep 100."),
    (3500, "1 Hash Left Join: Discards 5,000 rows to keep 100."),
    (3501, "2 Bitmap Heap Scan on orders: Discards 5,001 rows to keep 200."),
  ] {
    enter(tab, filtered_join.replace("Recheck: 3000", "Recheck: {rechecked}"))
    expect time_findings(tab)[0] == "5 Seq Scan on shops" and named(tab) == finding
  }
}

test "a step is wasteful from 1,000 rows, and from nine for each that it gave" with test_tabs {
  set_time_limit(120s)
  tab = open_tab("/")
  for (removed, kept, finding, shown) in [
    (1000, 111, "1 Seq Scan on orders: Discards 1,000 rows to keep 111.", "1,000"),
    (9000, 1000, "1 Seq Scan on orders: Discards 9,000 rows to keep 1,000.", "9,000"),
    (1000, 0, "1 Seq Scan on orders: Discards 1,000 rows to keep 0.", "1,000"),
    (1000, 112, "", "1,000"),
    (8999, 1000, "", "8,999"),
    (999, 0, "", "999"),
    (0, 3, "", ""),
  ] {
    scan = lost_orders.lines()[1..].join("\n").replace("rows=3 loops", "rows={kept} loops")
    enter(tab, scan.replace("9000000", "{removed}"))
    expect named(tab) == finding
    expect row_working(tab, "Step 1: Seq Scan on orders")[2..].join("")
      == if removed == 0 { "" } else { "Discarded | {shown} × 1 loop | {shown}" }
  }
}

test "a step that isn't wasteful is passed over, and the finding selects the one that is"
    with test_tabs {
  tab = open_tab("/")
  enter(tab, filtered_partitions)
  expect named(tab) == "3 Seq Scan on p2: Discards 2,000 rows to keep 1."
  expect tab.is_visible("Step 2 of 3")
  tab.click(css(".time-sinks li:last-child button"))
  expect tab.is_visible("Step 3 of 3")
}

test "any other detail counts for nothing, and the report is still taken" with test_tabs {
  tab = open_tab("/")
  for detail in [
    "Filter: (note = 'Rows Removed by Filter: 5000'::text)",
    "Rows Removed by Conflict Filter: 5000",
    "Rows Removed by Filter: many",
    "Rows Removed by Filter: -5000",
  ] {
    enter(tab, lost_orders.replace("Rows Removed by Filter: 9000000", detail))
    expect named(tab) == "" and row_working(tab, "Step 2: Seq Scan on orders").size == 2
    expect tab.texts(css(".details p")).last() == detail
  }
}

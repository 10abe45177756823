// Which steps a CTE's time is taken out of.
import test_tabs { css, open_tab }
import ../../testing/analyses { analyze_text, own_times }
import ../../testing/page { enter, time_working }
import ../../testing/reports { chained_ctes, deleting_cte, one_scan, two_scans }

test "a scan that only waited for its CTE isn't the slowest step" {
  expect own_times(one_scan, :work) == [10.0, 1000.0, 10.0]
  expect analyze_text(one_scan, :work).slowest()?.at == 1
}

test "a CTE's time comes out of the scan that has most room" {
  expect own_times(two_scans, :work) == [20.0, 1000.0, 50.0, 20.0, 10.0]
}

test "of two scans with as much room, the first is emptied first" {
  tied = two_scans
    .replace("..50.", "..600.")
    .replace("..1010.", "..600.")
    .replace("..1030.", "..620.")
    .replace("..1100.", "..1240.")
  expect own_times(tied, :work) == [20.0, 1000.0, 0.0, 20.0, 200.0]
}

test "a scan's room is over all its loops, and includes the CTEs that are printed under it" {
  expect own_times(chained_ctes, :work) == [50.0, 300.0, 90.0, 10.0, 500.0]
  expect analyze_text(chained_ctes, :work).slowest()?.at == 4
}

test "what a CTE's scans have no room for comes out of the step that it's printed under" {
  expect own_times(deleting_cte, :work) == [-4.0, 1.0, 4.0, 0.0]
}

// What the page shows of that.

test "the cards, the ranking and the findings all leave a CTE's time out of its scan's"
    with test_tabs {
  tab = open_tab("/")
  enter(tab, one_scan)
  expect tab.texts(css(".step-card .time")) == ["10.0 ms", "1.00 s", "10.0 ms"]
  expect tab.texts(css(".ranking .ordinal")) == ["2", "1", "3"]
  expect tab.texts(css(".ranking .share")) == ["98%", "<1%", "<1%"]
  tab.click("Copy findings")
  expect tab.copied() == """
    Where estimates go wrong
    No step is to blame for an error of 10× or more.

    Where the time goes
    - Step 2: Seq Scan on orders. 1.00 s in 1 loop, 98% of all own time.
    """
}

test "a step's sums show how much was taken out for which CTE" with test_tabs {
  tab = open_tab("/")
  enter(tab, one_scan)
  expect time_working(tab, "Step 3: CTE Scan on c") == [
    "Total | 1,010.000 ms × 1 loop | 1,010.000 ms",
    "CTE c | waited for step 2 | 1,000.000 ms",
    "Own |  | 10.000 ms",
  ]
  expect time_working(tab, "Step 1: Aggregate") == [
    "Total | 1,020.000 ms × 1 loop | 1,020.000 ms",
    "Children | apart from CTEs | 1,010.000 ms",
    "Own |  | 10.000 ms",
  ]
  enter(tab, two_scans)
  expect time_working(tab, "Step 4: Hash") == [
    "Total | 1,030.000 ms × 1 loop | 1,030.000 ms",
    "Children |  | 1,010.000 ms",
    "Own |  | 20.000 ms",
  ]
  expect time_working(tab, "Step 3: CTE Scan on c a") == [
    "Total | 50.000 ms × 1 loop | 50.000 ms",
    "CTE c | waited for step 2 | 0.000 ms",
    "Own |  | 50.000 ms",
  ]
  enter(tab, chained_ctes)
  expect time_working(tab, "Step 1: CTE Scan on b") == [
    "Total | 950.000 ms × 1 loop | 950.000 ms",
    "CTE b | waited for step 3 | 900.000 ms",
    "Own |  | 50.000 ms",
  ]
}

test "what's left of a CTE's time is shown under its name, and explains a discrepancy"
    with test_tabs {
  tab = open_tab("/")
  enter(tab, deleting_cte)
  expect time_working(tab, "Step 1: Limit") == [
    "Total | 1.000 ms × 1 loop | 1.000 ms",
    "Children | apart from CTEs | 0.900 ms",
    "CTE gone | left over from step 2 | 4.100 ms",
    "Discrepancy |  | 4.000 ms",
  ]
  expect tab.has_text(css(".time-working"), "The CTE took longer than its scans had room for")
  expect tab.texts(css(".time-sinks p")).last()
    == "Its children, with the CTE time that's counted here, report 4.00 ms more than it does."
}

test "a CTE's long name doesn't push the sums out of sight" with test_tabs {
  tab = open_tab("/")
  enter(tab, deleting_cte.replace("gone", "orders_that_were_never_paid_for_by_region_and_day"))
  tab.click("Step 1: Limit")
  expect not tab.overflows_horizontally(css(".time-working"))
}

// Which steps an InitPlan's time is taken out of.
import test_tabs { css, open_tab }
import ../../testing/analyses { own_times }
import ../../testing/page { enter, time_working }
import ../../testing/reports {
  gather_as_reader, init_plan_and_cte, one_reader, scan_that_waits_twice, two_readers,
}
import ./processes { Basis }

test "an InitPlan's time comes out of the step that reads it" {
  (heading, name) = each(("InitPlan 1 (returns $1)", "$1"), ("InitPlan 1", "(InitPlan 1).col1"))
  text = one_reader.replace("InitPlan 1 (returns $1)", heading).replace("id = $1", "id = {name}")
  expect own_times(text, each(Basis.clock, :work)) == [4.0, 300.0, 600.0, 1.0]
}

test "with no reader, it comes out of the step that it's printed under" {
  text = one_reader.replace("id = $1", "id = {each("$10", "'$1'")}")
  expect own_times(text, each(Basis.clock, :work)) == [-896.0, 300.0, 600.0, 901.0]
}

test "a Gather reads it for its workers, and has no room for it if their times are added up" {
  expect own_times(gather_as_reader, :clock) == [5.0, 400.0, 5.0, 1000.0]
  expect own_times(gather_as_reader, :work) == [-395.0, 400.0, -1595.0, 3000.0]
}

test "a CTE comes after the InitPlans, with the room that's left" {
  expect own_times(init_plan_and_cte, :clock) == [5.0, 1000.0, 2.0, 3.0]
}

test "the reader with most room gives first, and none gives more than its room" {
  expect own_times(two_readers, :clock) == [20.0, 500.0, 180.0, 0.0]
  expect own_times(two_readers.replace("..500.", "..750."), :clock) == [-50.0, 750.0, 0.0, 0.0]
  expect own_times(two_readers.replace("..380.", "..300."), :clock) == [100.0, 500.0, 0.0, 100.0]
}

// What the page shows of that.

test "a step's sums show how much was taken out for which InitPlan" with test_tabs {
  set_time_limit(120s)
  tab = open_tab("/")
  enter(tab, one_reader)
  expect not tab.is_visible("Clock") and tab.texts(css(".time-sinks .ordinal")) == ["3"]
  expect tab.texts(css(".step-card .time")) == ["4.00 ms", "300 ms", "600 ms", "1.00 ms"]
  expect time_working(tab, "Step 4: Index Scan on shops") == [
    "Total | 901.000 ms × 1 loop | 901.000 ms",
    "InitPlan 1 | waited for step 2 | 900.000 ms",
    "Own |  | 1.000 ms",
  ]
  expect tab.has_text(
    css(".time-working"),
    "An InitPlan's time is taken out of the steps that read",
  )
  expect time_working(tab, "Step 1: Sort")[1..]
    == ["Children | apart from InitPlans | 901.000 ms", "Own |  | 4.000 ms"]
  enter(tab, init_plan_and_cte)
  expect time_working(tab, "Step 1: CTE Scan on c")[1..] == [
    "InitPlan 2 | waited for step 3 | 1,005.000 ms",
    "CTE c | waited for step 2 | 0.000 ms",
    "Own |  | 5.000 ms",
  ]
}

test "what's left of an InitPlan's time is shown under its name, and explains a discrepancy"
    with test_tabs {
  tab = open_tab("/")
  enter(tab, two_readers.replace("..500.", "..750."))
  expect time_working(tab, "Step 1: Append")[1..] == [
    "Children | apart from InitPlans | 680.000 ms",
    "InitPlan 1 | left over from step 2 | 70.000 ms",
    "Discrepancy |  | 50.000 ms",
  ]
  expect tab.texts(css(".ranking .gap")) == ["times taken out exceed it by 50.000 ms"]
  expect tab.texts(css(".time-sinks p")).last()
    == "Its children, with the InitPlan time that's counted here, report 50.0 ms more than it does."
}

test "a Gather has room for an InitPlan by the clock, and none as work" with test_tabs {
  tab = open_tab("/")
  enter(tab, gather_as_reader)
  expect time_working(tab, "Step 3: Gather")[1..] == [
    "Children |  | 1,000.000 ms",
    "InitPlan 1 | waited for step 2 | 400.000 ms",
    "Own |  | 5.000 ms",
  ]
  tab.click("Work")
  expect tab.texts(css(".ranking .amount")) == [
    "3,000.000 ms",
    "400.000 ms",
    "times taken out exceed it by 395.000 ms",
    "children exceed it by 1,595.000 ms",
  ]
}

test "a scan waits for its InitPlan first, and what's left of its CTE comes out of the step above"
    with test_tabs {
  tab = open_tab("/")
  enter(tab, scan_that_waits_twice)
  expect tab.texts(css(".step-card .time")) == ["30.0 ms", "40.0 ms", "30.0 ms", "0.000 ms"]
  expect tab.count(css(".gap")) == 0
  expect time_working(tab, "Step 4: CTE Scan on c")[1..] == [
    "InitPlan 2 | waited for step 3 | 30.000 ms",
    "CTE c | waited for step 2 | 30.000 ms",
    "Own |  | 0.000 ms",
  ]
  expect time_working(tab, "Step 1: Sort")[1..] == [
    "Children | apart from InitPlans and CTEs | 60.000 ms",
    "CTE c | left over from step 2 | 10.000 ms",
    "Own |  | 30.000 ms",
  ]
}

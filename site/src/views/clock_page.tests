// Reads back what the page shows under Clock and under Work.
import test_tabs { css, open_tab }
import ../testing/page { enter, time_working }
import ../testing/reports { five_processes, serial_and_parallel }

with test_tabs

test "the cards, the ranking and the findings follow the switch" {
  tab = open_tab("/")
  enter(tab, serial_and_parallel)
  expect tab.texts(css(".time-sinks [aria-pressed=true]")) == ["Clock"]
  expect tab.texts(css(".step-card .time")) == ["99.0 ms", "1.50 s", "1.00 ms", "10.0 ms", "990 ms"]
  expect tab.texts(css(".ranking .ordinal")) == ["2", "5", "1", "4", "3"]
  expect tab.texts(css(".ranking .share")) == ["58%", "38%", "4%", "<1%", "<1%"]
  tab.click("Copy findings")
  expect tab.copied() == """
    Where estimates go wrong
    No step is to blame for an error of 10× or more.

    Where the time goes (Clock)
    - Step 2: Seq Scan on orders. 1.50 s in 1 loop, 58% of all own time.
    """
  tab.click("Work")
  expect tab.texts(css(".time-sinks [aria-pressed=true]")) == ["Work"]
  expect tab.texts(css(".step-card .time"))
    == ["99.0 ms", "1.50 s", "1.00 ms", "1.97 s gap", "2.97 s"]
  expect tab.texts(css(".ranking .ordinal")) == ["5", "2", "1", "3", "4"]
  expect tab.texts(css(".time-sinks p"))
    == ["2.97 s in 3 loops, 65% of all own time.", "Its children report 1.97 s more than it does."]
}

test "a step's sums show any division by processes" {
  tab = open_tab("/")
  enter(tab, serial_and_parallel)
  expect time_working(tab, "Step 5: Parallel Seq Scan on shops")
    == ["Work | 990.000 ms × 3 loops | 2,970.000 ms", "Total | divided by 3 processes | 990.000 ms"]
  expect tab.has_text(css(".time-working"), "this guesses that they shared the work evenly")
  expect time_working(tab, "Step 4: Gather") == [
    "Total | 1,000.000 ms × 1 loop | 1,000.000 ms",
    "Children |  | 990.000 ms",
    "Own |  | 10.000 ms",
  ]
  enter(tab, five_processes.replace("loops=1)", "loops=2)"))
  expect time_working(tab, "Step 2: Nested Loop") == [
    "Work | 38.000 ms × 5 loops | 190.000 ms",
    "Total | divided by 2.5 processes | 76.000 ms",
    "Children |  | 68.921 ms",
    "Own |  | 7.079 ms",
  ]
  tab.click("Work")
  expect time_working(tab, "Step 3: Parallel Seq Scan on shops")
    == ["Total | 4.000 ms × 5 loops | 20.000 ms"]
}

test "switching keeps the selected step, and the choice lasts from plan to plan" {
  tab = open_tab("/")
  tab.click("Parallel workers")
  expect tab.texts(css(".time-sinks p"))
    == ["1.02 s in 3 loops shared by 3 processes, 76% of all own time."]
  tab.click("Step 3: Sort")
  tab.click("Work")
  expect tab.is_visible("Step 3 of 7") and tab.texts(css(".ranking .amount"))[0] == "3,065.232 ms"
  tab.click("Runaway loop")
  expect not tab.is_visible("Work")
  expect tab.texts(css(".time-sinks p"))
    == ["1.97 s in 45,801 loops, 69% of all own time.", "Discards 294,911 rows to keep 5,089."]
  tab.click("Parallel workers")
  expect tab.texts(css(".time-sinks [aria-pressed=true]")) == ["Work"]
}

test "there's a switch only if the report is timed and a step has several processes" {
  (measured, has_switch) = each(
    ("time=0..1 rows=1 loops=2", true),
    ("time=0..1 rows=1 loops=1", false),
    ("rows=1 loops=2", false),
  )
  tab = open_tab("/")
  step = "(cost=0..1 rows=1 width=4) (actual {measured})"
  enter(tab, "Gather {step.replace("loops=2", "loops=1")}\n  ->  Seq Scan on t {step}")
  expect tab.is_visible("Step 2: Seq Scan on t") and tab.is_visible("Clock") == has_switch
}

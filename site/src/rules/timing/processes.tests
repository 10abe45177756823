import test_tabs { css, open_tab }
import ../../samples/samples { Sample }
import ../../testing/analyses { own_times }
import ../../testing/page { enter, time_working }
import ../../testing/reports { five_processes, serial_and_parallel }
import ../../testing/sketch { sketch }
import ../plan { Run }

fn counts(outline: Text) -> List<F64> {
  count_processes(sketch(outline)).map(it => F64(it.input_loops) / F64(it.gather_loops))
}

test "a Gather's input has its loops divided by the Gather's, and at least one" {
  gather = each("Gather", "Gather Merge")
  (own, input, count) = each(
    ("1 1", "1 3", 3.0),
    ("1 2", "1 5", 2.5),
    ("1 4", "1 4", 1.0),
    ("1 4", "1 2", 1.0),
    ("1 4", "never", 1.0),
    ("never", "1 3", 1.0),
  )
  expect counts("{gather}: 1 {own}\n  Scan: 1 {input}") == [1.0, count]
}

test "every step inside the input shares its count, whatever its own loops" {
  expect counts("""
    Append: 1 1
      Gather: 1 1
        Nested Loop: 1 1 3
          InitPlan 1
            Scan: 1 1
          Scan: 1 1 3
          Scan: 1 1 900
            SubPlan 2
              Scan: 1 1 5000
      Scan: 1 1 7
    """)
    == [1.0, 1.0, 3.0, 3.0, 3.0, 3.0, 3.0, 1.0]
}

test "a subquery that's printed under a Gather isn't inside its input" {
  heading = each("InitPlan 1", "SubPlan 1", "CTE c")
  expect counts("Gather: 1 1\n  {heading}\n    Sort: 1 1 6\n      Scan: 1 1 6\n  Scan: 1 1 3")
    == [1.0, 1.0, 1.0, 3.0]
}

test "the nearest Gather decides" {
  expect counts("""
    Gather: 1 1
      Gather: 1 1 3
        SubPlan 1
          Scan: 1 1 30
        Scan: 1 1 6
    """)
    == [1.0, 3.0, 3.0, 2.0]
}

test "no other step has several processes" {
  title = each("Nested Loop", "Gathering", `Subquery Scan on "Gather"`)
  expect counts("{title}: 1 1\n  Scan: 1 1 3") == [1.0, 1.0]
}

fn scan(time_per_loop: Micros, loops: Loops) -> Step {
  Step {
    title: "Scan",
    expected_per_loop: 1.0,
    run: Run { rows_per_loop: 1.0, time_per_loop, loops },
  }
}

test "a clock total is rounded down" {
  processes = Processes { input_loops: 5, gather_loops: 2 }
  expect total_time(scan(152, 1002), processes, :work) == 152_304
  expect total_time(scan(152, 1002), processes, :clock) == 60_921
}

test "the longest time can be divided by the largest counts" {
  processes = Processes { input_loops: Int.max_value(), gather_loops: Int.max_value() - 1 }
  expect total_time(scan(86_400_000_000_000, 1), processes, :clock) == 86_399_999_999_999
}

// Own times by the clock, and as work.

test "by the clock, a parallel scan doesn't outrank a serial one that took longer" {
  expect own_times(serial_and_parallel, :clock) == [99.0, 1500.0, 1.0, 10.0, 990.0]
  expect own_times(serial_and_parallel, :work) == [99.0, 1500.0, 1.0, -1970.0, 2970.0]
}

test "the processes are counted from the loops, and not from the workers that were launched" {
  expect own_times(five_processes, :clock) == [62.0, 3.54, 4.0, 30.46]
  expect own_times(five_processes.replace("loops=1)", "loops=2)"), :clock)
    == [124.0, 7.079, 8.0, 60.921]
}

test "the parallel sample adds up by the clock" {
  expect own_times(Sample.parallel_workers.report, :clock)
    == [0.009, 29.649, 122.43, 166.071, 1021.744, 0.114, 0.101]
}

// What the page shows under Clock and under Work.

test "the cards, the ranking and the findings follow the switch" with test_tabs {
  tab = open_tab("/")
  enter(tab, serial_and_parallel)
  expect tab.texts(css(".time-sinks [aria-pressed=true]")) == ["Clock"]
  expect tab.texts(css(".step-card .time")) == ["99.0 ms", "1.50 s", "1.00 ms", "10.0 ms", "990 ms"]
  expect tab.texts(css(".ranking .ordinal")) == ["2", "5", "1", "4", "3"]
  expect tab.texts(css(".ranking .share")) == ["58%", "38%", "4%", "<1%", "<1%"]
  tab.click("Copy findings")
  expect tab.copied() == """
    Where estimates go wrong
    No step is to blame for an error of 10× or more.

    Where the time goes (Clock)
    - Step 2: Seq Scan on orders. 1.50 s in 1 loop, 58% of all own time.
    """
  tab.click("Work")
  expect tab.texts(css(".time-sinks [aria-pressed=true]")) == ["Work"]
  expect tab.texts(css(".step-card .time"))
    == ["99.0 ms", "1.50 s", "1.00 ms", "1.97 s gap", "2.97 s"]
  expect tab.texts(css(".ranking .ordinal")) == ["5", "2", "1", "3", "4"]
  expect tab.texts(css(".time-sinks p"))
    == ["2.97 s in 3 loops, 65% of all own time.", "Its children report 1.97 s more than it does."]
}

test "a step's sums show any division by processes" with test_tabs {
  tab = open_tab("/")
  enter(tab, serial_and_parallel)
  expect time_working(tab, "Step 5: Parallel Seq Scan on shops")
    == ["Work | 990.000 ms × 3 loops | 2,970.000 ms", "Total | divided by 3 processes | 990.000 ms"]
  expect tab.has_text(css(".time-working"), "this guesses that they shared the work evenly")
  expect time_working(tab, "Step 4: Gather") == [
    "Total | 1,000.000 ms × 1 loop | 1,000.000 ms",
    "Children |  | 990.000 ms",
    "Own |  | 10.000 ms",
  ]
  enter(tab, five_processes.replace("loops=1)", "loops=2)"))
  expect time_working(tab, "Step 2: Nested Loop") == [
    "Work | 38.000 ms × 5 loops | 190.000 ms",
    "Total | divided by 2.5 processes | 76.000 ms",
    "Children |  | 68.921 ms",
    "Own |  | 7.079 ms",
  ]
  tab.click("Work")
  expect time_working(tab, "Step 3: Parallel Seq Scan on shops")
    == ["Total | 4.000 ms × 5 loops | 20.000 ms"]
}

test "switching keeps the selected step, and the choice lasts from plan to plan" with test_tabs {
  tab = open_tab("/")
  tab.click("Parallel workers")
  expect tab.texts(css(".time-sinks p"))
    == ["1.02 s in 3 loops shared by 3 processes, 76% of all own time."]
  tab.click("Step 3: Sort")
  tab.click("Work")
  expect tab.is_visible("Step 3 of 7") and tab.texts(css(".ranking .amount"))[0] == "3,065.232 ms"
  tab.click("Runaway loop")
  expect not tab.is_visible("Work")
  expect tab.texts(css(".time-sinks p"))
    == ["1.97 s in 45,801 loops, 69% of all own time.", "Discards 294,911 rows to keep 5,089."]
  tab.click("Parallel workers")
  expect tab.texts(css(".time-sinks [aria-pressed=true]")) == ["Work"]
}

test "there's a switch only if the report is timed and a step has several processes"
    with test_tabs {
  (measured, has_switch) = each(
    ("time=0..1 rows=1 loops=2", true),
    ("time=0..1 rows=1 loops=1", false),
    ("rows=1 loops=2", false),
  )
  tab = open_tab("/")
  step = "(cost=0..1 rows=1 width=4) (actual {measured})"
  enter(tab, "Gather {step.replace("loops=2", "loops=1")}\n  ->  Seq Scan on t {step}")
  expect tab.is_visible("Step 2: Seq Scan on t") and tab.is_visible("Clock") == has_switch
}

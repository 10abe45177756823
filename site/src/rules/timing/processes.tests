import ../../testing/sketch { sketch }
import ../plan { Run }

fn counts(outline: Text) -> List<F64> {
  count_processes(sketch(outline)).map(it => F64(it.input_loops) / F64(it.gather_loops))
}

test "a Gather's input has its loops divided by the Gather's, and at least one" {
  gather = each("Gather", "Gather Merge")
  (own, input, count) = each(
    ("1 1", "1 3", 3.0),
    ("1 2", "1 5", 2.5),
    ("1 4", "1 4", 1.0),
    ("1 4", "1 2", 1.0),
    ("1 4", "never", 1.0),
    ("never", "1 3", 1.0),
  )
  expect counts("{gather}: 1 {own}\n  Scan: 1 {input}") == [1.0, count]
}

test "every step inside the input shares its count, whatever its own loops" {
  expect counts("""
    Append: 1 1
      Gather: 1 1
        Nested Loop: 1 1 3
          InitPlan 1
            Scan: 1 1
          Scan: 1 1 3
          Scan: 1 1 900
            SubPlan 2
              Scan: 1 1 5000
      Scan: 1 1 7
    """)
    == [1.0, 1.0, 3.0, 3.0, 3.0, 3.0, 3.0, 1.0]
}

test "a subquery that's printed under a Gather isn't inside its input" {
  heading = each("InitPlan 1", "SubPlan 1", "CTE c")
  expect counts("Gather: 1 1\n  {heading}\n    Sort: 1 1 6\n      Scan: 1 1 6\n  Scan: 1 1 3")
    == [1.0, 1.0, 1.0, 3.0]
}

test "the nearest Gather decides" {
  expect counts("""
    Gather: 1 1
      Gather: 1 1 3
        SubPlan 1
          Scan: 1 1 30
        Scan: 1 1 6
    """)
    == [1.0, 3.0, 3.0, 2.0]
}

test "no other step has several processes" {
  title = each("Nested Loop", "Gathering", `Subquery Scan on "Gather"`)
  expect counts("{title}: 1 1\n  Scan: 1 1 3") == [1.0, 1.0]
}

fn scan(time_per_loop: Micros, loops: Loops) -> Step {
  Step {
    title: "Scan",
    expected_per_loop: 1.0,
    run: Run { rows_per_loop: 1.0, time_per_loop, loops },
  }
}

test "a clock total is rounded down" {
  processes = Processes { input_loops: 5, gather_loops: 2 }
  expect total_time(scan(152, 1002), processes, :work) == 152_304
  expect total_time(scan(152, 1002), processes, :clock) == 60_921
}

test "the longest time can be divided by the largest counts" {
  processes = Processes { input_loops: Int.max_value(), gather_loops: Int.max_value() - 1 }
  expect total_time(scan(86_400_000_000_000, 1), processes, :clock) == 86_399_999_999_999
}

test "figures per loop are multiplied by the loops" {
  run = Run { rows_per_loop: 2.5, time_per_loop: 40, loops: 1000 }
  step = Step { title: "Index Scan", expected_per_loop: 3.0, run }
  expect step.work() == 40_000
  expect step.actual_rows() == 2500.0 and step.expected_rows() == 3000.0
}

test "a step that never ran has no time and no rows" {
  step = Step { title: "Seq Scan", expected_per_loop: 900.0, run: none }
  expect step.work() == 0 and step.actual_rows() == 0.0 and step.loops() == 0
}

test "each step's children are listed in order" {
  parents: List<Size?> = [none, 0, 1, 0]
  plan = Plan(parents.map(parent => Step { title: "", expected_per_loop: 1.0, run: none, parent }))
  expect plan.children == [[1, 3], [2], [], []]
}

import ../plan { Loops, Run, Step }

fn costs_of(plan: Plan) -> List<Cost> {
  costs(plan, plan.steps.map(step => step.work()), plan.steps.map(_ => List<SubqueryTime>()))
}

fn timed(parent: Size?, time_per_loop: Micros, loops: Loops = 1) -> Step {
  run = Run { rows_per_loop: 1.0, time_per_loop, loops }
  Step { title: "Step", expected_per_loop: 1.0, run, parent }
}

test "own time leaves out the children's loops, and takes a grandchild out only once" {
  plan = Plan([timed(none, 1000), timed(0, 300), timed(1, 250), timed(0, 6, loops: 100)])
  expect costs_of(plan) == [:own(100), :own(50), :own(250), :own(600)]
  expect rank(costs_of(plan)) == [3, 2, 0, 1]
}

test "children that take longer than their parent leave a discrepancy" {
  expect costs_of(Plan([timed(none, 100), timed(0, 90, loops: 3)]))
    == [:discrepancy(170), :own(270)]
}

test "children that take just as long leave none" {
  expect costs_of(Plan([timed(none, 90), timed(0, 30, loops: 3)])) == [:own(0), :own(90)]
}

test "a discrepancy doesn't raise a step's rank, and ties keep their order" {
  expect rank([:discrepancy(900), :own(5), :own(7), :own(5)]) == [2, 1, 3, 0]
}

// These plans are so wide that they run out of time if each step searches through its siblings.
import ../testing/analyses { analyze_plan }
import ../testing/sketch { sketch }

const width = 200_000

test "a step's work doesn't grow with the number of its siblings" {
  (scan, later) = each(("Seq Scan on t", "10"), ("Seq Scan on t", "never"), ("CTE Scan on c", "10"))
  plan = sketch(
    "Limit: 10 10\n  CTE c\n    Seq Scan: 100000 10\n  Append: 100000 10"
      + "\n    {scan}: 100000 10".repeat(width / 2)
      + "\n    {scan}: 100000 {later}".repeat(width / 2)
  )
  expect analyze_plan(plan, :work).findings.count(it => it.estimate.excuse == :stopped(0)) == 2
}

test "a step doesn't search the InitPlans, nor an InitPlan the steps" {
  (top, shares_one) = (each("Append", "Gather"), each(true, false))
  names = List.filled_by(width / 4, at => "${if shares_one { 0 } else { at }}")
  init_plans = names[..if shares_one { 1 } else { names.size }].map(
    name => "\n  InitPlan 1 (returns {name})\n    Result: 1 1"
  )
  scans = names.map(name => "\n    Seq Scan: 1 1\n      Filter {name}")
  plan = sketch("{top}: 1 1{init_plans.join("")}\n  Append: 1 1{scans.join("")}")
  expect analyze_plan(plan, :clock).findings.sum(it => Int(it.time.init_plan_times.size))
    == if top == "Gather" { init_plans.size } else { names.size }
}

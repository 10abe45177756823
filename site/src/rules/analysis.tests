import ../samples/samples { Sample }
import ../testing/analyses { analyze_plan, analyze_text }
import ../testing/sketch { sketch }

fn of_sample(sample: Sample) -> Analysis { analyze_text(sample.report, :work) }

test "a scan's bad estimate is why another scan is slow" {
  analysis = of_sample(:runaway_loop)
  expect analysis.culprits().map(it => (it.at, it.trail.heirs)) == [(5, [2, 3, 4])]
  expect analysis.slowest()?.time.cost == :own(43 * 45_801)
  expect analysis.ranking == [7, 6, 5, 1, 2, 3, 4, 8, 9, 0]
  expect analysis.loop_driver(7)?.at == 4 and analysis.loop_driver(6)?.at == 5
  expect analysis.loop_driver(5) is none and analysis.loop_driver(9) is none
}

test "the first bad estimate is listed before the one that worsens it" {
  culprits = of_sample(:two_bad_guesses).culprits()
  expect culprits.map(it => (it.at, it.estimate.own_factor())) == [(1, 46.0), (3, 32.0)]
}

test "an error that spreads is listed before a larger one that doesn't" {
  plan = sketch("Append: 9000 9000\n  A: 1 50\n  B: 1 900\n  Sort: 1 20\n    C: 1 20")
  analysis = analyze_plan(plan, :work)
  expect analysis.culprits().map(it => it.step.title) == ["C", "B", "A"]
  expect analysis.slowest() is none
}

test "a step that's stored isn't run again for each outer row" {
  plan = sketch("Nested Loop: 5 500\n  A: 1 100\n  Materialize: 5 5 100\n    B: 5 5")
  analysis = analyze_plan(plan, :work)
  expect analysis.loop_driver(2)?.at == 1 and analysis.loop_driver(3) is none
}

test "shares add up to the whole, even with parallel workers" {
  report = Sample.all[each(0..Sample.all.size)].report
  analysis = analyze_text(report, each(Basis.clock, :work))
  expect analysis.findings.sum(finding => finding.time.share).is_near(1.0, 1.0e-9)
}

expect of_sample(:parallel_workers).discrepancies().map(it => it.time.cost.excess()) == [2_591_271]
expect of_sample(:idle_branch).culprits().map(it => it.at) == [2]

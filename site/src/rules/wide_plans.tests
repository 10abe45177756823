// These plans are so wide that they run out of time if each step searches through its siblings.
import ./analysis { analyze }
import ./report { Report }
import ./sketch { sketch }

const width = 200_000

test "a step's work doesn't grow with the number of its siblings" {
  (scan, later) = each(("Seq Scan on t", "10"), ("Seq Scan on t", "never"), ("CTE Scan on c", "10"))
  plan = sketch(
    "Limit: 10 10\n  CTE c\n    Seq Scan: 100000 10\n  Append: 100000 10"
      + "\n    {scan}: 100000 10".repeat(width / 2)
      + "\n    {scan}: 100000 {later}".repeat(width / 2)
  )
  report = Report { plan, is_timed: false, planning_time: none, execution_time: none }
  expect analyze(report, 10.0, :work).findings.count(it => it.estimate.excuse == :stopped(0)) == 2
}

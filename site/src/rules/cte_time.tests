// Which steps a CTE's time is taken out of.
import ./analysis { Analysis, analyze }
import ./cases { chained_ctes, deleting_cte, one_scan, two_scans }
import ./report { read_report }

fn of_report(text: Str) -> Analysis { analyze(read_report(text), 10.0) }

// These are in milliseconds, and a discrepancy is negative.
fn own_times(text: Str) -> List<Int> {
  of_report(text).findings.map(it => (it.cost.own_time() - it.cost.excess()) / 1000)
}

test "a scan that only waited for its CTE isn't the slowest step" {
  expect own_times(one_scan) == [10, 1000, 10]
  expect of_report(one_scan).slowest()?.at == 1
}

test "a CTE's time comes out of the scan that has most room" {
  expect own_times(two_scans) == [20, 1000, 50, 20, 10]
}

test "of two scans with as much room, the first is emptied first" {
  tied = two_scans
    .replace("..50.", "..600.")
    .replace("..1010.", "..600.")
    .replace("..1030.", "..620.")
    .replace("..1100.", "..1240.")
  expect own_times(tied) == [20, 1000, 0, 20, 200]
}

test "a scan's room is over all its loops, and includes the CTEs that are printed under it" {
  expect own_times(chained_ctes) == [50, 300, 90, 10, 500]
  expect of_report(chained_ctes).slowest()?.at == 4
}

test "what a CTE's scans have no room for comes out of the step that it's printed under" {
  expect own_times(deleting_cte) == [-4, 1, 4, 0]
}

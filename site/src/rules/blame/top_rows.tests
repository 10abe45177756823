// A Limit that runs once for each group, as in a query for each shop's five latest orders.
import ../../testing/reports { top_rows }
import ../../testing/sketch { sketch }
import ../reading/report { read_report }
import ./estimates { assess }

test "a Limit that isn't full in every loop still stops its scan" {
  found = assess(read_report(top_rows).plan, 10.0)
  expect found[3].excuse == :stopped(2)
  expect found.map(it => it.verdict) == [:sound, :sound, :sound, :excused]
}

test "a Limit that gave half its estimate or less stops nothing" {
  (per_loop, total) = each(("2", "2000"), ("2.50", "2500"))
  text = top_rows.replace("rows=4 ", "rows={per_loop} ").replace("rows=4000 ", "rows={total} ")
  expect assess(read_report(text).plan, 10.0).map(it => it.verdict)
    == [:sound, :sound, :sound, :starts]
}

test "a Limit that ran once has to be full" {
  (loops, verdict) = each((1, "starts"), (2, "excused"))
  expect assess(sketch("Limit: 5 4 {loops}\n  Index Scan: 500 4 {loops}"), 10.0)[1].verdict.name
    == verdict
}

test "a scan that ran out in every loop is let off too, if it over half filled the Limit" {
  expect assess(sketch("Limit: 3 2 6\n  Index Scan: 1000 2 6"), 10.0)[1].excuse == :stopped(0)
}

type Wanted = Int where 1 <= it <= 6
type GroupSize = Int where 0 <= it <= 12
type Groups = List<GroupSize> where 1 <= it.size <= 20

test "a scan isn't blamed if most groups filled the Limit, and is if none half filled it" (
  wanted: Wanted,
  groups: Groups,
) {
  rows = F64(groups.sum(size => Int(min(size, wanted)))) / F64(groups.size)
  measured = "{rows.to_fixed(2)} {groups.size}"
  scan = assess(sketch("Limit: {wanted} {measured}\n  Index Scan: 500 {measured}"), 10.0)[1]
  if groups.count(size => size >= wanted) * 2 > groups.size { expect scan.excuse == :stopped(0) }
  if groups.all(size => size * 2 <= wanted) { expect scan.verdict.is_blamed }
}

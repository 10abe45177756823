// Reports that end between two steps.
import ./analysis { analyze }
import ./cases { hash_join, one_scan }
import ./report { find_problem, read_report }

const ran = "(cost=0.00..1.00 rows=5 width=4) (actual time=0.010..0.020 rows=3 loops=2)"

fn first_lines(text: Str, count: Size) -> Text { text.lines()[..count].join("\n") }

test "a whole join is taken, and one that's cut off is refused at the step that lacks an input" {
  expect analyze(read_report(hash_join), 10.0).culprits().map(it => it.at) == [3]
  (count, line) = each((1, 1), (2, 1), (3, 3))
  expect find_problem(first_lines(hash_join, count))?.line == line
}

test "a subquery isn't an input" {
  heading = each("CTE c", "InitPlan 1", "SubPlan 1")
  expect find_problem(first_lines(one_scan, 3).replace("CTE c", heading))?.line == 1
}

test "an Append may have lost all its inputs to pruning" {
  expect find_problem("Append  {ran}\n  Subplans Removed: 12") is none
}

test "a report that has another fault is refused for that, even if it's further on" {
  expect find_problem("Append  {ran}\n  ->  Sort  {ran}\n  ->  Seq Scan on t  (cost=0.")?.line == 3
  expect find_problem("Sort  {ran}\nResult  {ran}")?.reason == :second_root
}

import ../rules/reading/report { find_problem }

const planned = "(cost=0..1 rows=5 width=4)"
const measured = "(actual time=0..1 rows=3 loops=2)"

test "each refusal names its line, and says what's wrong there" {
  (second, advice) = each(
    ("  ->  {planned} {measured}", "This step needs a name"),
    ("  ->  Scan {measured}", "This step has no estimate."),
    ("  ->  Scan {planned}", "This step has no actual rows."),
    ("  ->  Scan (cost=0..1 rows=many width=4) {measured}", "One of this step's figures"),
    ("  ->  Scan {planned} (actual time=0..86400000 rows=1 loops=1001)", "This step's loops"),
    ("  ->  Sort {planned} {measured} Scan {planned} {measured}", "Two steps have run together."),
    ("->  Scan {planned} {measured}", "This step isn't indented"),
    ("Scan {planned} {measured}", "This step has no arrow"),
    ("  ->  Scan {planned} (actual rows=3 loops=2)", "Either every step that ran"),
    ("  ->  Sort {planned} {measured}", "This step lacks an input, so the report may be cut off."),
  )
  problem = find_problem("Limit {planned} {measured}\n{second}") else panic("it was read")
  expect describe_problem(problem).starts_with("Line 2: {advice}")
}

import ./problem { Reason }

const planned = "(cost=0.00..1.00 rows=5 width=4)"
const ran = "{planned} (actual time=0.010..0.020 rows=3 loops=2)"

fn parents(text: Str) -> List<Size?> { read_report(text).plan.steps.map(step => step.parent) }

test "a whole psql session is read" {
  report = read_report("""
    shop=# explain analyze
    shop-# select 1;
              QUERY PLAN
    ------------------------------
     Hash Join  {ran}
       Hash Cond: (a.id = b.id)
       CTE recent
         ->  Seq Scan on c  {ran}
       ->  Seq Scan on a  {ran}
             Filter: (note ->> 'x' = '(cost=1)')
             Rows Removed by Filter: 4
       ->  Hash  {planned} (never executed)
             ->  CTE Scan on recent b  {planned} (never executed)
       SubPlan 2
         ->  Result  {ran}
     Planning:
       Buffers: shared hit=3
     Planning Time: 0.250 ms
     Execution Time: 14.003 ms
    (15 rows)
    """)
  steps = report.plan.steps
  expect report.plan.children == [[1, 2, 3, 5], [], [], [4], [], []]
  expect steps.map(step => step.role)
    == [:input, :cte("recent"), :input, :input, :input, :sub_plan("SubPlan 2")]
  expect steps.map(step => step.details.size) == [1, 0, 2, 0, 0, 0]
  expect (steps[2].title, steps[2].first_line, steps[2].last_line) == ("Seq Scan on a", 9, 11)
  expect report.is_timed and report.planning_time == 250 and report.execution_time == 14_003
}

test "any tree reads back as it was printed" (climbs: List<u8>) {
  var text = "Root  {ran}", path: List<Size> = [0], expected: List<Size?> = [none]
  for climb in climbs {
    path.truncate(max(1, path.size - Int(climb % 4)))
    text.add("\n{" ".repeat(path.size * 6 - 4)}->  Step  {ran}")
    expected.push(path.last())
    path.push(expected.size - 1)
  }

  expect parents(text) == expected
}

test "a line that an email broke is joined again" {
  report = read_report("""
    > Sort  {planned} (actual
    > time=0.010..0.020 rows=3 loops=2)
    >   ->  Seq Scan on
    > orders  {planned}
    > (never executed)
    """)
  expect report.plan.steps.map(step => (step.title, step.last_line))
    == [("Sort", 2), ("Seq Scan on orders", 5)]
}

test "a line that was cut off isn't completed by the detail under it" {
  cut_off = "Seq Scan {planned} (actual time=0.1..0.2 rows=7 loops=12"
  expect find_problem("{cut_off}\n  Filter: (a = 1)")?.reason == :figures(:bad_figure)
}

test "a JSON operator in the query isn't taken for an arrow" {
  expect parents("select body\n  ->> 'name' from t;\nResult  {ran}") == [none]
  expect read_report("->> 'name';\nResult  {ran}").plan.steps[0].title == "Result"
}

test "a branch that was copied out of a larger plan is read" {
  expect parents("   ->  Sort  {ran}\n         ->  Result  {ran}") == [none, 0]
}

test "the footer isn't taken for the details of a plan with one step" {
  expect read_report("Result  {ran}\nJIT:\n  Functions: 3").plan.steps[0].details.is_empty()
}

test "a plan without times says so" {
  expect not read_report("Result  {planned} (actual rows=1 loops=1)").is_timed
}

test "a problem names its line" {
  (rest, reason) = each(
    ("  ->  Seq Scan {planned}", Reason.figures(:no_measurement)),
    ("  ->  Seq Scan\n  ->  Result {ran}", Reason.figures(:no_figures)),
    (" ->  Result {ran}", Reason.not_indented),
    ("Sort {ran}", Reason.second_root),
    ("  ->  Result {planned} (actual rows=1 loops=1)", Reason.partly_timed),
  )
  _ = read_report("Sort {ran}\n\n{rest}") catch problem {
    expect problem == Problem { line: 3, reason }
    return
  }

  panic("it was read")
}

test "a second plan is refused even if its line is broken, cut off or short of figures" {
  between = each("", "  Filter: (a = 1)", "Execution Time: 1.000 ms")
  second = each(
    "Sort  {planned}\n(actual time=0.010..0.020 rows=3 loops=2)",
    "CTE Scan on c  {planned}\n(never executed)",
    "Sort\n{ran}",
    "Seq Scan on \"bob's\"  (cost=0.00..1.00 ro",
    "Sort  {planned}",
    "Sort (actual\nrows=3 loops=2)",
    "->  Seq Scan on t",
  )
  expect find_problem("Result  {ran}\n{between}\n{second}")?.line == 3
}

test "a step that has no estimate isn't joined to a later step that has one" {
  first = each(
    "Result (actual rows=1 loops=1)",
    "Result (actual time=0.1..0.2 rows=1 loops=1)",
    "->  Result (never executed)",
  )
  between = each(" ", "\n", "\nPlanning Time: 1.000 ms\nExecution Time: 2.000 ms\n")
  reason = Reason.figures(if between == " " { :run_together } else { :no_estimate })
  expect find_problem("{first}{between}Sort  {ran}") == Problem { line: 1, reason }
}

test "a branch that's pasted after a plan's end isn't made part of it" {
  footer = each("Execution Time", "Total runtime")
  expect find_problem("Result  {ran}\n{footer}: 1.000 ms\n  ->  Sort\n{ran}")
    == Problem { line: 3, reason: :second_root }
}

test "a step that has run into the line before it is refused" {
  front = each("->  Sort  {ran}", "Output: a")
  expect find_problem("Limit  {ran}\n  {front} ->  Result  {planned}\n(never executed)")?.line == 2
}

test "figures that are only quoted aren't a step" {
  quoting = each(
    "  Filter: (plan = '->  Sort  {ran}'::text)",
    "  Filter: (plan = 'Sort  {planned}\n(actual rows=3 loops=2)'::text)",
    "Execution Time: 1.000 ms\nWhy does it say {ran}?\n-> Any ideas?",
  )
  expect parents("Seq Scan on \"{planned}\"  {ran}\n{quoting}") == [none]
}

test "a step that's broken into more than four lines is refused" {
  expect find_problem("Limit  {ran}\n  ->  Sort {ran.replace(" ", "\n")}")?.line == 2
}

test "the rest of a broken condition isn't a subquery's heading" {
  expect parents("""
    Limit  {ran}
          ->  Hash Join  {ran}
                Join Filter: (NOT (hashed
        SubPlan 1))
                ->  Result  {ran}
                ->  Result  {ran}
    """)
    == [none, 0, 1, 1]
}

test "a subquery's heading may be broken" {
  plan = read_report("Limit  {ran}\n  ->  Append  {ran}\n  CTE\nrecent\n    ->  Result  {ran}").plan
  expect plan.steps[2].parent == 0 and plan.steps[2].role == :cte("recent")
}

test "a worker's line may be broken just before its JIT" {
  text = "Limit  {ran}\n  Worker 1:\nJIT:\n      Functions: 2\n  ->  Result  {ran}"
  expect read_report(text).plan.steps[0].details == ["Worker 1: JIT:", "Functions: 2"]
}

fn titles(text: Str) -> List<Text> { read_report(text).plan.steps.map(step => step.title) }

test "a name keeps its quotes, if pgAdmin doubled them or mail broke the line before them" {
  text = each(
    "\"Sort  {ran}\"\n\"  ->  CTE Scan on \"\"Recent\"\"  {ran}\"",
    "\"Sort  {ran}\"\n\"  ->  CTE Scan on \"Recent\"  {ran}\"",
    "Sort  {ran}\n  ->  CTE Scan on\n\"Recent\"  {ran}",
  )
  expect titles(text) == ["Sort", `CTE Scan on "Recent"`]
}

test "a frame can stay on a report that's quoted in a reply" {
  border = each("|", "│", "\"")
  expect titles("> {border}Sort  {ran}{border}\n> {border}  ->  Result  {ran}{border}")
    == ["Sort", "Result"]
}

test "the root's title may be broken, or parted from its figures" {
  text = each("Index Scan using i on\norders  {ran}", "Index Scan using i on orders\n{ran}")
  expect titles("The Seq Scan is gone now.\n{text}") == ["Index Scan using i on orders"]
}

test "a line that begins with JSON's arrow isn't a step, or a part of one" {
  plan = "Limit  {ran}\n  Output: ((body\n-> 'name'::text))\n  ->  Result  {ran}"
  expect titles("select body\n-> 'name' from t;\nResult  {ran}") == ["Result"]
  expect titles(plan) == ["Limit", "Result"]
}

expect read_report("") fails Problem { reason: :no_plan, .. }
expect read_report("select 1;") fails Problem { reason: :no_plan, .. }

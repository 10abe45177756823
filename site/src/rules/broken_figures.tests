// A terminal breaks a line at a column, even in the middle of a word or a number.
import ../samples/samples { Sample }
import ./report { find_problem, read_report }

fn at_columns(text: Str, width: Int) -> Text {
  text.lines().flat_map(line => line.bytes.chunks(width).map(part => part.utf8_lossy())).join("\n")
}

test "an estimate that's broken between its digits keeps them all" {
  report = read_report("""
     Index Scan using orders_created_at_idx on orders  (cost=0.43..8620.00 rows=2500
    00 width=16) (actual time=0.031..400.000 rows=250000 loops=1)
     Execution Time: 410.000 ms
    """)
  expect report.plan.steps.map(step => (step.expected_rows(), step.actual_rows()))
    == [(250_000.0, 250_000.0)]
}

test "a sample that's copied from a narrow terminal keeps its estimate, or is refused" {
  in_psql = Sample.idle_branch.report.lines().map(line => " {line}").join("\n")
  text = at_columns(in_psql, each(62, 63))
  expect find_problem(text) is not none
    or read_report(text).plan.steps[2].expected_rows() == 41_000.0
}

test "a root isn't passed over because both of its groups are broken as they open" {
  text = """
    Sort  (co
    st=0.00..9.00 rows=5 width=8) (actual ti
    me=0.001..9.000 rows=5 loops=1)
      ->  Result  (cost=0.00..9.00 rows=5 width=8) (actual time=0.001..1.000 rows=5 loops=1)
    """
  expect find_problem(text)?.line == 1
}

// A mail may quote a step's figures in a sentence above its plan.
import ../../testing/analyses { analyze_text }
import ../../testing/reports { gathered_scan }
import ../../words/summary { summary_text }
import ./report { find_problem, read_report }

fn findings(text: Str) -> Text { summary_text(analyze_text(text, :clock)) }

test "a sentence that quotes figures above the plan is passed over" {
  sentence = each(
    "The scan says (cost=0.00..9.00 rows=3 width=8), which looks wrong.",
    "It shows (actual time=0.001..900.000 rows=3 loops=1) for the scan.",
  )
  text = "{sentence}{each("\n", "\n\n")}{gathered_scan}"
  expect read_report(text).plan.steps.map(step => step.title)
    == ["Gather", "Parallel Seq Scan on t"]
  expect findings(text) == findings(gathered_scan)
}

test "a root with a note after it, or a line that ends with its figures, is still a step" {
  text = each(
    gathered_scan.replace("loops=1)", "loops=1) <-- slow"),
    "Gather  (cost=0.00..9.00 rows=30 width=8)\n\n{gathered_scan}",
  )
  expect find_problem(text)?.line == 1
}

const ran = "(cost=0.00..1.00 rows=5 width=4) (actual rows=3 loops=2)"

test "a line isn't passed over if it has an arrow, or if what comes after it has" {
  text = each(
    "Limit  {ran} ->  Seq Scan on\nt  {ran}",
    "Limit  {ran} <-- slow\n  Output: a ->  Result  {ran}",
    "The scan says {ran}, which looks wrong.\n  ->  Result  {ran}",
  )
  expect find_problem(text)?.line == 1
}

test "figures that no word follows aren't passed over" {
  ending = each(".", " but (actual rows=3 loops=1)", " (never executed)", " (actual", " (nev")
  expect find_problem("It says (cost=0.00..9.00 rows=3){ending}\nOK?\n{gathered_scan}") is not none
}

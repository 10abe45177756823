// A mail may quote a step's figures in a sentence above its plan.
import ./analysis { analyze }
import ./cases { gathered_scan }
import ./report { find_problem, read_report }
import ../words/summary { summary_text }

fn findings(text: Str) -> Text { summary_text(analyze(read_report(text), 10.0, :clock), 10.0) }

test "a sentence that quotes figures above the plan is passed over" {
  sentence = each(
    "The scan says (cost=0.00..9.00 rows=3 width=8), which looks wrong.",
    "It shows (actual time=0.001..900.000 rows=3 loops=1) for the scan.",
  )
  text = "{sentence}{each("\n", "\n\n")}{gathered_scan}"
  expect read_report(text).plan.steps.map(step => step.title)
    == ["Gather", "Parallel Seq Scan on t"]
  expect findings(text) == findings(gathered_scan)
}

test "a root with a note after it, or a line that ends with its figures, is still a step" {
  text = each(
    gathered_scan.replace("loops=1)", "loops=1) <-- slow"),
    "Gather  (cost=0.00..9.00 rows=30 width=8)\n\n{gathered_scan}",
  )
  expect find_problem(text)?.line == 1
}

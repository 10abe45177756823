import test_tabs { css, open_tab }
import ../../testing/page { fill, footer_times }
import ./problem { Problem }
import ./report { find_problem, read_report }

// What EXPLAIN (ANALYZE, VERBOSE) prints for a parallel query, with a JIT block under each worker.
const verbose_report: Str = embed "verbose-report.txt"

type Form = whole | broken | without_workers_jit | logged

fn verbose(form: Form) -> Text {
  var text = ""
  for index, line in verbose_report.lines() {
    text.add(match (form, index + 1) {
      (:without_workers_jit, 10..=13 | 15..=18) | (:logged, 23 | 28) => ""
      (:logged, _) => "\t{line}\n"
      (:broken, _) => "{line.replace(" (actual", "\n(actual")}\n"
      else => "{line}\n"
    })
  }

  text
}

fn verbose_lines(first: Int, last: Int) -> List<Text> {
  verbose_report.lines()[first - 1..last].map(line => "{line.trim()}")
}

test "a worker's JIT block doesn't end the plan" {
  steps = read_report(verbose(each(Form.whole, :broken, :without_workers_jit, :logged))).plan.steps
  expect steps.map(step => step.parent) == [none, 0, 1, 2]
}

test "a worker's lines are its step's details, and the last JIT block is nobody's" {
  steps = read_report(verbose(each(Form.whole, :broken, :logged))).plan.steps
  expect steps.map(step => step.details)
    == [verbose_lines(2, 2), verbose_lines(4, 6), verbose_lines(8, 18), verbose_lines(20, 22)]
}

test "the report twice over is refused where the second begins" {
  (form, line) = each((Form.whole, 29), (Form.broken, 33))
  expect find_problem(verbose(form).repeat(2)) == Problem { line, reason: :second_root }
}

test "a worker's line that mail broke is shown whole" {
  text = verbose(:broken).replace(" Expressions", "\nExpressions").replace(" loops=", "\nloops=")
  steps = read_report(text).plan.steps
  expect steps[2].details == verbose_lines(8, 18) and steps[3].details == verbose_lines(20, 22)
  expect text.lines()[steps[3].last_line - 1] == "loops=1"
}

test "what follows the plan isn't the rest of its last worker's line" {
  after = each(
    "Query Identifier: 42",
    "Settings: work_mem = '64kB'",
    "Trigger audit: time=79.9 calls=900",
    "(22 rows)",
    "shop=#",
    "Is it true that this took 901 ms",
  )
  text = "{verbose_report.lines()[..22].join("\n")}\n{after}"
  expect read_report(text).plan.steps[3].details == verbose_lines(20, 22)
}

// What the page makes of such a report.

test "a verbose parallel report has the same answers in each of its forms" with test_tabs {
  form = each(Form.whole, :broken, :without_workers_jit, :logged)
  tab = open_tab("/")
  tab.paste("Edit", verbose(form))
  expect tab.texts(css(".step-card .verdict"))
    == ["estimate OK", "estimate OK", "estimate OK", "↑1,500× starts here"]
  expect tab.texts(css(".culprits p")) == ["Expected 6,000 rows, got 9,000,000."]
  expect tab.texts(css(".ranking .amount")) == ["700.000 ms", "180.000 ms", "19.000 ms", "1.000 ms"]
  tab.click("Work")
  expect tab.texts(css(".ranking .ordinal")) == ["4", "3", "1", "2"]
  expect tab.texts(css(".ranking .amount"))
    == ["2,100.000 ms", "540.000 ms", "1.000 ms", "children exceed it by 1,741.000 ms"]
  expect footer_times(tab).join(", ")
    == if form == :logged { "" } else { "Ran in 901 ms, Planned in 0.100 ms" }
}

test "a worker's lines are shown with the step that they stand under" with test_tabs {
  tab = open_tab("/")
  tab.paste("Edit", verbose(:whole))
  expect tab.texts(css(".details p")) == squeezed(verbose_lines(20, 22))
  tab.click("Step 3: Partial Aggregate")
  expect tab.texts(css(".details p")) == squeezed(verbose_lines(8, 18))
}

fn squeezed(lines: [Text]) -> List<Text> { lines.map(line => line.replace("  ", " ")) }

test "a paste that would lose a step is refused by its line" with test_tabs {
  tab = open_tab("/")
  tab.paste("Edit", verbose(:broken).repeat(2))
  expect tab.has_text(css(".problem"), "Line 33: This step has no arrow, or begins a second plan.")
  fill(tab, verbose(:whole).replace("\n  Output: count(*)\n", ""))
  expect tab.has_text(css(".problem"), "Line 1: Two steps have run together.")
}

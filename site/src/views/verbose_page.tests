import test_tabs { css, open_tab }
import ../rules/verbose { Form, verbose, verbose_lines }
import ../testing/page { fill, footer_times }

with test_tabs

test "a verbose parallel report has the same answers in each of its forms" {
  form = each(Form.whole, :broken, :without_workers_jit, :logged)
  tab = open_tab("/")
  tab.paste("Edit", verbose(form))
  expect tab.texts(css(".step-card .verdict"))
    == ["estimate OK", "estimate OK", "estimate OK", "↑1,500× starts here"]
  expect tab.texts(css(".culprits p")) == ["Expected 6,000 rows, got 9,000,000."]
  expect tab.texts(css(".ranking .amount")) == ["700.000 ms", "180.000 ms", "19.000 ms", "1.000 ms"]
  tab.click("Work")
  expect tab.texts(css(".ranking .ordinal")) == ["4", "3", "1", "2"]
  expect tab.texts(css(".ranking .amount"))
    == ["2,100.000 ms", "540.000 ms", "1.000 ms", "children exceed it by 1,741.000 ms"]
  expect footer_times(tab).join(", ")
    == if form == :logged { "" } else { "Ran in 901 ms, Planned in 0.100 ms" }
}

test "a worker's lines are shown with the step that they stand under" {
  tab = open_tab("/")
  tab.paste("Edit", verbose(:whole))
  expect tab.texts(css(".details p")) == squeezed(verbose_lines(20, 22))
  tab.click("Step 3: Partial Aggregate")
  expect tab.texts(css(".details p")) == squeezed(verbose_lines(8, 18))
}

fn squeezed(lines: [Text]) -> List<Text> { lines.map(line => line.replace("  ", " ")) }

test "a paste that would lose a step is refused by its line" {
  tab = open_tab("/")
  tab.paste("Edit", verbose(:broken).repeat(2))
  expect tab.has_text(css(".problem"), "Line 33: This step has no arrow, or begins a second plan.")
  fill(tab, verbose(:whole).replace("\n  Output: count(*)\n", ""))
  expect tab.has_text(css(".problem"), "Line 1: Two steps have run together.")
}

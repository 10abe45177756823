import test_tabs { BrowserTab, css, open_tab }
import ../testing/page { cards, enter, fill }
import ../testing/reports { small_report, untimed_report }

with test_tabs

test "a pasted plan is drawn, and outlasts a look at a sample and a reload" {
  tab = open_tab("/")
  tab.click("Step 10: Seq Scan on products p")
  enter(tab, small_report)
  expect tab.texts(css(".step-card .verdict")) == ["↑75× inherited", "↑75× starts here"]
  expect tab.texts(css(".ranking .amount")) == ["3.500 ms", "0.700 ms"]
  tab.click("Idle branch")
  expect cards(tab).size == 8
  tab.click("Your plan")
  expect cards(tab) == ["Sort", "Seq Scan"]
  tab.reload()
  expect cards(tab) == ["Sort", "Seq Scan"]
}

test "two tabs keep their own plans" {
  (first, second) = (open_tab("/"), open_tab("/"))
  enter(first, small_report)
  enter(second, untimed_report)
  first.reload()
  expect cards(first) == ["Sort", "Seq Scan"] and cards(second) == ["Result"]
}

test "a report that can't be read says why, until it's mended" {
  tab = open_tab("/")
  tab.click("Paste a plan")
  expect tab.is_disabled("Read plan")
  fill(tab, `[{"Plan": {}}]`)
  expect tab.has_text(css(".problem"), "There's no plan here.")
  fill(tab, small_report.cut_last_text(" (actual").0)
  expect tab.is_visible("Line 2: This step has no actual rows. Run EXPLAIN with ANALYZE.")
  expect tab.is_disabled("Read plan")
  fill(tab, small_report)
  expect not tab.is_disabled("Read plan")
}

test "a report that's cut off between two steps opens in the editor, and isn't drawn" {
  tab = open_tab("/")
  tab.paste("Edit", small_report.lines()[0])
  expect tab.is_visible("Line 1: This step lacks an input, so the report may be cut off.")
  expect tab.is_disabled("Read plan") and cards(tab).size == 10
}

test "a kept report that's now refused gives way to a sample" {
  tab = open_tab("/")
  enter(tab, small_report)
  kept = tab.stored(:session, "report") else panic("it was kept")
  tab.store(:session, "report", kept.replace("Sort", "Hash Join"))
  tab.reload()
  expect cards(tab).size == 10 and not tab.is_visible("Your plan")
}

test "Escape keeps a draft, and Cancel drops it" {
  tab = open_tab("/")
  tab.click("Paste a plan")
  fill(tab, small_report)
  tab.press("escape")
  expect cards(tab).size == 10
  tab.click("Paste a plan")
  expect tab.value("Report text") == small_report
  tab.click("Cancel")
  tab.click("Paste a plan")
  expect tab.value("Report text") == ""
}

test "a half-mended report can be got back after the editor was shut" {
  tab = open_tab("/")
  tab.paste("Edit", "damaged")
  fill(tab, "half mended")
  tab.press("escape")
  tab.click("Paste a plan")
  tab.click("Undo")
  expect tab.value("Report text") == "half mended"
}

// These are all the ways in which text gets into the editor.
type Way = paste_button | edit_button | bad_paste | file

fn come_in(tab: BrowserTab, way: Way) {
  if way != :file and tab.is_visible("Report text") { tab.press("escape") }
  match way {
    :paste_button => tab.click("Paste a plan")
    :edit_button => tab.click("Edit")
    :bad_paste => tab.paste("Edit", "damaged")
    :file => {
      if not tab.is_visible("Report text") { tab.click("Paste a plan") }
      tab.drop_files("Report text", ["plan.txt"])
    }
  }
}

test "whatever comes into the editor, what was typed there is kept or can be got back" {
  set_time_limit(240s)
  tab = open_tab("/")
  tab.paste("Edit", untimed_report)
  tab.add_file("plan.txt", "text/plain", small_report.bytes)
  for first in Way.all {
    for later in Way.all {
      come_in(tab, first)
      expect not tab.is_visible("Undo")
      fill(tab, "typed")
      for _ in 0..2 { come_in(tab, later) }
      if tab.value("Report text") != "typed" { tab.click("Undo") }
      expect tab.value("Report text") == "typed"
      tab.click("Cancel")
    }
  }
}

test "editing a sample makes a plan of your own, and leaves the sample alone" {
  tab = open_tab("/")
  tab.click("Edit")
  fill(tab, tab.value("Report text").replace("rows=6 ", "rows=5000 "))
  tab.click("Read plan")
  expect tab.texts(css(".culprits .headline")) == ["5 Nested Loop"]
  tab.click("Runaway loop")
  expect tab.texts(css(".culprits .headline")) == ["6 Seq Scan on customers c"]
}

test "a report without times shows none" {
  tab = open_tab("/")
  enter(tab, untimed_report)
  expect tab.is_visible("This report has no times for its steps.")
  expect tab.count(css(".step-card .time")) == 0 and tab.texts(css(".ranking .amount")) == ["–"]
}

test "a plan is shown even if the browser won't save it" {
  tab = open_tab("/")
  tab.set_storage_full(true)
  enter(tab, small_report)
  expect cards(tab) == ["Sort", "Seq Scan"]
}

test "saved text that isn't a plan gives way to a sample" {
  tab = open_tab("/")
  tab.store(:session, "report", `"nonsense"`)
  tab.reload()
  expect cards(tab).size == 10 and not tab.is_visible("Your plan")
}

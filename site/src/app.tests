import test_tabs { css, open_tab, wait }
import ./testing/page { cards }
import ./testing/reports { gathered_scan, lone_scan, small_report, untimed_report }

with test_tabs

test "a plan that's pasted on the page is shown at once" {
  tab = open_tab("/")
  tab.paste("Next step", small_report)
  tab.paste("Previous step", small_report)
  expect cards(tab) == ["Sort", "Seq Scan"] and not tab.is_visible("Undo")
}

const readme: Str = embed "../../README.md"

test "README.md's example can be pasted as it's shown, and has the findings that it gives" {
  [_, report, findings] = readme.split_text("```text\n").list().map(it => it.cut_text("\n```").0)
    else panic("it has a report and its findings")
  tab = open_tab("/")
  tab.paste("Edit", report)
  expect tab.texts(css(".step-card .verdict"))
    == ["↑1,000× inherited", "↑1,000× starts here", "estimate OK"]
  tab.click("Copy findings")
  expect tab.copied() == findings
}

test "the latest paste can be undone" {
  tab = open_tab("/")
  for report in [untimed_report, small_report, untimed_report] { tab.paste("Edit", report) }
  expect cards(tab) == ["Result"]
  tab.click("Undo")
  expect cards(tab) == ["Sort", "Seq Scan"]
}

test "Undo is offered for ten seconds, and the new plan then stays" {
  tab = open_tab("/")
  for report in [small_report, lone_scan] { tab.paste("Edit", report) }
  wait(9s)
  expect tab.is_visible("Undo")
  wait(3s)
  expect not tab.is_visible("Undo") and cards(tab) == ["Seq Scan"]
}

test "a reload keeps the plan, and sets every switch back" {
  tab = open_tab("/")
  tab.paste("Edit", gathered_scan)
  pressed = css("main [aria-pressed=true]")
  for choice in ["Work", "100×", "Log"] { tab.click(choice) }
  expect tab.texts(pressed) == ["Log", "100×", "Work"]
  tab.reload()
  expect tab.texts(pressed) == ["Area", "10×", "Clock"]
  expect tab.texts(css(".step-card .time")) == ["10.0 ms", "290 ms"]
}

test "pasting twice doesn't take the Undo away" {
  tab = open_tab("/")
  for report in [small_report, untimed_report, untimed_report] { tab.paste("Edit", report) }
  tab.click("Undo")
  expect cards(tab) == ["Sort", "Seq Scan"]
}

test "a paste that isn't a plan opens in the editor, and replaces nothing" {
  tab = open_tab("/")
  tab.paste("Edit", small_report)
  tab.paste("Edit", "select 1")
  expect tab.value("Report text") == "select 1"
  tab.click("Cancel")
  expect cards(tab) == ["Sort", "Seq Scan"]
}

test "a file can be dropped on the page, if it's text" {
  tab = open_tab("/")
  tab.add_file("photo.png", "image/png", [0xff, 0xfe, 0x80])
  tab.drop_files(css("h1"), ["photo.png"])
  expect tab.is_visible("That file is empty, or isn't UTF-8 text.")
  tab.add_file("plan.txt", "text/plain", small_report.bytes)
  tab.drop_files(css("h1"), ["plan.txt"])
  expect cards(tab) == ["Sort", "Seq Scan"]
}

test "a file that comes while the editor is open goes into it" {
  tab = open_tab("/")
  tab.click("Paste a plan")
  tab.add_file("plan.txt", "text/plain", small_report.bytes)
  tab.drop_files("Report text", ["plan.txt"])
  expect tab.value("Report text") == small_report
}

test "extreme figures are shown as numbers" {
  tab = open_tab("/")
  (expected, measured) = each(
    ("1{"0".repeat(100)}", "actual time=0..0 rows=0 loops=9223372036854775807"),
    ("0", "actual time=0..0 rows=1{"0".repeat(100)} loops=9223372036854775807"),
    ("0", "never executed"),
  )
  figures = "(cost=0..1 rows={expected} width=0) ({measured})"
  scan = "Seq Scan {figures}"
  slow = "Result (cost=0..1 rows=1 width=0) (actual time=0..5 rows=1 loops=1)"
  tab.paste("Edit", "Nested Loop {figures}\n  ->  {scan}\n  ->  {scan}\n  ->  {slow}")
  tab.click("Step 1: Nested Loop")
  expect cards(tab).size == 4 and tab.is_visible("Step 1 of 4")
  expect not tab.screen().contains("NaN") and not tab.screen().contains("Infinity")
}

test "clicking about at random breaks nothing" {
  set_time_limit(120s)
  open_tab("/").run_random_steps(60)
}

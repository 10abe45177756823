import test_tabs { css, open_tab }

with test_tabs

test "steps are ranked by their own time, and not by their total" {
  tab = open_tab("/")
  expect tab.texts(css(".ranking .ordinal")).join(" ") == "8 7 6 2 3 4 5 9 10 1"
  expect tab.texts(css(".ranking .amount"))[..5]
    == ["1,969.443 ms", "478.366 ms", "212.480 ms", "72.324 ms", "67.586 ms"]
  expect tab.texts(css(".ranking .share"))[..3] == ["69%", "17%", "7%"]
  expect tab.texts(css(".ranking td"))[2..5] == ["45,801", "183,204", "estimate OK"]
}

test "a discrepancy ranks last, and is spelled out" {
  tab = open_tab("/")
  tab.click("Parallel workers")
  tab.click("Work")
  expect tab.texts(css(".ranking .amount")).last() == "children exceed it by 2,591.271 ms"
}

test "a row selects its step" {
  tab = open_tab("/")
  tab.click(css(".ranking button", text: "2 HashAggregate"))
  expect tab.texts(css("#inspector h2")) == ["HashAggregate"]
  expect tab.texts(css("tr[aria-current=true] .ordinal")) == ["2"]
}

test "steps can be sorted by how far off their estimates were" {
  tab = open_tab("/")
  expect tab.attribute(css("tr[aria-current=true] .bar"), "style")?.contains("7.5%") == true
  tab.click("Estimate")
  expect tab.texts(css(".ranking .ordinal"))[3..7] == ["7", "2", "1", "6"]
}

test "a step's name keeps its room on a tablet" {
  set_time_limit(120s)
  tab = open_tab("/")
  tab.resize(each(820, 1024), 768)
  expect tab.bounding_box(css("tr[aria-current=true]")).height < 70.0
  expect not tab.overflows_horizontally(css("html"))
}

test "another order lasts only until another plan is opened" {
  tab = open_tab("/")

  tab.click("Step")
  expect tab.texts(css(".ranking .ordinal"))[..3] == ["1", "2", "3"]
  tab.click("Idle branch")
  expect tab.texts(css(".ranking .amount"))[..4] == ["941.350 ms", "0.026 ms", "0.004 ms", "–"]
}

test "a long ranking goes on from page to page" {
  step = "(cost=0..1 rows=1 width=4) (actual time=0..TIME rows=1 loops=1)"
  scans = List.filled_by(60, at => "\n  ->  Seq Scan on p {step.replace("TIME", "{at + 1}")}")
  tab = open_tab("/")
  tab.paste("Edit", "Append {step.replace("TIME", "1830")}{scans.join("")}")
  expect tab.texts(css(".ranking .ordinal")) == List.filled_by(25, place => "{61 - place}")
  for _ in 0..2 { tab.click("Next page") }
  expect tab.texts(css(".ranking .ordinal")) == List.filled_by(11, place => "{11 - place}")
}

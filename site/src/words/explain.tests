import ../rules/timing/processes { Basis }
import ../testing/analyses { analyze_plan, analyze_text }
import ../testing/reports { gather_as_reader, one_reader, two_readers }
import ../testing/sketch { sketch }

fn about_root(outline: Text) -> Text {
  analysis = analyze_plan(sketch(outline), :work)
  explain_estimate(analysis, analysis.findings[0])
}

test "an explanation splits a miss between a step and its inputs" {
  (input, cause) = each(
    ("1 1", "Nothing that feeds it accounts for that, so the error starts here."),
    ("1 2", "Its inputs account for only 2×, so an error of 30× starts here."),
    ("1 8", "No one error is that large, but 8× from its inputs and 7.5× of its own multiply."),
    ("1 20", "It inherited 20× of that, and adds only 3×."),
    ("1 900", "Its inputs were already that far off, so it only passes the error on."),
  )
  expect about_root("Join: 1 60\n  Scan: {input}") == "It gave 60× more rows than expected. {cause}"
}

fn timed(title: Text, time: Text, loops: Int = 1) -> Text {
  "{title} (cost=0..1 rows=1 width=4) (actual time=0..{time} rows=1 loops={loops})\n"
}

fn about_time(text: Str, at: Size, basis: Basis) -> Text {
  analysis = analyze_text(text, basis)
  explain_time(analysis, analysis.findings[at]) else ""
}

test "a discrepancy is given its likely cause" {
  outer = timed("  -> Scan", "0")
  scanned_cte = timed("Append", "10")
    + "  CTE c\n"
    + timed("    -> Scan", "3")
    + timed("  -> CTE Scan on c", "4")
  (text, cause) = each(
    (timed("Nested Loop", "9.6") + outer + timed("  -> Scan", "0.010", loops: 1000), "rounded"),
    (
      timed("Nested Loop", "9.4") + outer + timed("  -> Scan", "0.010", loops: 1000),
      "report is whole",
    ),
    (timed("Gather", "10") + timed("  -> Scan", "9", loops: 3), "workers"),
    (timed("Result", "10") + "  InitPlan 1\n" + timed("    -> Scan", "19"), "An InitPlan's"),
    (timed("Result", "10") + "  CTE c\n" + timed("    -> Scan", "19"), "its scans had room for"),
    (timed("Result", "10") + "  SubPlan 1\n" + timed("    -> Scan", "19"), "A SubPlan's"),
    (scanned_cte + timed("  -> Scan", "19"), "report is whole"),
  )
  expect about_time(text, 0, :work).contains(cause)
}

test "a Gather's discrepancy is only put down to added times if they were added" {
  (loops, basis, said) = each(
    (
      3,
      Basis.work,
      "Its children report 26.000 ms more than it does, so its own time can't be known. Its workers ran at once, and their times are added up.",
    ),
    (
      3,
      Basis.clock,
      "By the clock, its children take 2.000 ms more than it does, so its own time can't be known. Its workers may have gone on running while it wasn't being asked for rows.",
    ),
    (
      1,
      Basis.work,
      "Its children report 2.000 ms more than it does, so its own time can't be known. Check that the report is whole, and that its indents are intact.",
    ),
  )
  expect about_time(timed("Gather", "10") + timed("  -> Scan", "12", loops: loops), 0, basis)
    == said
}

test "an InitPlan's time that's left over is put down to what kept it from its readers" {
  (text, cause) = each(
    (one_reader.replace("id = $1", "id = 1"), "The report doesn't show which that is"),
    (
      two_readers.replace("..500.", "..750."),
      "took longer than the steps that read it had room for",
    ),
    (gather_as_reader, "The Gather that reads the InitPlan had too little room"),
  )
  expect about_time(text, 0, :work).contains(cause)
}

test "an InitPlan that's counted elsewhere isn't a part or a cause of a discrepancy" {
  text = timed("Result", "10")
    + "  InitPlan 1 (returns $0)\n"
    + timed("    -> Scan", "0.001", loops: 9000)
    + timed("  -> Scan", "12")
    + "    Filter: $0"
  expect about_time(text, 0, :clock)
    == "Its children, apart from InitPlans, report 2.000 ms more than it does, so its own time can't be known. Check that the report is whole, and that its indents are intact."
}

test "what rounding can explain is divided by the processes too" {
  (time, cause) = each(("9.5", "rounded"), ("9.498", "report is whole"))
  text = timed("Gather", "20")
    + timed("  -> Append", time, loops: 4)
    + timed("    -> Scan", "0.010", loops: 4000)
  expect about_time(text, 1, each(Basis.clock, :work)).contains(cause)
}

test "an empty result is put down to an empty input, and not to a miss that no input had" {
  (input, cause) = each(
    ("2 0", "An input gave none either. That was a small miss there, and becomes a bad one here."),
    ("80 0", "An input gave none either, so it only passes the error on."),
  )
  expect about_root("Join: 5000 0\n  Scan: {input}")
    == "It gave no rows, which counts as 5,000× fewer than expected. {cause}"
}

const counts: List<Int> = [0, 1, 2, 8, 80, 5000]

type Choice = Int where 0 <= it < 6
data Drawn { expected: Choice, actual: Choice }

fn Drawn.figures(self) -> Text { "{counts[@expected]} {counts[@actual]}" }

fn Drawn.factor(self) -> F64 {
  (expected, actual) = (F64(max(1, counts[@expected])), F64(max(1, counts[@actual])))
  max(expected / actual, actual / expected)
}

test "no sentence says that the inputs were further off than they were" (
  join: Drawn,
  outer: Drawn,
  inner: Drawn,
) {
  said = about_root("Join: {join.figures()}\n  Scan: {outer.figures()}\n  Scan: {inner.figures()}")
  most = outer.factor() * inner.factor()
  if said.contains("already that far off") { expect join.factor() < most * 1.1 }
  for opening in ["account for only ", "It inherited ", "that large, but "] {
    rest = said.cut_text(opening).1 else continue
    expect (rest.cut_text("×").0.replace(",", "").to_float() else panic("it's a number")) <= most
  }
}

// A terminal breaks a line at a column, even in the middle of a word or a number.
import ../../samples/samples { Sample }
import ../plan { Run }
import ./report { find_problem, read_report }

fn at_columns(text: Str, width: Int) -> Text {
  text.lines().flat_map(line => line.bytes.chunks(width).map(part => part.utf8_lossy())).join("\n")
}

test "an estimate that's broken between its digits keeps them all" {
  report = read_report("""
     Index Scan using orders_created_at_idx on orders  (cost=0.43..8620.00 rows=2500
    00 width=16) (actual time=0.031..400.000 rows=250000 loops=1)
     Execution Time: 410.000 ms
    """)
  expect report.plan.steps.map(step => (step.expected_rows(), step.actual_rows()))
    == [(250_000.0, 250_000.0)]
}

test "a sample that's copied from a narrow terminal keeps its estimate, or is refused" {
  in_psql = Sample.idle_branch.report.lines().map(line => " {line}").join("\n")
  text = at_columns(in_psql, each(62, 63))
  expect find_problem(text) is not none
    or read_report(text).plan.steps[2].expected_rows() == 41_000.0
}

test "a root isn't passed over because both of its groups are broken as they open" {
  text = """
    Sort  (co
    st=0.00..9.00 rows=5 width=8) (actual ti
    me=0.001..9.000 rows=5 loops=1)
      ->  Result  (cost=0.00..9.00 rows=5 width=8) (actual time=0.001..1.000 rows=5 loops=1)
    """
  expect find_problem(text)?.line == 1
}

fn figures_of(text: Str) -> List<(Size?, F64, Run?)> {
  read_report(text).plan.steps.map(step => (step.parent, step.expected_per_loop, step.run))
}

table Measured | text: Str {
  timed        | "(actual time=10.031..400.250 rows=250000 loops=120)"
  untimed      | "(actual rows=1200.25 loops=31)"
  never_ran    | "(never executed)"
}

fn figures(measured: Measured) -> Text {
  "(cost=10.43..8620.00 rows=410000 width=16) {measured.text}"
}

// Each place is a count of the bytes that come before a break.
fn broken_at(line: Str, places: [Int]) -> Text {
  var text = ""
  for at, byte in line.bytes {
    if places.has(at) { text.add("\n") }
    text.push(byte)
  }

  text
}

// The broken step is the root, or its input.
fn check_breaks(measured: Measured, is_root: Bool, places: [Int]) {
  (whole, broken) = (figures(measured), broken_at(figures(measured), places))
  plan = "Append  ROOT\n  ->  Seq Scan on t  INPUT\n  ->  Result  {whole}"
  (root, input) = if is_root { (broken, whole) } else { (whole, broken) }
  text = plan.replace("ROOT", root).replace("INPUT", input)
  if find_problem(text) is some(problem) {
    first_line = if is_root { 1 } else { 2 }
    expect problem.line is some(line) and first_line <= line < first_line + broken.lines().size
  } else {
    expect figures_of(text) == figures_of(plan.replace("ROOT", whole).replace("INPUT", whole))
  }
}

test "one or two breaks anywhere in a step's figures change nothing, or are refused at that step" {
  (measured, is_root) = (each(Measured.timed, :untimed, :never_ran), each(true, false))
  for second in 0..figures(measured).size {
    for first in 0..=second { check_breaks(measured, is_root, [first, second]) }
  }
}

type Place = Int where 0 <= it <= 95

test "nor does any number of breaks" (measured: Measured, is_root: Bool, places: List<Place>) {
  check_breaks(measured, is_root, places.map(place => Int(place)))
}

test "a second plan is refused wherever its figures are broken" (
  measured: Measured,
  places: List<Place>,
) {
  second = broken_at(figures(measured), places.map(place => Int(place)))
  expect find_problem("Result  {figures(measured)}\nResult  {second}")?.reason == :second_root
}

test "every sample keeps its figures in a terminal of any width, or is refused" {
  report = Sample.all[each(0..Sample.all.size)].report
  for width in 20..=160 {
    text = at_columns(report, width)
    if find_problem(text) is none { expect figures_of(text) == figures_of(report) }
  }
}

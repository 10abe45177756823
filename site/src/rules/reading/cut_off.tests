// Reports that end between two steps.
import ../../testing/analyses { analyze_text }
import ../../testing/reports { hash_join, one_scan }
import ./report { find_problem }

const ran = "(cost=0.00..1.00 rows=5 width=4) (actual time=0.010..0.020 rows=3 loops=2)"

fn first_lines(text: Str, count: Size) -> Text { text.lines()[..count].join("\n") }

test "a whole join is taken, and one that's cut off is refused at the step that lacks an input" {
  expect analyze_text(hash_join, :work).culprits().map(it => it.at) == [3]
  (count, line) = each((1, 1), (2, 1), (3, 3))
  expect find_problem(first_lines(hash_join, count))?.line == line
}

test "a subquery isn't an input" {
  heading = each("CTE c", "InitPlan 1", "SubPlan 1")
  expect find_problem(first_lines(one_scan, 3).replace("CTE c", heading))?.line == 1
}

test "an Append may have lost all its inputs to pruning" {
  expect find_problem("Append  {ran}\n  Subplans Removed: 12") is none
}

test "a report that has another fault is refused for that, even if it's further on" {
  expect find_problem("Append  {ran}\n  ->  Sort  {ran}\n  ->  Seq Scan on t  (cost=0.")?.line == 3
  expect find_problem("Sort  {ran}\nResult  {ran}")?.reason == :second_root
}

const joins: List<Text> = [
  "Nested Loop",
  "Nested Loop Left Join",
  "Nested Loop Semi Join",
  "Nested Loop Anti Join",
  "Hash Join",
  "Hash Full Join",
  "Hash Right Anti Join",
  "Parallel Hash Join",
  "Parallel Hash Semi Join",
  "Merge Join",
  "Merge Left Join",
  "Merge Right Anti Join",
]

const with_one_input: List<Text> = [
  "Hash", "Parallel Hash", "Sort", "Limit", "Materialize", "Memoize", "Unique", "Gather",
  "Gather Merge",
  "Bitmap Heap Scan on t", "Parallel Bitmap Heap Scan on t",
  "Aggregate", "HashAggregate", "GroupAggregate", "MixedAggregate", "Partial HashAggregate",
  "Finalize GroupAggregate",
]

const others: List<Text> = [
  "Append",
  "Parallel Append",
  "Merge Append",
  "Result",
  "Merge on t",
  "HashSetOp Except",
  "Incremental Sort",
  "WindowAgg",
  "Seq Scan on t",
  `Seq Scan on "Sort"`,
  "Index Scan using Aggregate on t",
  "Bitmap Index Scan on i",
  "Foreign Scan on Hash Join",
]

const titles: List<Text> = joins + with_one_input + others

fn needs(title: Text) -> Int {
  if joins.has(title) { 2 } else if with_one_input.has(title) { 1 } else { 0 }
}

test "each kind of step is taken with just as many inputs as it needs, whether or not it ran" {
  figures = each(ran, "(cost=0.00..1.00 rows=5 width=4) (never executed)")
  for title in titles {
    for inputs in 0..=2 {
      text =
        "Append  {ran}\n  ->  {title}  {figures}" + "\n    ->  Result  {figures}".repeat(inputs)
      expect find_problem(text)?.line == if inputs < needs(title) { some(2) } else { none }
    }
  }
}

data Drawn { title: u8, has_subquery: Bool }
type Drawing = List<Drawn> where it.size <= 10

// A line that's printed, and the line of the step that it's an input of.
data Printed { text: Text, feeds: Size? = none }

// Prints a whole branch, whose steps are scans once the drawing has run out.
fn print_branch(edit drawing: List<Drawn>, edit lines: List<Printed>, margin: Str, feeds: Size?) {
  drawn = drawing.pop()
  (at, title) = (lines.size, drawn.map(it => titles[Int(it.title) % titles.size]) else "Result")
  lines.push(Printed { text: "{margin}->  {title}  {ran}", feeds })
  lines.push(Printed { text: "{margin}      Output: a" })
  if drawn?.has_subquery == true {
    lines.push(Printed { text: "{margin}      InitPlan {at}" })
    print_branch(edit drawing, edit lines, "{margin}        ", none)
  }

  for _ in 0..needs(title) { print_branch(edit drawing, edit lines, "{margin}      ", at) }
}

test "wherever a plan is cut, it's refused at the first step that has lost an input" (
  drawing: Drawing,
) {
  var to_print: List<Drawn> = drawing, lines = List<Printed>()
  print_branch(edit to_print, edit lines, "", none)
  for end in 1..=lines.size {
    (kept, lost) = (lines[..end], lines[end..])
    first = lost.filter_map(line => line.feeds).filter(at => at < end).min()
    expect find_problem(kept.map(line => line.text).join("\n"))?.line == first.map(at => at + 1)
  }
}

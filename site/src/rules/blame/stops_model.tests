// Generates plans in which it's known which steps were cut short. The page sees only their reports.
import ../../testing/sketch { sketch }
import ../plan { Step }
import ./estimates { assess }
import ./excuses { find_excuses }

// First, small plans are run as a database would run them.
//
// Each kind of step has the rest of the plan as one of its children. Any other child is a scan
// that's printed `before` or `after` that one, and whose estimate is right.
table Kind     | title: Str         | before: Str  | after: Str {
  limit        | "Limit"            | ""           | ""
  sort         | "Sort"             | ""           | ""
  set_op       | "HashSetOp Except" | ""           | ""
  unique       | "Unique"           | ""           | ""
  filter       | "Seq Scan"         | "SubPlan 1"  | ""
  append_first | "Append"           | ""           | "Seq Scan"
  append_last  | "Append"           | "Seq Scan"   | ""
  nested_loop  | "Nested Loop"      | "Seq Scan"   | ""
  left_join    | "Merge Left Join"  | ""           | "Index Scan"
  right_join   | "Merge Right Join" | "Index Scan" | ""
  full_join    | "Merge Full Join"  | "Index Scan" | ""
  count_over   | "WindowAgg"        | ""           | ""
  number_over  | "WindowAgg"        | ""           | ""
  rollup       | "MixedAggregate"   | ""           | ""
  sorted_sets  | "MixedAggregate"   | ""           | ""
}

// `count(*) OVER ()` and `row_number() OVER ()` print the same, but only the first reads ahead.
table details(kind: Kind) -> Str {
  :count_over or :number_over => "Window: w1 AS ()"
  :rollup                     => "Hash Key: shop\nGroup Key: ()"
  :sorted_sets                => "Hash Key: shop\nGroup Key: day\nGroup Key: ()"
  else                        => ""
}

type Chain = List<Kind> where it.size <= 5

// A loop is cut short if it's never asked for the row that it doesn't have.
data Tally { loops: Int = 0, rows: Int = 0, cut_short: Int = 0, other_loops: Int = 0 }

const all = 1000
const limit = 3

// Asks the step at this depth for some rows, and returns how many it gave.
fn ask(chain: [Kind], edit tallies: List<Tally>, depth: Int, wanted: Int) -> Int {
  below = depth + 1
  var rows = 0, other_loops = 1
  match chain.get(depth) {
    none => rows = 5
    some(:limit) => rows = ask(chain, edit tallies, below, min(wanted, limit))
    some(:sort | :set_op | :filter | :count_over | :rollup) =>
      rows = ask(chain, edit tallies, below, all)
    some(:unique | :left_join | :right_join | :full_join | :number_over | :sorted_sets) =>
      rows = ask(chain, edit tallies, below, wanted)
    some(:append_first) => {
      rows = ask(chain, edit tallies, below, wanted)
      if rows < wanted { rows += 2 } else { other_loops = 0 }
    }
    some(:append_last) => rows = 2
      + if wanted > 2 { ask(chain, edit tallies, below, wanted - 2) } else { 0 }

    // One outer row in three has a match, which ends that loop.
    some(:nested_loop) => for outer in 1..=6 {
      if rows == wanted { break }
      if outer % 3 == 0 {
        rows += ask(chain, edit tallies, below, 1)
      } else {
        _ = ask(chain, edit tallies, below, all)
      }
    }
  }

  edit tally = tallies[depth]
  tally.loops += 1
  tally.other_loops += other_loops
  tally.rows += min(rows, wanted)
  if rows >= wanted { tally.cut_short += 1 }
  min(rows, wanted)
}

// Every estimate is far too high, but for those that tell the page where a stop may begin.
fn outline(chain: [Kind], tallies: [Tally], depth: Int) -> List<Text> {
  (kind, tally, margin) = (chain.get(depth), tallies[depth], " ".repeat(depth * 4))
  rows = (F64(tally.rows) / F64(max(1, tally.loops))).to_fixed(2)
  expected = match kind {
    some(:limit) => "{limit}"
    some(:left_join | :right_join | :full_join) => rows
    else => "{all}"
  }

  actual = if tally.loops == 0 { "never" } else { "{rows} {tally.loops}" }
  var lines: List<Text> = ["{margin}{kind?.title else "Seq Scan"}: {expected} {actual}"]
  step = kind else return lines
  for detail in details(step).lines() { lines.push("{margin}  {detail}") }
  other = if tally.other_loops == 0 { "1 never" } else { "1 1 {tally.other_loops}" }
  if step == :filter {
    lines.push("{margin}  {step.before}")
  } else if step.before != "" {
    lines.push("{margin}    {step.before}: {other}")
  }

  lines.append(outline(chain, tallies, depth + 1))
  if step.after != "" { lines.push("{margin}    {step.after}: {other}") }
  lines
}

fn is_partly_full(step: Step) -> Bool {
  step.title == "Limit" and step.rows_per_loop() < F64(limit)
}

test "a step is called stopped only if most of its loops were, and always if its one loop was" (
  drawn: Chain,
) {
  chain = [Kind.limit] + drawn
  var tallies = List.filled(chain.size + 1, Tally {})
  _ = ask(chain, edit tallies, 0, all)
  plan = sketch(outline(chain, tallies, 0).join("\n"))
  excuses = find_excuses(plan)
  var at: Size = 0
  for depth, kind in chain {
    // A count that gave every row it read can't be told from a numbering that was stopped.
    if kind == :count_over and tallies[depth].rows == tallies[depth + 1].rows { return }
    children = plan.children[at]
    at = if kind.after == "" { children[children.size - 1] } else { children[0] }
    (step, tally) = (plan.steps[at], tallies[depth + 1])
    if excuses[at] is some(:stopped(by)) and is_partly_full(plan.steps[by]) {
      // That's only a guess, since the report can't show whether any loop was full.
      expect plan.steps[by].loops() > 1 and plan.steps[by].rows_per_loop() * 2.0 > F64(limit)
    } else if excuses[at] is not none {
      expect tally.cut_short * 2 > tally.loops
    } else if tally.loops == 1 and step.actual_rows() < step.expected_rows() {
      expect tally.cut_short == 0
    }
  }
}

// A Limit that runs once for each group, as in a query for each shop's five latest orders.
type Wanted = Int where 1 <= it <= 6
type GroupSize = Int where 0 <= it <= 12
type Groups = List<GroupSize> where 1 <= it.size <= 20

test "a scan isn't blamed if most groups filled the Limit, and is if none half filled it" (
  wanted: Wanted,
  groups: Groups,
) {
  rows = F64(groups.sum(size => Int(min(size, wanted)))) / F64(groups.size)
  measured = "{rows.to_fixed(2)} {groups.size}"
  scan = assess(sketch("Limit: {wanted} {measured}\n  Index Scan: 500 {measured}"), 10.0)[1]
  if groups.count(size => size >= wanted) * 2 > groups.size { expect scan.excuse == :stopped(0) }
  if groups.all(size => size * 2 <= wanted) { expect scan.verdict.is_blamed }
}

type DrawnKind = limit | sort | append | change | scan | idle_scan
data Drawn { climb: u8, kind: DrawnKind, is_cte: Bool, pick: u8 }

// Each step but a Limit gives too few rows, so its excuse shows whether it was stopped. A CTE can
// be scanned once its own branch has ended, and until its parent's does.
test "wherever a CTE is printed, it's stopped just when its scans are, unless it changes a table" (
  steps: List<Drawn>,
) {
  var outline = "Limit: 10 10", path: List<Size> = [0]
  var ctes = List<(Size, Size)>(), readings = List<(Size, Size)>()
  var inside_changes = List<(Size, Size)>()
  for index, step in steps {
    at = index + 1
    path.truncate(max(1, path.size - Int(step.climb % 3)))
    margin = " ".repeat(path.size * 4 - 2)
    in_scope = ctes.filter(((cte, parent)) => path.has(parent) and not path.has(cte))
    var line = if step.kind == :limit { "Limit: 10 10" } else { "Append: 9000 10" }
    if step.kind == :sort { line = "Sort: 9000 10" }
    if step.kind == :change { line = "Update on t: 9000 10" }
    if step.kind is :scan | :idle_scan and not in_scope.is_empty() {
      cte = in_scope[Int(step.pick) % in_scope.size].0
      line = "CTE Scan on c{cte}: 9000 {if step.kind == :scan { "10" } else { "never" }}"
      if step.kind == :scan { readings.push((cte, at)) }
    }

    if step.is_cte and step.kind is not :limit | :idle_scan {
      outline.add("\n{margin}CTE c{at}")
      ctes.push((at, path[path.size - 1]))
    }

    outline.add("\n{margin}  {line}")
    path.push(at)
    for (cte, _) in ctes {
      if steps[cte - 1].kind == :change and path.has(cte) { inside_changes.push((cte, at)) }
    }
  }

  excuses = assess(sketch(outline), 10.0).map(it => it.excuse)
  for (cte, _) in ctes {
    of_scans = readings.filter(it => it.0 == cte).map(it => excuses[it.1])
    is_stopped = steps[cte - 1].kind != :change
      and not of_scans.is_empty()
      and of_scans.all(excuse => excuse is not none)
    expect excuses[cte] == if is_stopped { of_scans[0] } else { none }
  }

  // No stop gets into one that changes a table from outside.
  for (cte, at) in inside_changes {
    if excuses[at] is some(:stopped(by)) { expect inside_changes.has((cte, by)) }
  }
}

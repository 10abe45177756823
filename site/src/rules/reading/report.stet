// Reads the text that PostgreSQL prints for EXPLAIN ANALYZE.
import ../discards { rows_removed }
import ../plan { Micros, Plan, Role, Step, is_tree }
import ../titles { is_join, least_inputs }
import ./figures {
  Fault, Figures, breaks_estimate, has_both_groups, is_sentence, is_step, read_figures,
  read_milliseconds,
}
import ./lines {
  Line, are_in_order, begins_with_capital, may_begin_step, mend_opening, split_lines,
}
import ./workers { begins_worker, continues_worker, is_only_label }

part proofs/report

pub data Report {
  plan: Plan,
  is_timed: Bool,
  planning_time: Micros?,
  execution_time: Micros?,
  // By each step's position. It's kept out of the plan, from which verdicts and times are found.
  discards: Map<Size, F64> = Map(),
}

pub fn Report.discarded_per_loop(self, at: Size) -> F64 { @discards.get(at) else 0.0 }

pub type Reason =
  | no_plan
  | figures(Fault)
  | not_indented
  | second_root
  | partly_timed
  | missing_input

pub data Problem { line: Int?, reason: Reason }

pub fn read_report(text: Str) -> Report {
  spec all_lines = split_lines(text)

  // Each step is read from a line of its own, in the report's order, and has that line's figures.
  claim if succeeds { are_read_in_order(result.plan.steps, all_lines) }

  // No step is lost.
  claim if succeeds {
    every at in 0..all_lines.size { is_kept(all_lines, at, result.plan.steps) }
  }

  // Nothing above the root has an arrow. If any of it has figures, that's in a sentence, and the
  // root has no arrow either, so it can't be the input of a step that was passed over.
  claim if succeeds {
    any root in 0..all_lines.size {
      all_lines[root].number == result.plan.steps[0].first_line and may_pass_over(all_lines, root)
    }
  }

  // Each step stands under its parent, and under no later step.
  claim if succeeds { are_nested(result.plan.steps, all_lines) }

  // No join has lost an input, and nor has any other step that needs one.
  claim if succeeds {
    every at in 0..result.plan.steps.size { not lacks_input(result.plan, at) }
  }

  claim if succeeds {
    every at, step in result.plan.steps {
      if is_join(step.title) { result.plan.inputs(at).size >= 2 }
    }
  }

  // It says that there's no plan just when no line could begin one.
  claim (fails Problem { reason: :no_plan, .. })
    == every at in 0..all_lines.size { not may_begin_step(all_lines[at..]) }

  // Any other refusal names a line that begins a step.
  claim if fails problem and problem.reason != :no_plan {
    any at in 0..all_lines.size { is_at_fault(all_lines[at..], problem) }
  }

  lines = split_lines(text)

  // Whatever comes before the root, such as a prompt or the query, is passed over.
  start = find_root(lines) else lines.size
  var tree = Tree {}, at: Int = start
  prove every skipped in 0..start { is_kept(lines, skipped, tree.steps) }
  while at < lines.size {
    invariant start <= at <= lines.size, (tree.steps.size == 0) == (at == start)

    // What's claimed of all the lines holds of those that have been read.
    invariant are_read_in_order(tree.steps, lines)
    invariant if tree.steps.size > 0 { tree.steps[0].first_line == lines[start].number }
    invariant every step in tree.steps { step.first_line <= lines[at - 1].number }
    invariant every done in 0..at { is_kept(lines, done, tree.steps) }
    invariant are_nested(tree.steps, lines), is_path(tree.path, tree.steps, lines, at)

    spec (before, path, from) = (tree.steps, tree.path, at)
    at += tree.read_from(lines[at..])
    proof reading_goes_on(lines, from, at, before, tree.steps)
    proof nesting_goes_on(lines, from, at, before, tree.steps, path, tree.path)
  }

  if tree.steps.is_empty() { fail Problem { line: none, reason: :no_plan } }

  plan = Plan(tree.steps)
  if first_lacking_input(plan) is some(short) {
    fail Problem { line: plan.steps[short].first_line, reason: :missing_input }
  }

  rest = lines[start..]
  Report {
    plan,
    is_timed: tree.is_timed == true,
    planning_time: footer_time(rest, ["planning time"]),
    execution_time: footer_time(rest, ["execution time", "total runtime"]),
    discards: tree.discards,
  }
}

fn first_lacking_input(plan: Plan) -> Size? {
  claim if result is some(at) { at < plan.steps.size and lacks_input(plan, at) }
  claim every at in 0..(result else plan.steps.size) { not lacks_input(plan, at) }

  for at, step in plan.steps {
    if plan.inputs(at).size < least_inputs(step.title) { return at }
  }

  none
}

spec fn lacks_input(plan: Plan, at: Size) -> Bool {
  require at < plan.steps.size

  plan.inputs(at).size < least_inputs(plan.steps[at].title)
}

// If mail broke the root's line before its figures, its title began on an earlier line.
fn find_root(lines: [Line]) -> Size? {
  claim (result is none) == every at in 0..lines.size { not may_begin_step(lines[at..]) }
  claim if result is some(root) {
    root < lines.size and may_be_root(lines[root..]) and may_pass_over(lines, root)
  }

  first = try find_figures(lines)
  if lines[first].has_arrow() { return first }
  var quotes = 0
  for at in reverse max(0, first - 3)..=first {
    quotes += lines[at].text.count(`"`)
    if begins_with_capital(lines[at].text) and quotes % 2 == 0 {
      _ = read_wrapped(lines[at..]) catch _ { break }
      return at
    }
  }

  first
}

// The first line that has an arrow or figures, apart from any sentences above the plan. A root with
// a note after it looks like one of those, but an arrow or its footer comes before the next root.
fn find_figures(lines: [Line]) -> Size? {
  claim (result is none) == every at in 0..lines.size { not may_begin_step(lines[at..]) }
  claim if result is some(first) {
    first < lines.size and may_begin_step(lines[first..]) and may_pass_over(lines, first)
  }

  // The line to refuse if no root follows.
  var suspect: Size? = none, may_be_noted_root = false
  for at, line in lines {
    if may_be_noted_root and is_footer(line.text) { break }
    if not may_begin_step(lines[at..]) { continue }
    if line.has_arrow() or line.text.contains("->  ") { return suspect else at }
    if not is_sentence(line.text) { return at }
    if has_both_groups(line.text) {
      (suspect, may_be_noted_root) = (at, true)
    } else if suspect is none {
      suspect = at
    }
  }

  suspect
}

spec fn may_pass_over(lines: [Line], root: Int) -> Bool {
  require 0 <= root < lines.size

  every at in 0..root {
    not lines[at].has_arrow()
      and if lines[at].has_figures() { is_sentence(lines[at].text) and not lines[root].has_arrow() }
  }
}

spec fn are_read_in_order(steps: [Step], lines: [Line]) -> Bool {
  (every later in 1..steps.size { steps[later - 1].first_line < steps[later].first_line })
    and every position, step in steps {
      any at in 0..lines.size {
        is_read_from(step, lines[at..]) and (position == 0 or lines[at].has_arrow())
      }
    }
}

spec fn is_read_from(step: Step, lines: [Line]) -> Bool {
  lines.size > 0
    and step.first_line == lines[0].number
    and read_wrapped(lines) returns (figures, _)
    and step.title == figures.title
    and step.expected_per_loop == figures.expected_per_loop
    and identical(step.run, figures.run)
}

// A line that has a step in it begins one of the plan's steps. Or else it has no arrow, and was
// joined to the broken line of one, or is a sentence above them all.
spec fn is_kept(lines: [Line], at: Int, steps: [Step]) -> Bool {
  require 0 <= at < lines.size

  if not is_step(lines[at].text) or begins_one_of(steps, lines[at]) { return true }
  if lines[at].has_arrow() { return false }
  is_above = every step in steps { lines[at].number < step.first_line }
  (is_above and is_sentence(lines[at].text)) or any first in 0..at {
    begins_one_of(steps, lines[first])
      and read_wrapped(lines[first..]) returns (_, count)
      and at < first + count
  }
}

spec fn begins_one_of(steps: [Step], line: Line) -> Bool {
  any step in steps { step.first_line == line.number }
}

spec fn are_nested(steps: [Step], lines: [Line]) -> Bool {
  every child, step in steps {
    if step.parent is some(parent) { parent < child and is_parent(parent, child, steps, lines) }
  }
}

// Each step after the parent, as far as the child, is indented under the parent, and the branch of
// each one between them has ended.
spec fn is_parent(parent: Int, child: Int, steps: [Step], lines: [Line]) -> Bool {
  require 0 <= parent < child < steps.size

  least = indent_of(steps[parent].first_line, lines) + 2
  (every at in parent + 1..=child { indent_of(steps[at].first_line, lines) >= least })
    and every at in parent + 1..child {
      has_ended(steps[at].first_line, steps[child].first_line, lines)
    }
}

// Only a step or a subquery's heading ends a branch, by not being indented under its top.
spec fn has_ended(top: Int, by_line: Int, lines: [Line]) -> Bool {
  any line in lines {
    top < line.number <= by_line
      and line.indent < indent_of(top, lines) + 2
      and (line.has_arrow() or may_be_heading(line.text))
  }
}

spec fn may_be_heading(text: Str) -> Bool {
  text.starts_with("CTE") or text.starts_with("InitPlan") or text.starts_with("SubPlan")
}

spec fn indent_of(number: Int, lines: [Line]) -> Int {
  lines.first_where(line => line.number == number)?.indent else 0
}

spec fn is_at_fault(lines: [Line], problem: Problem) -> Bool {
  line = lines.first() else return false
  problem.line == line.number and match problem.reason {
    :no_plan => false
    :figures(fault) =>
      may_begin_step(lines) and read_figures(line.text.trim_prefix("->")) fails fault
    :not_indented | :partly_timed => line.has_arrow() or line.has_figures()
    :second_root => begins_step(lines)
    :missing_input => read_wrapped(lines) returns (figures, _) and least_inputs(figures.title) > 0
  }
}

pub fn find_problem(text: Str) -> Problem? {
  _ = read_report(text) catch problem { return problem }
  none
}

fn footer_time(lines: [Line], names: [Str]) -> Micros? {
  for line in lines {
    (name, some(figure)) = line.text.cut(':') else continue
    if names.has(name.lower_ascii()) { return read_milliseconds(figure.trim_suffix("ms").trim()) }
  }

  none
}

type Ancestor { position: Size, indent: Int }

// The steps that have been read so far.
type Tree {
  steps: List<Step> = [],
  discards: Map<Size, F64> = Map(),
  // The path from the root to the latest step.
  path: List<Ancestor> = [],
  next_role: Role = :input,
  is_timed: Bool? = none,
  // The indent of the latest step's `Worker` lines, once it has had one.
  worker_indent: Int? = none,
  is_in_footer: Bool = false,
}
  claim is_tree(@steps)
  claim if @steps.size == 0 { @is_timed is none }
  claim every ancestor in @path { ancestor.position < @steps.size }

// Reads what the first line begins, and returns how many lines that took.
fn Tree.read_from(edit self, lines: [Line]) -> Int {
  proved require if @steps.size == 0 { may_be_root(lines) }

  // A step is never passed over.
  claim if succeeds and is_step(lines[0].text) { @steps.size == old @steps.size + 1 }

  // No line, whether a worker's or another, changes the figures or the place of an earlier step.
  claim every at in 0..old @steps.size {
    (was, now) = ((old @steps)[at], @steps[at])
    identical(now, Step { ..was, details: now.details, last_line: now.last_line })
  }

  claim if succeeds { is_next(old @steps, @steps, lines, result) }
  claim if succeeds { is_next_path(old @path, @path, old @steps, @steps, lines[0]) }
  claim if fails problem { is_at_fault(lines, problem) }

  line = lines[0]
  if @steps.is_empty() or (line.has_arrow() and not @is_in_footer) {
    (figures, count) = read_wrapped(lines)
    @add_step(figures, line, lines[count - 1].number)
    return count
  }

  if begins_step(lines) { fail Problem { line: line.number, reason: :second_root } }
  if is_footer(line.text) and not @belongs_to_worker(line) { @is_in_footer = true }
  if @is_in_footer { return 1 }
  if subquery_role(whole_heading(lines)) is some(role) {
    @climb_to(line.indent)
    @next_role = role
  } else {
    @add_detail(line)
  }

  1
}

spec fn may_be_root(lines: [Line]) -> Bool {
  may_begin_step(lines) or (lines.size > 0 and read_wrapped(lines) returns _)
}

// What reading `count` lines may do to the steps.
spec fn is_next(before: [Step], after: [Step], lines: [Line], count: Int) -> Bool {
  if not (1 <= count <= lines.size and after.size >= before.size) { return false }
  are_unchanged = every at, was in before {
    identical(after[at], Step { ..was, details: after[at].details, last_line: after[at].last_line })
  }

  if after.size == before.size {
    return are_unchanged and before.size > 0 and count == 1 and not is_step(lines[0].text)
  }

  are_unchanged
    and after.size == before.size + 1
    and is_read_from(after[before.size], lines)
    and (before.size == 0 or lines[0].has_arrow())
    and read_wrapped(lines) returns (_, joined)
    and joined == count
    and every at in 1..count { not lines[at].has_arrow() }
}

// What reading a line may do to the path.
spec fn is_next_path(
  path: [Ancestor],
  next: [Ancestor],
  before: [Step],
  after: [Step],
  line: Line,
) -> Bool {
  above = path.filter(ancestor => ancestor.indent + 2 <= line.indent)
  if after.size <= before.size {
    return next == path or (may_be_heading(line.text) and next == above)
  }

  next.size == above.size + 1
    and next[..above.size] == above
    and next[above.size].position == before.size
    and next[above.size].indent == line.indent
    and after[before.size].parent == above.last()?.position
}

// Mail programs break long lines, so a step's figures may end a line or two further on.
fn read_wrapped(lines: [Line]) -> (Figures, Int) {
  // It joins up to four lines, and stops before the next arrow.
  claim if succeeds {
    1 <= result.1 <= min(lines.size, 4) and every at in 1..result.1 { not lines[at].has_arrow() }
  }

  // A line that can be read by itself is joined to nothing.
  claim if read_figures(lines[0].text.trim_prefix("->")) returns alone {
    succeeds and identical(result.0, alone) and result.1 == 1
  }

  first = lines[0].text.trim_prefix("->")
  figures = read_figures(first) catch fault {
    var joined: Text = first
    for at in 1..min(lines.size, 4) {
      if lines[at].has_arrow() { break }
      if not breaks_estimate(joined, lines[at].text) { joined.add(" ") }
      joined.add(lines[at].text)
      if joined.count("(cost=") > 1 { break }
      whole = read_figures(joined) catch _ { continue }
      return (whole, at + 1)
    }

    fail Problem { line: lines[0].number, reason: :figures(fault) }
  }

  (figures, 1)
}

// A line may have been broken just where its figures begin.
fn begins_step(lines: [Line]) -> Bool {
  (first, next) = (lines[0].text, lines.get(1)?.text else "")
  is_broken = next.starts_with("(cost=") or first.ends_with("(actual")
  is_step(first)
    or (is_broken and is_step("{first} {next}"))
    or (mend_opening(lines) is some(mended) and is_step(mended))
}

fn is_footer(text: Str) -> Bool {
  text.cut(':').0.lower_ascii() is "planning" | "planning time" | "execution time" | "total runtime"
    | "jit"
}

// A worker can have a `JIT:` block too, and only its place tells it from the footer's. Being
// indented isn't enough, since a log's margin is often lost from the first line alone.
fn Tree.belongs_to_worker(self, line: Line) -> Bool {
  indent = @worker_indent else return false
  line.indent > indent or (@steps.last()?.details.last() is some(above) and is_only_label(above))
}

// Deep in a plan, even a subquery's heading may be broken before its name.
fn whole_heading(lines: [Line]) -> Text {
  first = lines[0]
  if first.text is "CTE" | "InitPlan" | "SubPlan"
      and lines.get(1) is some(next)
      and next.indent < first.indent {
    return "{first.text} {next.text}"
  }

  first.text
}

fn subquery_role(text: Str) -> Role? {
  // A line that closes what it didn't open is the rest of a condition, as in `(hashed SubPlan 1)`.
  if text.cut('(').0.has(')') and not text.starts_with("CTE ") { return none }
  if text.starts_with("InitPlan") { return :init_plan(text) }
  if text.starts_with("SubPlan") { return :sub_plan(text) }
  :cte(try text.strip_prefix("CTE "))
}

// Leaves on the path just the steps that a line with this indent is under. One space doesn't count,
// since psql's margin is often lost from the first line alone.
fn Tree.climb_to(edit self, indent: Int) { @path.retain(ancestor => ancestor.indent + 2 <= indent) }

fn Tree.add_step(edit self, figures: Figures, line: Line, last_line: Int) {
  @climb_to(line.indent)
  parent = @path.last()?.position
  if parent is none and not @steps.is_empty() {
    fail Problem { line: line.number, reason: :not_indented }
  }

  if figures.run is not none {
    if @is_timed == (not figures.is_timed) {
      fail Problem { line: line.number, reason: :partly_timed }
    }

    @is_timed = figures.is_timed
  }

  @worker_indent = none
  @path.push(Ancestor { position: @steps.size, indent: line.indent })
  @steps.push(Step {
    title: figures.title,
    expected_per_loop: figures.expected_per_loop,
    run: figures.run,
    parent,
    role: replace(edit @next_role, :input),
    first_line: line.number,
    last_line,
  })
}

fn Tree.add_detail(edit self, line: Line) {
  owner = @path.last() else return
  is_workers = @belongs_to_worker(line)
  edit step = @steps[owner.position]
  follows_worker = @worker_indent is not none and line.number == step.last_line + 1
  if line.indent >= owner.indent + 2 {
    if begins_worker(line.text) { @worker_indent = line.indent }
    step.details.push(line.text)
    if not is_workers and rows_removed(line.text) is some(rows) {
      @discards.get_or_insert(owner.position, 0.0) += rows
    }
  } else if follows_worker and continues_worker(line.text) {
    step.details[step.details.size - 1].add(" {line.text}")
  } else {
    return
  }

  step.last_line = line.number
}

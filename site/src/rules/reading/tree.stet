// Builds the tree of steps a line at a time, and gives each step its details.
import ../discards { rows_removed }
import ../plan { Role, Step, is_tree }
import ./figures { Figures }
import ./footer { is_footer }
import ./lines { Line, are_in_order }
import ./problem { Problem }
import ./report_spec {
  are_nested, are_read_in_order, has_ended, indent_of, is_at_fault, is_kept, is_read_from,
  may_be_heading, may_pass_over,
}
import ./step_lines { has_arrow, is_step_by_itself, is_step_once_mended }
import ./workers { begins_worker, continues_worker, is_only_label }
import ./wrapped { read_wrapped }

part proofs/tree

type Ancestor { position: Size, indent: Int }

// The steps that have been read so far.
pub type Tree {
  pub readonly steps: List<Step> = [],
  pub readonly discards: Map<Size, F64> = Map(),
  // The path from the root to the latest step.
  path: List<Ancestor> = [],
  next_role: Role = :input,
  pub readonly is_timed: Bool? = none,
  // The indent of the latest step's `Worker` lines, once it has had one.
  worker_indent: Int? = none,
  is_in_footer: Bool = false,
}
  claim is_tree(@steps)
  claim if @steps.size == 0 { @is_timed is none }
  claim every ancestor in @path { ancestor.position < @steps.size }

// Reads from the root, which begins at `start`, to the report's end.
pub fn read_tree(lines: [Line], start: Size) -> Tree {
  proved require are_in_order(lines), start < lines.size
  proved require read_wrapped(lines[start..]) returns _, may_pass_over(lines, start)
  claim if succeeds {
    result.steps.size > 0 and result.steps[0].first_line == lines[start].number
  }

  claim if succeeds {
    are_read_in_order(result.steps, lines) and are_nested(result.steps, lines)
  }

  claim if succeeds {
    every at in 0..lines.size { is_kept(lines, at, result.steps) }
  }

  claim if fails problem {
    any at in 0..lines.size { is_at_fault(lines[at..], problem) }
  }

  var tree = Tree {}, at: Int = start
  prove every skipped in 0..start { is_kept(lines, skipped, tree.steps) }
  while at < lines.size {
    invariant start <= at <= lines.size, (tree.steps.size == 0) == (at == start)

    // What's claimed of all the lines holds of those that have been read.
    invariant are_read_in_order(tree.steps, lines)
    invariant if tree.steps.size > 0 { tree.steps[0].first_line == lines[start].number }
    invariant every step in tree.steps { step.first_line <= lines[at - 1].number }

    // No step so far is lost.
    invariant every done in 0..at { is_kept(lines, done, tree.steps) }

    // Each has its parent, and the path has those whose branches haven't ended.
    invariant are_nested(tree.steps, lines), is_path(tree.path, tree.steps, lines, at)

    spec (before, path, from) = (tree.steps, tree.path, at)
    at += tree.read_from(lines[at..])
    proof reading_goes_on(lines, from, at, before, tree.steps)
    proof nesting_goes_on(lines, from, at, before, tree.steps, path, tree.path)
  }

  tree
}

// Reads what the first line begins, and returns how many lines that took.
fn Tree.read_from(edit self, lines: [Line]) -> Int {
  proved require if @steps.size == 0 { lines.size > 0 and read_wrapped(lines) returns _ }

  // A step is never passed over.
  claim if succeeds and is_step_by_itself(lines[0].text) { @steps.size == old @steps.size + 1 }

  // No line, whether a worker's or another, changes the figures or the place of an earlier step.
  claim every at in 0..old @steps.size {
    (was, now) = ((old @steps)[at], @steps[at])
    identical(now, Step { ..was, details: now.details, last_line: now.last_line })
  }

  claim if succeeds { is_next(old @steps, @steps, lines, result) }
  claim if succeeds { is_next_path(old @path, @path, old @steps, @steps, lines[0]) }
  claim if fails problem { is_at_fault(lines, problem) }

  line = lines[0]
  if @steps.is_empty() or (has_arrow(line) and not @is_in_footer) {
    (figures, count) = read_wrapped(lines)
    @add_step(figures, line, lines[count - 1].number)
    return count
  }

  if is_step_once_mended(lines) { fail Problem { line: line.number, reason: :second_root } }
  if is_footer(line.text) and not @belongs_to_worker(line) { @is_in_footer = true }
  if @is_in_footer { return 1 }
  if subquery_role(whole_heading(lines)) is some(role) {
    @climb_to(line.indent)
    @next_role = role
  } else {
    @add_detail(line)
  }

  1
}

// A worker can have a `JIT:` block too, and only its place tells it from the footer's. Being
// indented isn't enough, since a log's margin is often lost from the first line alone.
fn Tree.belongs_to_worker(self, line: Line) -> Bool {
  indent = @worker_indent else return false
  line.indent > indent or (@steps.last()?.details.last() is some(above) and is_only_label(above))
}

// Deep in a plan, even a subquery's heading may be broken before its name.
fn whole_heading(lines: [Line]) -> Text {
  first = lines[0]
  if first.text is "CTE" | "InitPlan" | "SubPlan"
      and lines.get(1) is some(next)
      and next.indent < first.indent {
    return "{first.text} {next.text}"
  }

  first.text
}

fn subquery_role(text: Str) -> Role? {
  // A line that closes what it didn't open is the rest of a condition, as in `(hashed SubPlan 1)`.
  if text.cut('(').0.has(')') and not text.starts_with("CTE ") { return none }
  if text.starts_with("InitPlan") { return :init_plan(text) }
  if text.starts_with("SubPlan") { return :sub_plan(text) }
  :cte(try text.strip_prefix("CTE "))
}

// Leaves on the path just the steps that a line with this indent is under. One space doesn't count,
// since psql's margin is often lost from the first line alone.
fn Tree.climb_to(edit self, indent: Int) { @path.retain(ancestor => ancestor.indent + 2 <= indent) }

fn Tree.add_step(edit self, figures: Figures, line: Line, last_line: Int) {
  @climb_to(line.indent)
  parent = @path.last()?.position
  if parent is none and not @steps.is_empty() {
    fail Problem { line: line.number, reason: :not_indented }
  }

  if figures.run is not none {
    if @is_timed == (not figures.is_timed) {
      fail Problem { line: line.number, reason: :partly_timed }
    }

    @is_timed = figures.is_timed
  }

  @worker_indent = none
  @path.push(Ancestor { position: @steps.size, indent: line.indent })
  @steps.push(Step {
    title: figures.title,
    expected_per_loop: figures.expected_per_loop,
    run: figures.run,
    parent,
    role: replace(edit @next_role, :input),
    first_line: line.number,
    last_line,
  })
}

fn Tree.add_detail(edit self, line: Line) {
  owner = @path.last() else return
  is_workers = @belongs_to_worker(line)
  edit step = @steps[owner.position]
  follows_worker = @worker_indent is not none and line.number == step.last_line + 1
  if line.indent >= owner.indent + 2 {
    if begins_worker(line.text) { @worker_indent = line.indent }
    step.details.push(line.text)
    if not is_workers and rows_removed(line.text) is some(rows) {
      @discards.get_or_insert(owner.position, 0.0) += rows
    }
  } else if follows_worker and continues_worker(line.text) {
    step.details[step.details.size - 1].add(" {line.text}")
  } else {
    return
  }

  step.last_line = line.number
}

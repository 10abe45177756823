// A plan as its report gives it: a tree of steps, whose figures are per loop.

// PostgreSQL caps its estimates at 1e100, which no integer holds, and since version 18 it prints
// fractions of a row.
pub type Rows = F64 where 0.0 <= it <= 1.0e101
pub type Loops = Int where it >= 1

// This is more than any Rows times any Loops. Claims use it to rule out infinities.
pub const most_rows = 1.0e121

// Times are whole microseconds, the finest that a report prints, so that their sums are exact.
pub type Micros = Int where it >= 0

// What was measured of a step that ran. The rows and the time are averages over its loops.
pub data Run { rows_per_loop: Rows, time_per_loop: Micros, loops: Loops }

// An input hands its rows to its parent. The others are subqueries that are printed under it.
pub type Role = input | init_plan(name: Text) | sub_plan(name: Text) | cte(name: Text)

// The time of these is spent in the steps that read them, which needn't be their parents.
pub fn Role.is_counted_elsewhere(self) -> Bool { self is :init_plan(_) | :cte(_) }

pub data Step {
  title: Text,
  expected_per_loop: Rows,
  // This is none if the step never ran.
  run: Run?,
  parent: Size? = none,
  role: Role = :input,
  details: List<Text> = [],
  first_line: Int = 1,
  last_line: Int = 1,
}

pub fn Step.loops(self) -> Int { @run?.loops else 0 }

pub fn Step.rows_per_loop(self) -> Rows {
  claim if @run is some(run) { result == run.rows_per_loop } else { result == 0.0 }

  @run?.rows_per_loop else 0.0
}

// The time of all its loops, which includes its children's.
pub fn Step.work(self) -> Micros {
  claim if @run is some(run) { result == run.time_per_loop * run.loops } else { result == 0 }

  (@run?.time_per_loop else 0) * @loops()
}

pub fn Step.actual_rows(self) -> F64 {
  claim if @run is some(run) { result == run.rows_per_loop * F64(run.loops) } else { result == 0.0 }
  claim 0.0 <= result <= most_rows

  proof if @run is some(run) { total_is_finite(run.rows_per_loop, F64(run.loops)) }
  if @run is some(run) { run.rows_per_loop * F64(run.loops) } else { 0.0 }
}

// The estimate is per loop too, so it needs the same multiplying before the two are compared.
pub fn Step.expected_rows(self) -> F64 {
  claim if @run is some(run) { result == @expected_per_loop * F64(run.loops) }
  claim 0.0 <= result <= most_rows

  proof total_is_finite(@expected_per_loop, F64(@loops()))
  @expected_per_loop * F64(@loops())
}

proof fn total_is_finite(per_loop: Rows, loops: F64) {
  require 0.0 <= loops <= 1.0e19
  claim 0.0 <= per_loop * loops <= most_rows

  prove per_loop * loops <= 1.0e101 * loops <= 1.0e101 * 1.0e19
}

// The first step is the root, and every other comes after its parent.
pub spec fn is_tree(steps: [Step]) -> Bool {
  every at in 0..steps.size {
    if steps[at].parent is some(parent) { parent < at } else { at == 0 }
  }
}

// A step is known by its position in `steps`, which are in the report's order.
pub type Plan {
  pub readonly steps: List<Step>,
  pub readonly children: List<List<Size>>,
  // Each step's children that are CTEs, so that a scan needn't search thousands of its siblings.
  pub readonly ctes: List<List<Size>>,
}
  claim @steps.size > 0 and is_tree(@steps)
  claim @children.size == @steps.size
  // A step's children are just the steps that name it as their parent, each once and in order.
  claim every parent, children in @children {
    every child in children { child < @steps.size and @steps[child].parent == parent }
  }
  claim every at, step in @steps {
    if step.parent is some(parent) { @children[parent].has(at) }
  }
  claim every children in @children { is_ascending(children) }
  claim @ctes.size == @steps.size
  claim every at, ctes in @ctes {
    ctes == @children[at].filter(child => @steps[child].role is :cte(_))
  }

// The positions are in the report's order, and none is there twice.
pub spec fn is_ascending(positions: [Size]) -> Bool {
  every later in 1..positions.size { positions[later - 1] < positions[later] }
}

pub proof fn ascending_has_no_repeats(positions: [Size]) {
  require is_ascending(positions)
  claim every at: Size { positions.count_of(at) <= 1 }
  claim every at in positions { at <= positions[positions.size - 1] }

  if positions.size > 0 { ascending_has_no_repeats(positions[..positions.size - 1]) }
}

pub fn Plan.new(take steps: List<Step>) -> Plan {
  proved require steps.size > 0 and is_tree(steps)
  claim identical(result.steps, steps)

  var children = List.filled(steps.size, List<Size>())
  for at, step in steps {
    if step.parent is some(parent) { children[parent].push(at) }
  }

  ctes = children.map(all => all.filter(child => steps[child].role is :cte(_)))
  Plan { steps, children, ctes }
}

// A step's children, without its subqueries. A join's outer input comes before its inner one.
pub fn Plan.inputs(self, at: Size) -> List<Size> {
  require at < @steps.size

  claim every child: Size {
    result.has(child)
      == (@steps.get(child) is some(step) and step.parent == at and step.role == :input)
  }

  claim is_ascending(result)

  @children[at].filter(child => @steps[child].role == :input)
}

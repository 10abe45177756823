// Lemmas for the claims in ctes.stet.
part of ctes

// Feeding never goes round in a circle, since a feeder always has a lower level than the step that
// it feeds. Each step is below its parent by more than all the later steps are together. That puts
// a CTE below the whole of any branch that's printed after it.
pub spec fn level(plan: Plan, at: Size) -> Int {
  require at < plan.steps.size
  claim drop(plan, at) <= result <= drop(plan, 0)
  decreases at

  parent = plan.steps[at].parent else return drop(plan, at)
  proof drops_halve(plan, parent, at)
  level(plan, parent) - drop(plan, at)
}

spec fn drop(plan: Plan, at: Int) -> Int {
  claim result >= 1
  decreases plan.steps.size - at

  if at >= plan.steps.size { 1 } else { 2 * drop(plan, at + 1) }
}

proof fn drops_halve(plan: Plan, earlier: Int, later: Int) {
  require earlier < later <= plan.steps.size
  claim drop(plan, earlier) >= 2 * drop(plan, later)
  decreases later - earlier

  if earlier + 1 < later { drops_halve(plan, earlier + 1, later) }
}

// What a step is asked for depends on its parent or its scans, which are less far down than it is.
pub spec fn depth(plan: Plan, at: Size) -> Int {
  require at < plan.steps.size
  claim result >= 0

  drop(plan, 0) - level(plan, at)
}

pub proof fn askers_are_higher(plan: Plan, at: Size) {
  require at < plan.steps.size
  claim if plan.steps[at].parent is some(parent) { depth(plan, parent) < depth(plan, at) }
  claim every scan: Size {
    if reads(plan, scan, at) { depth(plan, scan) < depth(plan, at) }
  } by {
    cte_is_lower(plan, scan)
  }
}

pub proof fn cte_is_lower(plan: Plan, scan: Size) {
  require scan < plan.steps.size
  claim if cte_of(plan, scan) is some(cte) { level(plan, cte) < level(plan, scan) }

  if plan.steps[scan].title.strip_prefix("CTE Scan on ") is some(target) {
    found_is_lower(plan, scan, target, scan, plan.steps.size)
  }
}

proof fn found_is_lower(plan: Plan, scan: Size, target: [u8], holder: Size, end: Int) {
  require scan < plan.steps.size, holder < end <= plan.steps.size
  require level(plan, scan) > level(plan, holder) - 2 * drop(plan, end)
  claim if cte_from(plan, target, holder, end) is some(cte) { level(plan, cte) < level(plan, scan) }
  decreases holder

  held =
    plan.children[holder].first_where(child => child < end and is_cte_named(plan, child, target))
  if held is some(cte) {
    drops_halve(plan, cte, end)
  } else if plan.steps[holder].parent is some(parent) {
    found_is_lower(plan, scan, target, parent, holder)
  }
}

// The steps whose parents are done, and the root, are just those that are done or pending.
spec fn is_frontier(plan: Plan, done: [Size], pending: [Size]) -> Bool {
  (every at in pending { at < plan.steps.size and is_reached(plan, done, at) })
    and every at in 0..plan.steps.size {
      if is_reached(plan, done, at) { done.has(at) or pending.has(at) }
    }
}

spec fn is_reached(plan: Plan, done: [Size], at: Size) -> Bool {
  require at < plan.steps.size

  if plan.steps[at].parent is some(parent) { done.has(parent) }
}

// Each pending step is below the whole branch of any that will be taken before it.
spec fn is_stacked(plan: Plan, pending: [Size]) -> Bool {
  every later in 0..pending.size {
    every earlier in 0..later { is_below_branch(plan, pending[earlier], pending[later]) }
  }
}

spec fn is_below_branch(plan: Plan, at: Size, top: Size) -> Bool {
  at < plan.steps.size
    and top < plan.steps.size
    and level(plan, at) <= level(plan, top) - drop(plan, top)
}

proof fn higher_is_done(plan: Plan, done: [Size], pending: [Size], at: Size) {
  require at < plan.steps.size, is_frontier(plan, done, pending)
  require every other in pending { level(plan, other) < level(plan, at) }
  claim done.has(at)
  decreases at

  if plan.steps[at].parent is some(parent) { higher_is_done(plan, done, pending, parent) }
}

proof fn top_is_ready(plan: Plan, done: [Size], rest: [Size], top: Size) {
  require is_frontier(plan, done, rest + [top]), is_stacked(plan, rest + [top])
  claim follows_askers(plan, top, done)

  prove every scan: Size {
    if reads(plan, scan, top) { done.has(scan) }
  } by {
    cte_is_lower(plan, scan)
    higher_is_done(plan, done, rest + [top], scan)
  }
}

proof fn children_stack_up(plan: Plan, rest: [Size], top: Size) {
  require top < plan.steps.size, is_stacked(plan, rest + [top])
  claim is_stacked(plan, rest + plan.children[top])

  children = plan.children[top]

  prove every child in children {
    level(plan, child) - drop(plan, child) >= level(plan, top) - drop(plan, top)
  } by {
    drops_halve(plan, top, child)
  }

  prove every later in 0..children.size {
    every earlier in 0..later { is_below_branch(plan, children[earlier], children[later]) }
  } by {
    drops_halve(plan, children[earlier], children[later])
  }
}

// Lemmas for the claims in feeders.stet.
part of feeders

// Feeding never goes round in a circle, since a feeder always has a lower level than the step that
// it feeds. Each step is below its parent by more than all the later steps are together. That puts
// a CTE below the whole of any branch that's printed after it.
pub spec fn level(plan: Plan, at: Size) -> Int {
  require at < plan.steps.size
  claim result >= drop(plan, at)
  decreases at

  parent = plan.steps[at].parent else return drop(plan, at)
  proof drops_halve(plan, parent, at)
  level(plan, parent) - drop(plan, at)
}

spec fn drop(plan: Plan, at: Int) -> Int {
  claim result >= 1
  decreases plan.steps.size - at

  if at >= plan.steps.size { 1 } else { 2 * drop(plan, at + 1) }
}

proof fn drops_halve(plan: Plan, earlier: Int, later: Int) {
  require earlier < later <= plan.steps.size
  claim drop(plan, earlier) >= 2 * drop(plan, later)
  decreases later - earlier

  if earlier + 1 < later { drops_halve(plan, earlier + 1, later) }
}

proof fn cte_is_lower(plan: Plan, scan: Size, target: [u8], holder: Size, end: Int) {
  require scan < plan.steps.size, holder < end <= plan.steps.size
  require level(plan, scan) > level(plan, holder) - 2 * drop(plan, end)
  claim if cte_from(plan, target, holder, end) is some(cte) { level(plan, cte) < level(plan, scan) }
  decreases holder

  held =
    plan.children[holder].first_where(child => child < end and is_cte_named(plan, child, target))
  if held is some(cte) {
    drops_halve(plan, cte, end)
  } else if plan.steps[holder].parent is some(parent) {
    cte_is_lower(plan, scan, target, parent, holder)
  }
}

pub proof fn flows_upward(plan: Plan, excuses: [Excuse?], from: Size, to: Size) {
  require to < plan.steps.size, flows_into(plan, excuses, from, to)
  claim from < plan.steps.size and level(plan, from) < level(plan, to)
  decreases from

  if plan.steps[from].role != :input {
    if plan.steps[to].title.strip_prefix("CTE Scan on ") is some(target) {
      cte_is_lower(plan, to, target, to, plan.steps.size)
    }
  } else if plan.steps[from].parent is some(parent) and parent != to {
    flows_upward(plan, excuses, parent, to)
  }
}

// Whether the search for `to`'s feeders has met `from`, once it has replaced these steps.
spec fn is_met(plan: Plan, replaced: [Size], from: Size, to: Size) -> Bool {
  require to < plan.steps.size

  step = plan.steps.get(from) else return false
  if step.role != :input { return cte_of(plan, to) == from }
  step.parent is some(parent) and (parent == to or replaced.has(parent))
}

// Each step that the search has met is in just one of its three lists, and no other step is in any.
spec fn is_searching(
  plan: Plan,
  excuses: [Excuse?],
  at: Size,
  pending: [Size],
  found: [Size],
  replaced: [Size],
) -> Bool {
  require at < plan.steps.size

  (every step in pending { flows_into(plan, excuses, step, at) })
    and (every step in found { feeds(plan, excuses, step, at) })
    and (every step in replaced { is_replaced(excuses, step) })
    and every step: Size {
      pending.count_of(step) + found.count_of(step) + replaced.count_of(step)
        == if is_met(plan, replaced, step, at) { 1 } else { 0 }
    }
}

proof fn meets_new_steps(plan: Plan, excuses: [Excuse?], replaced: [Size], next: Size, at: Size) {
  require at < plan.steps.size, next < plan.steps.size
  require flows_into(plan, excuses, next, at), not replaced.has(next)

  spec inputs = plan.inputs(next)
  claim every step: Size {
    was_met = is_met(plan, replaced, step, at)
    is_met(plan, replaced + [next], step, at) == (was_met or inputs.has(step))
      and inputs.count_of(step) <= if was_met { 0 } else { 1 }
  }

  flows_upward(plan, excuses, next, at)
  ascending_has_no_repeats(inputs)
}

proof fn all_are_found(plan: Plan, excuses: [Excuse?], at: Size, found: [Size], replaced: [Size]) {
  require at < plan.steps.size, is_searching(plan, excuses, at, [], found, replaced)
  claim every step: Size {
    if feeds(plan, excuses, step, at) { found.has(step) }
  } by {
    all_are_met(plan, excuses, replaced, step, at)
  }
}

// A search that has nothing left to look at has met every step that it should.
proof fn all_are_met(plan: Plan, excuses: [Excuse?], replaced: [Size], from: Size, to: Size) {
  require to < plan.steps.size, flows_into(plan, excuses, from, to)
  require every step: Size {
    if is_met(plan, replaced, step, to) and is_replaced(excuses, step) { replaced.has(step) }
  }

  claim is_met(plan, replaced, from, to)
  decreases from

  if plan.steps[from].role == :input and plan.steps[from].parent is some(parent) and parent != to {
    all_are_met(plan, excuses, replaced, parent, to)
  }
}

proof fn ascending_has_no_repeats(positions: [Size]) {
  require is_ascending(positions)
  claim every at: Size { positions.count_of(at) <= 1 }
  claim every at in positions { at <= positions[positions.size - 1] }

  if positions.size > 0 { ascending_has_no_repeats(positions[..positions.size - 1]) }
}

pub proof fn sorted_is_ascending(positions: [Size]) {
  require every at: Size { positions.count_of(at) <= 1 }
  require every later in 1..positions.size { positions[later - 1] <= positions[later] }
  claim is_ascending(positions)
}

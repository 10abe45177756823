// Lemmas for the claims in feeders.stet.
part of feeders

pub proof fn flows_upward(plan: Plan, excuses: [Excuse?], from: Size, to: Size) {
  require to < plan.steps.size, flows_into(plan, excuses, from, to)
  claim from < plan.steps.size and level(plan, from) < level(plan, to)
  decreases from

  if plan.steps[from].role != :input {
    cte_is_lower(plan, to)
  } else if plan.steps[from].parent is some(parent) and parent != to {
    flows_upward(plan, excuses, parent, to)
  }
}

// Whether the search for `to`'s feeders has met `from`, once it has replaced these steps.
spec fn is_met(plan: Plan, replaced: [Size], from: Size, to: Size) -> Bool {
  require to < plan.steps.size

  step = plan.steps.get(from) else return false
  if step.role != :input { return cte_of(plan, to) == from }
  step.parent is some(parent) and (parent == to or replaced.has(parent))
}

// Each step that the search has met is in just one of its three lists, and no other step is in any.
spec fn is_searching(
  plan: Plan,
  excuses: [Excuse?],
  at: Size,
  pending: [Size],
  found: [Size],
  replaced: [Size],
) -> Bool {
  require at < plan.steps.size

  (every step in pending { flows_into(plan, excuses, step, at) })
    and (every step in found { feeds(plan, excuses, step, at) })
    and (every step in replaced { is_replaced(excuses, step) })
    and every step: Size {
      pending.count_of(step) + found.count_of(step) + replaced.count_of(step)
        == if is_met(plan, replaced, step, at) { 1 } else { 0 }
    }
}

proof fn meets_new_steps(plan: Plan, excuses: [Excuse?], replaced: [Size], next: Size, at: Size) {
  require at < plan.steps.size, next < plan.steps.size
  require flows_into(plan, excuses, next, at), not replaced.has(next)

  spec inputs = plan.inputs(next)
  claim every step: Size {
    was_met = is_met(plan, replaced, step, at)
    is_met(plan, replaced + [next], step, at) == (was_met or inputs.has(step))
      and inputs.count_of(step) <= if was_met { 0 } else { 1 }
  }

  flows_upward(plan, excuses, next, at)
}

proof fn all_are_found(plan: Plan, excuses: [Excuse?], at: Size, found: [Size], replaced: [Size]) {
  require at < plan.steps.size, is_searching(plan, excuses, at, [], found, replaced)
  claim every step: Size {
    if feeds(plan, excuses, step, at) { found.has(step) }
  } by {
    all_are_met(plan, excuses, replaced, step, at)
  }
}

// A search that has nothing left to look at has met every step that it should.
proof fn all_are_met(plan: Plan, excuses: [Excuse?], replaced: [Size], from: Size, to: Size) {
  require to < plan.steps.size, flows_into(plan, excuses, from, to)
  require every step: Size {
    if is_met(plan, replaced, step, to) and is_replaced(excuses, step) { replaced.has(step) }
  }

  claim is_met(plan, replaced, from, to)
  decreases from

  if plan.steps[from].role == :input and plan.steps[from].parent is some(parent) and parent != to {
    all_are_met(plan, excuses, replaced, parent, to)
  }
}

pub proof fn sorted_is_ascending(positions: [Size]) {
  require every at: Size { positions.count_of(at) <= 1 }
  require every later in 1..positions.size { positions[later - 1] <= positions[later] }
  claim is_ascending(positions)
}

// Lemmas for the claims in timing.stet.
part of timing

spec fn passed_up_before(end: Int, children: [Size], splits: [Split]) -> Int {
  require end <= splits.size

  children.sum(child => if child < end { Int(splits[child].passed_up) } else { 0 })
}

proof fn one_more_passes_up(at: Size, children: [Size], splits: [Split]) {
  require at < splits.size, is_ascending(children)
  claim passed_up_before(at + 1, children, splits)
    == passed_up_before(at, children, splits)
      + if children.has(at) { Int(splits[at].passed_up) } else { 0 }

  if children.size > 0 {
    one_more_passes_up(at, children[..children.size - 1], splits)
  }
}

// Every input and SubPlan passes up its whole total.
pub proof fn parts_add_up(plan: Plan, totals: [Micros], splits: [Split], at: Size) {
  require at < plan.steps.size, are_totals_kept(splits, plan, totals)
  claim taken_out(plan, splits, at)
    == time_under(plan, totals, at)
      + splits[at].waited
      + left_over_under(plan.children[at], plan, splits)

  children_split_up(plan, totals, splits, plan.children[at])
}

proof fn children_split_up(plan: Plan, totals: [Micros], splits: [Split], children: [Size]) {
  require are_totals_kept(splits, plan, totals),
    every child in children { 0 < child < plan.steps.size }
  claim children.sum(child => Int(splits[child].passed_up))
    == children.sum(child => if plan.steps[child].role is :input | :sub_plan(_) {
      Int(totals[child])
    } else {
      0
    }) + left_over_under(children, plan, splits)

  if children.size > 0 {
    children_split_up(plan, totals, splits, children[..children.size - 1])
  }
}

// Lemmas for the claims in timing.stet.
part of timing

// This is for the steps before `end`, among which the parent has `count` children.
proof fn children_add_up(plan: Plan, parent: Size, end: Int, count: Int) {
  require parent < plan.steps.size,
    0 <= end <= plan.steps.size,
    0 <= count <= plan.children[parent].size
  require every order, child in plan.children[parent] { (order < count) == (child < end) }

  spec children = plan.children[parent]
  claim children[..count].sum(child => time_as_child(plan.steps[child]))
    == time_under(plan.steps[..end], parent)

  decreases end

  if end > 0 {
    is_child = count > 0 and children[count - 1] == end - 1
    children_add_up(plan, parent, end - 1, if is_child { count - 1 } else { count })
  }
}

spec fn passed_up_before(end: Int, children: [Size], splits: [Split]) -> Int {
  require end <= splits.size

  children.sum(child => if child < end { Int(splits[child].passed_up) } else { 0 })
}

proof fn one_more_passes_up(at: Size, children: [Size], splits: [Split]) {
  require at < splits.size, is_ascending(children)
  claim passed_up_before(at + 1, children, splits)
    == passed_up_before(at, children, splits)
      + if children.has(at) { Int(splits[at].passed_up) } else { 0 }

  if children.size > 0 {
    one_more_passes_up(at, children[..children.size - 1], splits)
  }
}

// Every child but a CTE passes up its whole total.
pub proof fn parts_add_up(plan: Plan, splits: [Split], at: Size) {
  require at < plan.steps.size, are_splits_of(splits, plan)
  claim taken_out(plan, splits, at)
    == time_under(plan.steps, at)
      + splits[at].waited
      + left_over_under(plan.children[at], plan, splits)

  children_add_up(plan, at, plan.steps.size, plan.children[at].size)
  children_split_up(plan, splits, plan.children[at])
}

proof fn children_split_up(plan: Plan, splits: [Split], children: [Size]) {
  require are_splits_of(splits, plan), every child in children { child < plan.steps.size }
  claim children.sum(child => Int(splits[child].passed_up))
    == children.sum(child => time_as_child(plan.steps[child]))
      + left_over_under(children, plan, splits)

  if children.size > 0 {
    children_split_up(plan, splits, children[..children.size - 1])
  }
}

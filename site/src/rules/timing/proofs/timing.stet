// Lemmas for the claims in timing.stet.
part of timing

// The totals of those inputs and SubPlans among the children that come before `end`.
spec fn time_of_children(plan: Plan, totals: [Micros], children: [Size], end: Int) -> Int {
  require end <= totals.size, totals.size == plan.steps.size

  children.sum(child => if child < end and plan.steps[child].role is :input | :sub_plan(_) {
    Int(totals[child])
  } else {
    0
  })
}

spec fn child_total(plan: Plan, totals: [Micros], at: Size) -> Int {
  require at < totals.size, totals.size == plan.steps.size

  if plan.steps[at].role is :input | :sub_plan(_) { Int(totals[at]) } else { 0 }
}

// Each step but the root is counted once: in its parent, or as an InitPlan or a CTE.
proof fn each_total_counts_once(plan: Plan, totals: [Micros], end: Size) {
  require end <= totals.size, totals.size == plan.steps.size
  claim totals[..end].sum(it => Int(it))
    == plan.children.sum(children => time_of_children(plan, totals, children, end))
      + init_plans_time(plan, totals, end)
      + ctes_time(plan, totals, end)
      + if end > 0 { Int(totals[0]) } else { 0 }
  decreases end

  if end > 0 {
    each_total_counts_once(plan, totals, end - 1)
    only_parent_counts_it(plan, totals, end - 1, plan.steps.size)
  }
}

// Of the steps before `parents`, only its parent counts the step at `at`.
proof fn only_parent_counts_it(plan: Plan, totals: [Micros], at: Size, parents: Size) {
  require at < totals.size, parents <= totals.size, totals.size == plan.steps.size
  claim plan.children[..parents].sum(children => time_of_children(plan, totals, children, at + 1))
    == plan.children[..parents].sum(children => time_of_children(plan, totals, children, at))
      + if plan.steps[at].parent is some(parent) and parent < parents {
        child_total(plan, totals, at)
      } else {
        0
      }

  decreases parents

  if parents > 0 {
    only_parent_counts_it(plan, totals, at, parents - 1)
    one_more_child(plan, totals, plan.children[parents - 1], at)
  }
}

proof fn one_more_child(plan: Plan, totals: [Micros], children: [Size], at: Size) {
  require at < totals.size, totals.size == plan.steps.size, is_ascending(children)
  claim time_of_children(plan, totals, children, at + 1)
    == time_of_children(plan, totals, children, at)
      + if children.has(at) { child_total(plan, totals, at) } else { 0 }

  if children.size > 0 {
    one_more_child(plan, totals, children[..children.size - 1], at)
  }
}

proof fn joined_times_add_up(
  first: [List<SubqueryTime>],
  second: [List<SubqueryTime>],
  joined: [List<SubqueryTime>],
) {
  require first.size == second.size == joined.size
  require every at in 0..joined.size {
    time_in(joined[at]) == time_in(first[at]) + time_in(second[at])
  }

  claim joined.sum(it => time_in(it))
    == first.sum(it => time_in(it)) + second.sum(it => time_in(it))

  last = joined.size - 1
  if last >= 0 {
    joined_times_add_up(first[..last], second[..last], joined[..last])
  }
}

// Lemmas for the claims in ctes.stet.
part of ctes

// Feeding never goes round in a circle, since a feeder always has a lower level than the step that
// it feeds. Each step is below its parent by more than all the later steps are together. That puts
// a CTE below the whole of any branch that's printed after it.
pub spec fn level(plan: Plan, at: Size) -> Int {
  require at < plan.steps.size
  claim result >= drop(plan, at)
  decreases at

  parent = plan.steps[at].parent else return drop(plan, at)
  proof drops_halve(plan, parent, at)
  level(plan, parent) - drop(plan, at)
}

spec fn drop(plan: Plan, at: Int) -> Int {
  claim result >= 1
  decreases plan.steps.size - at

  if at >= plan.steps.size { 1 } else { 2 * drop(plan, at + 1) }
}

proof fn drops_halve(plan: Plan, earlier: Int, later: Int) {
  require earlier < later <= plan.steps.size
  claim drop(plan, earlier) >= 2 * drop(plan, later)
  decreases later - earlier

  if earlier + 1 < later { drops_halve(plan, earlier + 1, later) }
}

pub proof fn cte_is_lower(plan: Plan, scan: Size) {
  require scan < plan.steps.size
  claim if cte_of(plan, scan) is some(cte) { level(plan, cte) < level(plan, scan) }

  if plan.steps[scan].title.strip_prefix("CTE Scan on ") is some(target) {
    found_is_lower(plan, scan, target, scan, plan.steps.size)
  }
}

proof fn found_is_lower(plan: Plan, scan: Size, target: [u8], holder: Size, end: Int) {
  require scan < plan.steps.size, holder < end <= plan.steps.size
  require level(plan, scan) > level(plan, holder) - 2 * drop(plan, end)
  claim if cte_from(plan, target, holder, end) is some(cte) { level(plan, cte) < level(plan, scan) }
  decreases holder

  held =
    plan.children[holder].first_where(child => child < end and is_cte_named(plan, child, target))
  if held is some(cte) {
    drops_halve(plan, cte, end)
  } else if plan.steps[holder].parent is some(parent) {
    found_is_lower(plan, scan, target, parent, holder)
  }
}

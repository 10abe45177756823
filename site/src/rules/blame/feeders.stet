// Finds the steps whose estimates another's was built on.
import ../ctes { cte_is_lower, cte_of, level, scanned_cte }
import ../plan { Plan, is_ascending }
import ./excuses { Excuse }

part proofs/feeders

// These are usually a step's inputs. A subquery isn't one, but a CTE feeds the scans that read it.
// An input whose count says nothing about its rows is replaced by its own inputs.
pub fn feeders(plan: Plan, excuses: [Excuse?], at: Size) -> List<Size> {
  proved require excuses.size == plan.steps.size, at < plan.steps.size
  claim every feeder: Size { result.has(feeder) == feeds(plan, excuses, feeder, at) }
  claim is_ascending(result)

  var found = List<Size>(), pending = plan.inputs(at)
  if scanned_cte(plan, at) is some(cte) { pending.push(cte) }
  spec var replaced = List<Size>()
  while pending.pop() is some(input) {
    invariant is_searching(plan, excuses, at, pending, found, replaced)

    if excuses[input] is some(:uncounted | :reread) {
      proof meets_new_steps(plan, excuses, replaced, input, at)
      spec replaced = replaced + [input]
      pending.append(plan.inputs(input))
    } else {
      found.push(input)
    }
  }

  proof all_are_found(plan, excuses, at, found, replaced)
  proof sorted_is_ascending(found.sorted())
  found.sorted()
}

pub spec fn feeds(plan: Plan, excuses: [Excuse?], from: Size, to: Size) -> Bool {
  require to < plan.steps.size

  flows_into(plan, excuses, from, to) and not is_replaced(excuses, from)
}

// `from` is an input of `to` or the CTE that it scans, or gets to it through steps that are
// replaced.
spec fn flows_into(plan: Plan, excuses: [Excuse?], from: Size, to: Size) -> Bool {
  require to < plan.steps.size
  decreases from

  step = plan.steps.get(from) else return false
  if step.role != :input { return cte_of(plan, to) == from }
  parent = step.parent else return false
  parent == to or (is_replaced(excuses, parent) and flows_into(plan, excuses, parent, to))
}

spec fn is_replaced(excuses: [Excuse?], at: Size) -> Bool {
  at < excuses.size and excuses[at] is some(:uncounted | :reread)
}

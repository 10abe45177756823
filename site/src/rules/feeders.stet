// Finds the steps whose estimates another's was built on.
import ./excuses { Excuse }
import ./plan { Plan, is_ascending }

part proofs/feeders

// These are usually a step's inputs. A subquery isn't one, but a CTE feeds the scans that read it.
// An input whose count says nothing about its rows is replaced by its own inputs.
pub fn feeders(plan: Plan, excuses: [Excuse?], at: Size) -> List<Size> {
  proved require excuses.size == plan.steps.size, at < plan.steps.size
  claim every feeder: Size { result.has(feeder) == feeds(plan, excuses, feeder, at) }
  claim is_ascending(result)

  var found = List<Size>(), pending = plan.inputs(at)
  if scanned_cte(plan, at) is some(cte) { pending.push(cte) }
  spec var replaced = List<Size>()
  while pending.pop() is some(input) {
    invariant is_searching(plan, excuses, at, pending, found, replaced)

    if excuses[input] is some(:uncounted | :reread) {
      proof meets_new_steps(plan, excuses, replaced, input, at)
      spec replaced = replaced + [input]
      pending.append(plan.inputs(input))
    } else {
      found.push(input)
    }
  }

  proof all_are_found(plan, excuses, at, found, replaced)
  proof sorted_is_ascending(found.sorted())
  found.sorted()
}

pub spec fn feeds(plan: Plan, excuses: [Excuse?], from: Size, to: Size) -> Bool {
  require to < plan.steps.size

  flows_into(plan, excuses, from, to) and not is_replaced(excuses, from)
}

// `from` is an input of `to` or the CTE that it scans, or gets to it through steps that are
// replaced.
spec fn flows_into(plan: Plan, excuses: [Excuse?], from: Size, to: Size) -> Bool {
  require to < plan.steps.size
  decreases from

  step = plan.steps.get(from) else return false
  if step.role != :input { return cte_of(plan, to) == from }
  parent = step.parent else return false
  parent == to or (is_replaced(excuses, parent) and flows_into(plan, excuses, parent, to))
}

spec fn is_replaced(excuses: [Excuse?], at: Size) -> Bool {
  at < excuses.size and excuses[at] is some(:uncounted | :reread)
}

// A CTE is printed under its scan, or else before it, under one of its ancestors.
pub fn scanned_cte(plan: Plan, scan: Size) -> Size? {
  claim scan < plan.steps.size and result == cte_of(plan, scan)

  target = try plan.steps[scan].title.strip_prefix("CTE Scan on ")
  var holder = scan, end = plan.steps.size
  loop {
    invariant holder < plan.steps.size and cte_of(plan, scan) == cte_from(plan, target, holder, end)

    for done, child in plan.children[holder] {
      invariant every other in plan.children[holder][..done] {
        other >= end or not is_cte_named(plan, other, target)
      }

      :cte(name) = plan.steps[child].role else continue
      if child < end and matches_name(target, name) { return child }
    }

    end = holder
    holder = try plan.steps[holder].parent
  }
}

// A CTE's heading gives its name as it is, even if a scan's title has to quote it.
fn matches_name(target: Str, name: Str) -> Bool {
  claim result == is_target_for(target, name)

  "{target} ".starts_with("{name} ")
    or (target.starts_with(`"`) and "{target} ".starts_with("\"{name.replace(`"`, `""`)}\" "))
}

spec fn cte_of(plan: Plan, scan: Size) -> Size? {
  require scan < plan.steps.size

  target = plan.steps[scan].title.strip_prefix("CTE Scan on ") else return none
  cte_from(plan, target, scan, plan.steps.size)
}

// The first CTE of that name among the holder's children before `end`, or else further up.
spec fn cte_from(plan: Plan, target: [u8], holder: Size, end: Int) -> Size? {
  require holder < plan.steps.size
  claim if result is some(cte) { is_cte_named(plan, cte, target) }
  decreases holder

  held =
    plan.children[holder].first_where(child => child < end and is_cte_named(plan, child, target))
  if held is none and plan.steps[holder].parent is some(parent) {
    return cte_from(plan, target, parent, holder)
  }

  held
}

spec fn is_cte_named(plan: Plan, at: Size, target: [u8]) -> Bool {
  at < plan.steps.size and plan.steps[at].role is :cte(name) and is_target_for(target, name)
}

// A scan's target is its CTE's name, which may be in quotes, and may be followed by an alias.
spec fn is_target_for(target: [u8], name: Str) -> Bool {
  appears_at(target + " ", name + " ", 0)
    or appears_at(target + " ", `"` + name.replace(`"`, `""`) + `" `, 0)
}

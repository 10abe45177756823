// Matches CTEs with the scans that read them.
import ./plan { Plan, is_ascending }

part proofs/ctes

// For each step, the scans that have it as their CTE, whether or not they ran.
pub fn find_scans(plan: Plan) -> List<List<Size>> {
  claim result.size == plan.steps.size
  claim every cte, scans in result {
    is_ascending(scans) and every scan: Size {
      scans.has(scan) == (scan < plan.steps.size and cte_of(plan, scan) == cte)
    }
  }

  var found = List.filled(plan.steps.size, List<Size>())
  for at in 0..plan.steps.size {
    invariant every cte, scans in found {
      is_ascending(scans)
        and every scan: Size { scans.has(scan) == (scan < at and cte_of(plan, scan) == cte) }
    }

    if scanned_cte(plan, at) is some(cte) { found[cte].push(at) }
  }

  found
}

// Puts each step after those that may ask it for rows. A CTE is printed before the branches that
// scan it, so this goes down the tree, and takes each step's children from last to first.
pub fn askers_first(plan: Plan) -> List<Size> {
  claim every at in 0..plan.steps.size { result.has(at) }
  claim every place, at in result { follows_askers(plan, at, result[..place]) }

  var order = List<Size>(), pending: List<Size> = [0]
  while pending.pop() is some(at) {
    invariant is_frontier(plan, order, pending) and is_stacked(plan, pending)

    proof top_is_ready(plan, order, pending, at)
    proof children_stack_up(plan, pending, at)
    order.push(at)
    pending.extend(plan.children[at])
  }

  prove every at in 0..plan.steps.size { order.has(at) } by { higher_is_done(plan, order, [], at) }
  order
}

pub spec fn follows_askers(plan: Plan, at: Size, earlier: [Size]) -> Bool {
  at < plan.steps.size
    and (if plan.steps[at].parent is some(parent) { earlier.has(parent) })
    and every scan: Size {
      if reads(plan, scan, at) { earlier.has(scan) }
    }
}

// A CTE is printed under its scan, or else before it, under one of its ancestors.
pub fn scanned_cte(plan: Plan, scan: Size) -> Size? {
  claim scan < plan.steps.size and result == cte_of(plan, scan)

  target = try plan.steps[scan].title.strip_prefix("CTE Scan on ")
  var holder = scan, end = plan.steps.size
  loop {
    invariant holder < plan.steps.size and cte_of(plan, scan) == cte_from(plan, target, holder, end)

    prove every child in plan.children[holder] {
      if is_cte_named(plan, child, target) { plan.ctes[holder].has(child) }
    }

    for done, child in plan.ctes[holder] {
      invariant every other in plan.ctes[holder][..done] {
        other >= end or not is_cte_named(plan, other, target)
      }

      prove plan.children[holder].has(child)
      prove every other in plan.ctes[holder] {
        other >= child or plan.ctes[holder][..done].has(other)
      }

      :cte(name) = plan.steps[child].role else panic("only CTEs are listed")
      if child < end and matches_name(target, name) { return child }
    }

    end = holder
    holder = try plan.steps[holder].parent
  }
}

// A CTE's heading gives its name as it is, even if a scan's title has to quote it.
fn matches_name(target: Str, name: Str) -> Bool {
  claim result == is_target_for(target, name)

  // This saves building a text for each of the CTEs that a scan passes over.
  if not name.has('"') and not target.trim_prefix(`"`).starts_with(name) { return false }
  (not name.has(' ') and "{target} ".starts_with("{name} "))
    or (target.starts_with(`"`) and "{target} ".starts_with("\"{name.replace(`"`, `""`)}\" "))
}

// It's a scan of that CTE, and it ran.
pub spec fn reads(plan: Plan, scan: Size, cte: Size) -> Bool {
  scan < plan.steps.size and plan.steps[scan].run is not none and cte_of(plan, scan) == cte
}

pub spec fn cte_of(plan: Plan, scan: Size) -> Size? {
  require scan < plan.steps.size

  target = plan.steps[scan].title.strip_prefix("CTE Scan on ") else return none
  cte_from(plan, target, scan, plan.steps.size)
}

// The first CTE of that name among the holder's children before `end`, or else further up.
spec fn cte_from(plan: Plan, target: [u8], holder: Size, end: Int) -> Size? {
  require holder < plan.steps.size
  claim if result is some(cte) { cte > 0 and is_cte_named(plan, cte, target) }
  decreases holder

  held =
    plan.children[holder].first_where(child => child < end and is_cte_named(plan, child, target))
  if held is none and plan.steps[holder].parent is some(parent) {
    return cte_from(plan, target, parent, holder)
  }

  held
}

spec fn is_cte_named(plan: Plan, at: Size, target: [u8]) -> Bool {
  at < plan.steps.size and plan.steps[at].role is :cte(name) and is_target_for(target, name)
}

// A scan's target is its CTE's name, which may be followed by an alias. The name may be in quotes,
// and has to be if it has a space.
spec fn is_target_for(target: [u8], name: Str) -> Bool {
  (not name.has(' ') and appears_at(target + " ", name + " ", 0))
    or appears_at(target + " ", `"` + name.replace(`"`, `""`) + `" `, 0)
}

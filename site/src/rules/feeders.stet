// Finds the steps whose estimates another's was built on.
import ./excuses { Excuse }
import ./plan { Plan }

// These are usually a step's inputs. A subquery isn't one, but a CTE feeds the scans that read it.
// An input whose count says nothing about its rows is replaced by its own inputs.
pub fn feeders(plan: Plan, excuses: [Excuse?], at: Size) -> List<Size> {
  var found = List<Size>(), pending = plan.inputs(at)
  if scanned_cte(plan, at) is some(cte) { pending.push(cte) }
  while pending.pop() is some(input) {
    if excuses[input] is some(:uncounted | :reread) {
      pending.append(plan.inputs(input))
    } else {
      found.push(input)
    }
  }

  found.sorted()
}

// A CTE is printed under its scan, or else before it, under one of its ancestors.
pub fn scanned_cte(plan: Plan, scan: Size) -> Size? {
  target = try plan.steps[scan].title.strip_prefix("CTE Scan on ")
  var holder = scan, end = plan.steps.size
  loop {
    for child in plan.children[holder] {
      :cte(name) = plan.steps[child].role else continue
      if child < end and "{target} ".starts_with("{name} ") { return child }
    }

    end = holder
    holder = try plan.steps[holder].parent
  }
}

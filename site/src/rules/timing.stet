// Separates each step's own time from its children's, and ranks the steps by it.
import ./plan { Micros, Plan, Step }

// When a step's children took longer than it did, its own time can't be known. It then has a
// discrepancy, which is by how much. Neither case can hold a negative time.
pub type Cost = own(Micros) | discrepancy(Micros)

pub fn Cost.own_time(self) -> Micros {
  claim self == :own(result) or (self is :discrepancy(_) and result == 0)

  if self is :own(time) { time } else { 0 }
}

pub fn Cost.excess(self) -> Micros {
  claim self == :discrepancy(result) or (self is :own(_) and result == 0)

  if self is :discrepancy(time) { time } else { 0 }
}

pub spec fn time_under(steps: [Step], parent: Int) -> Int {
  steps.sum(step => if step.parent == some(parent) { step.total_time() } else { 0 })
}

// The time that's shown for a step's children is the time that was taken out of its own.
pub fn children_time(plan: Plan, at: Size) -> Int {
  require at < plan.steps.size
  claim result == time_under(plan.steps, at)

  proof children_add_up(plan, at, plan.steps.size, plan.children[at].size)
  plan.children[at].sum(child => Int(plan.steps[child].total_time()))
}

// This is for the steps before `end`, among which the parent has `count` children.
proof fn children_add_up(plan: Plan, parent: Size, end: Int, count: Int) {
  require parent < plan.steps.size,
    0 <= end <= plan.steps.size,
    0 <= count <= plan.children[parent].size
  require every order, child in plan.children[parent] { (order < count) == (child < end) }

  spec children = plan.children[parent]
  claim children[..count].sum(child => Int(plan.steps[child].total_time()))
    == time_under(plan.steps[..end], parent)

  decreases end

  if end > 0 {
    is_child = count > 0 and children[count - 1] == end - 1
    children_add_up(plan, parent, end - 1, if is_child { count - 1 } else { count })
  }
}

pub spec fn is_cost_of(cost: Cost, steps: [Step], at: Int) -> Bool {
  require 0 <= at < steps.size

  (total, children) = (steps[at].total_time(), time_under(steps, at))
  match cost {
    :own(time) => children <= total and time == total - children
    :discrepancy(time) => children > total and time == children - total
  }
}

pub fn costs(plan: Plan) -> List<Cost> {
  claim result.size == plan.steps.size
  claim every at in 0..result.size { is_cost_of(result[at], plan.steps, at) }

  // No time is lost or made up.
  claim result.sum(cost => cost.own_time() - cost.excess()) == plan.steps[0].total_time()

  balances(plan).map(left => if left >= 0 { Cost.own(left) } else { Cost.discrepancy(-left) })
}

// What's left of each step's time once its children's is taken out, which may be negative.
fn balances(plan: Plan) -> List<Int> {
  claim result.size == plan.steps.size and result.sum() == plan.steps[0].total_time()
  claim every at in 0..result.size {
    result[at] == plan.steps[at].total_time() - time_under(plan.steps, at)
  }

  var left = List<Int>()
  for done, step in plan.steps {
    invariant left.size == done
    invariant if done > 0 { left.sum() == plan.steps[0].total_time() }
    invariant every at in 0..done {
      left[at] == plan.steps[at].total_time() - time_under(plan.steps[..done], at)
    }

    left.push(step.total_time())
    if step.parent is some(parent) { left[parent] -= step.total_time() }
  }

  left
}

// The steps' positions, from the most own time to the least. Ties keep the report's order.
pub fn rank(costs: [Cost]) -> List<Int> {
  claim is_permutation(result, range_list(0, costs.size))
  claim every place in 1..result.size {
    costs[result[place - 1]].own_time() >= costs[result[place]].own_time()
  }

  List.filled_by(costs.size, at => Int(at)).sorted_by(at => -costs[at].own_time())
}

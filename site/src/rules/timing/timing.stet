// Separates each step's own time from its children's, and ranks the steps by it. `totals` has each
// step's total, by the clock or as work.
import ../plan { Micros, Plan, is_ascending }
import ./cte_time { Split, are_totals_kept, left_over_under }
import ./init_plan_time { init_plans_time }

part proofs/timing

// When more is taken out of a step than its total, its own time can't be known. It then has a
// discrepancy, which is by how much. Neither case can hold a negative time.
pub type Cost = own(Micros) | discrepancy(Micros)

pub fn Cost.own_time(self) -> Micros {
  claim self == :own(result) or (self is :discrepancy(_) and result == 0)

  if self is :own(time) { time } else { 0 }
}

pub fn Cost.excess(self) -> Micros {
  claim self == :discrepancy(result) or (self is :own(_) and result == 0)

  if self is :discrepancy(time) { time } else { 0 }
}

// The totals of a step's inputs and SubPlans. Its InitPlans and CTEs have rules of their own.
pub spec fn time_under(plan: Plan, totals: [Micros], at: Size) -> Int {
  require at < plan.steps.size, totals.size == plan.steps.size

  plan.children[at].sum(child => if plan.steps[child].role is :input | :sub_plan(_) {
    Int(totals[child])
  } else {
    0
  })
}

pub fn children_time(plan: Plan, totals: [Micros], at: Size) -> Micros {
  proved require at < plan.steps.size, totals.size == plan.steps.size
  claim result == time_under(plan, totals, at)

  plan.children[at].sum(child => if plan.steps[child].role.is_counted_elsewhere() {
    0
  } else {
    Int(totals[child])
  })
}

// What's taken out of a step for one InitPlan or CTE: as a step that waited for it, or as the step
// that it's printed under.
pub data SubqueryTime { subquery: Size, time: Micros, is_left_over: Bool }

pub spec fn time_in(times: [SubqueryTime]) -> Int { times.sum(it => Int(it.time)) }

pub fn add_up(times: [SubqueryTime]) -> Int {
  claim result == time_in(times)

  times.sum(it => Int(it.time))
}

// What each step can still give, once these times have been taken out of it.
pub fn find_rooms(plan: Plan, totals: [Micros], taken: [List<SubqueryTime>]) -> List<Micros> {
  proved require totals.size == taken.size == plan.steps.size
  claim result.size == totals.size
  claim every at, room in result {
    room == max(0, totals[at] - time_under(plan, totals, at) - time_in(taken[at]))
  }

  List.filled_by(totals.size, at => {
    Micros(max(0, Int(totals[at]) - children_time(plan, totals, at) - add_up(taken[at])))
  })
}

// What a step waited for a CTE, and what its children passed up.
pub spec fn taken_out(plan: Plan, splits: [Split], at: Size) -> Int {
  require at < plan.steps.size, splits.size == plan.steps.size

  splits[at].waited + plan.children[at].sum(child => Int(splits[child].passed_up))
}

pub spec fn is_cost_of(cost: Cost, total: Int, taken: Int) -> Bool {
  match cost {
    :own(time) => taken <= total and time == total - taken
    :discrepancy(time) => taken > total and time == taken - total
  }
}

pub fn costs(
  plan: Plan,
  totals: [Micros],
  init_times: [List<SubqueryTime>],
  splits: [Split],
) -> List<Cost> {
  proved require totals.size == init_times.size == splits.size == plan.steps.size
  claim result.size == plan.steps.size
  claim every at in 0..result.size {
    is_cost_of(result[at], totals[at], time_in(init_times[at]) + taken_out(plan, splits, at))
  }

  // No time is lost or made up.
  claim if are_totals_kept(splits, plan, totals)
      and init_times.sum(it => time_in(it)) == init_plans_time(plan, totals, totals.size) {
    result.sum(cost => cost.own_time() - cost.excess()) == totals[0]
  }

  balances(plan, totals, init_times, splits)
    .map(left => if left >= 0 { Cost.own(left) } else { Cost.discrepancy(-left) })
}

// What's left of each step's time, which may be negative.
fn balances(
  plan: Plan,
  totals: [Micros],
  init_times: [List<SubqueryTime>],
  splits: [Split],
) -> List<Int> {
  proved require totals.size == init_times.size == splits.size == plan.steps.size
  claim result.size == plan.steps.size
  claim result.sum()
      + init_times.sum(it => time_in(it))
      + splits.sum(it => it.waited + it.passed_up)
    == splits[0].passed_up + totals.sum(it => Int(it))
  claim every at in 0..result.size {
    result[at] == totals[at] - time_in(init_times[at]) - taken_out(plan, splits, at)
  }

  var left = List<Int>()
  for done, step in plan.steps {
    invariant left.size == done
    invariant if done > 0 {
      left.sum()
          + init_times[..done].sum(it => time_in(it))
          + splits[..done].sum(it => it.waited + it.passed_up)
        == splits[0].passed_up + totals[..done].sum(it => Int(it))
    }

    invariant every at in 0..done {
      left[at]
        == totals[at]
          - time_in(init_times[at])
          - splits[at].waited
          - passed_up_before(done, plan.children[at], splits)
    }

    prove every children in plan.children {
      passed_up_before(done + 1, children, splits)
        == passed_up_before(done, children, splits)
          + if children.has(done) { Int(splits[done].passed_up) } else { 0 }
    } by {
      one_more_passes_up(done, children, splits)
    }

    left.push(Int(totals[done]) - add_up(init_times[done]) - splits[done].waited)
    if step.parent is some(parent) { left[parent] -= splits[done].passed_up }
  }

  left
}

// The steps' positions, from the most own time to the least. Ties keep the report's order.
pub fn rank(costs: [Cost]) -> List<Int> {
  claim is_permutation(result, range_list(0, costs.size))
  claim every place in 1..result.size {
    costs[result[place - 1]].own_time() >= costs[result[place]].own_time()
  }

  List.filled_by(costs.size, at => Int(at)).sorted_by(at => -costs[at].own_time())
}

// Separates each step's own time from its children's, and ranks the steps by it. `totals` has each
// step's total, by the clock or as work.
import ../plan { Micros, Plan, is_ascending }
import ./cte_time { ctes_time }
import ./init_plan_time { init_plans_time }
import ./subquery_time { SubqueryTime, add_up, children_time, time_in, time_under }

part proofs/timing

// When more is taken out of a step than its total, its own time can't be known. It then has a
// discrepancy, which is by how much. Neither case can hold a negative time.
pub type Cost = own(Micros) | discrepancy(Micros)

pub fn Cost.own_time(self) -> Micros {
  claim self == :own(result) or (self is :discrepancy(_) and result == 0)

  if self is :own(time) { time } else { 0 }
}

pub fn Cost.excess(self) -> Micros {
  claim self == :discrepancy(result) or (self is :own(_) and result == 0)

  if self is :discrepancy(time) { time } else { 0 }
}

pub spec fn is_cost_of(cost: Cost, total: Int, taken: Int) -> Bool {
  match cost {
    :own(time) => taken <= total and time == total - taken
    :discrepancy(time) => taken > total and time == taken - total
  }
}

// `taken` has all that's taken out of each step for InitPlans and CTEs.
pub fn costs(plan: Plan, totals: [Micros], taken: [List<SubqueryTime>]) -> List<Cost> {
  proved require totals.size == taken.size == plan.steps.size
  claim result.size == plan.steps.size
  claim every at, cost in result {
    is_cost_of(cost, totals[at], time_under(plan, totals, at) + time_in(taken[at]))
  }

  // No time is lost or made up.
  claim if taken.sum(it => time_in(it))
      == init_plans_time(plan, totals, totals.size) + ctes_time(plan, totals, totals.size) {
    result.sum(cost => cost.own_time() - cost.excess()) == totals[0]
  }

  var found = List<Cost>()
  for at, total in totals {
    invariant found.size == at
    invariant every done, cost in found {
      is_cost_of(cost, totals[done], time_under(plan, totals, done) + time_in(taken[done]))
    }

    invariant found.sum(cost => cost.own_time() - cost.excess())
      == totals[..at].sum(it => Int(it))
        - plan.children[..at].sum(children => time_of_children(plan, totals, children, totals.size))
        - taken[..at].sum(it => time_in(it))

    left = Int(total) - children_time(plan, totals, at) - add_up(taken[at])
    found.push(if left >= 0 { :own(left) } else { :discrepancy(-left) })
  }

  proof each_total_counts_once(plan, totals, totals.size)
  found
}

// The steps' positions, from the most own time to the least. Ties keep the report's order.
pub fn rank(costs: [Cost]) -> List<Int> {
  claim is_permutation(result, range_list(0, costs.size))
  claim every place in 1..result.size {
    costs[result[place - 1]].own_time() >= costs[result[place]].own_time()
  }

  List.filled_by(costs.size, at => Int(at)).sorted_by(at => -costs[at].own_time())
}

// Separates each step's own time from its children's, and ranks the steps by it.
import ../plan { Micros, Plan, is_ascending }
import ./cte_time { cte_times, ctes_time }
import ./init_plan_time { init_plan_times, init_plans_time }
import ./processes { Basis, Processes, count_processes, is_total, processes_of, total_time }
import ./subquery_time {
  SubqueryTime, add_up, children_time, find_rooms, fits, time_for, time_in, time_under,
}

part proofs/timing

// When more is taken out of a step than its total, its own time can't be known. It then has a
// discrepancy, which is by how much. Neither case can hold a negative time.
pub type Cost = own(Micros) | discrepancy(Micros)

pub fn Cost.own_time(self) -> Micros {
  claim self == :own(result) or (self is :discrepancy(_) and result == 0)

  if self is :own(time) { time } else { 0 }
}

pub fn Cost.excess(self) -> Micros {
  claim self == :discrepancy(result) or (self is :own(_) and result == 0)

  if self is :discrepancy(time) { time } else { 0 }
}

// One step's times, which are by the clock or as work, whichever was asked for.
pub data Timing {
  processes: Processes,
  total: Micros,
  children_time: Micros,
  init_plan_times: List<SubqueryTime>,
  cte_times: List<SubqueryTime>,
  cost: Cost,
  // Its part of all the steps' own time, from 0 to 1. A share of the root's time could be more than
  // the whole, if there's a discrepancy.
  share: F64,
}

pub fn Timing.subquery_times(self) -> List<SubqueryTime> { @init_plan_times + @cte_times }

pub fn time_steps(plan: Plan, basis: Basis) -> List<Timing> {
  claim result.size == plan.steps.size
  claim every at, time in result {
    time.processes == processes_of(plan, at)
      and is_total(time.total, plan.steps[at], time.processes, basis)
  }

  // The InitPlans are taken out by their rule, and then the CTEs by theirs.
  spec all_totals = result.map(it => it.total)
  spec all_init_times = init_plan_times(plan, all_totals)
  claim identical(result.map(it => it.init_plan_times), all_init_times)
  claim identical(
    result.map(it => it.cte_times),
    cte_times(plan, all_totals, find_rooms(plan, all_totals, all_init_times)),
  )

  // The sums that are shown for a step add up.
  claim every at, time in result {
    taken = time.children_time + time_in(time.init_plan_times) + time_in(time.cte_times)
    time.children_time == time_under(plan, all_totals, at)
      and is_cost_of(time.cost, time.total, taken)
      and time.cost.own_time() - time.cost.excess() == time.total - taken
  }

  // No time is lost or made up.
  claim result.sum(it => it.cost.own_time() - it.cost.excess()) == plan.steps[0].work()

  processes = count_processes(plan)
  totals = List.filled_by(processes.size, at => total_time(plan.steps[at], processes[at], basis))
  for_init_plans = init_plan_times(plan, totals)
  for_ctes = cte_times(plan, totals, find_rooms(plan, totals, for_init_plans))
  taken_out = List.filled_by(totals.size, at => for_init_plans[at] + for_ctes[at])
  step_costs = costs(plan, totals, taken_out)
  all_time = max(1, step_costs.sum(cost => Int(cost.own_time())))
  times = List.filled_by(totals.size, at => Timing {
    processes: processes[at],
    total: totals[at],
    children_time: children_time(plan, totals, at),
    init_plan_times: for_init_plans[at],
    cte_times: for_ctes[at],
    cost: step_costs[at],
    share: F64(step_costs[at].own_time()) / F64(all_time),
  })

  proof joined_times_add_up(for_init_plans, for_ctes, taken_out)
  prove identical(times.map(it => it.total), totals)
  prove identical(times.map(it => it.init_plan_times), for_init_plans)
  times
}

// An InitPlan's whole total is taken out exactly once, and so is a CTE's.
pub proof fn subqueries_count_once(plan: Plan, basis: Basis, times: [Timing]) {
  require identical(times, time_steps(plan, basis))
  claim every at in 1..plan.steps.size {
    if plan.steps[at].role is :init_plan(_) {
      times.sum(it => time_for(it.init_plan_times, at)) == times[at].total
    }
  }

  claim every at in 1..plan.steps.size {
    if plan.steps[at].role is :cte(_) {
      times.sum(it => time_for(it.cte_times, at)) == times[at].total
    }
  }

  prove every at in 0..times.size {
    times.sum(it => time_for(it.init_plan_times, at))
      == times.map(it => it.init_plan_times).sum(it => time_for(it, at))
  }

  prove every at in 0..times.size {
    times.sum(it => time_for(it.cte_times, at))
      == times.map(it => it.cte_times).sum(it => time_for(it, at))
  }
}

pub proof fn waiting_makes_no_discrepancy(plan: Plan, basis: Basis, times: [Timing]) {
  require identical(times, time_steps(plan, basis))

  // Scanning a CTE never gives a step a discrepancy, or makes one larger.
  claim every time in times {
    if not time.cte_times.any(it => it.is_left_over) {
      time.cost.excess() == max(0, time.children_time + time_in(time.init_plan_times) - time.total)
    }
  }

  // Nor does reading an InitPlan.
  claim every time in times {
    if not time.cte_times.any(it => it.is_left_over)
        and not time.init_plan_times.any(it => it.is_left_over) {
      time.cost.excess() == max(0, time.children_time - time.total)
    }
  }

  prove every time in times { fits(time.init_plan_times, time.total - time.children_time) }
  prove every time in times {
    fits(time.cte_times, time.total - time.children_time - time_in(time.init_plan_times))
  }
}

pub spec fn is_cost_of(cost: Cost, total: Int, taken: Int) -> Bool {
  match cost {
    :own(time) => taken <= total and time == total - taken
    :discrepancy(time) => taken > total and time == taken - total
  }
}

// `taken` has all that's taken out of each step for InitPlans and CTEs.
fn costs(plan: Plan, totals: [Micros], taken: [List<SubqueryTime>]) -> List<Cost> {
  proved require totals.size == taken.size == plan.steps.size
  claim result.size == plan.steps.size
  claim every at, cost in result {
    is_cost_of(cost, totals[at], time_under(plan, totals, at) + time_in(taken[at]))
  }

  // No time is lost or made up.
  claim if taken.sum(it => time_in(it))
      == init_plans_time(plan, totals, totals.size) + ctes_time(plan, totals, totals.size) {
    result.sum(cost => cost.own_time() - cost.excess()) == totals[0]
  }

  var found = List<Cost>()
  for at, total in totals {
    invariant found.size == at
    invariant found.sum(cost => cost.own_time() - cost.excess())
      == totals[..at].sum(it => Int(it))
        - plan.children[..at].sum(children => time_of_children(plan, totals, children, totals.size))
        - taken[..at].sum(it => time_in(it))

    left = Int(total) - children_time(plan, totals, at) - add_up(taken[at])
    found.push(if left >= 0 { :own(left) } else { :discrepancy(-left) })
  }

  proof each_total_counts_once(plan, totals, totals.size)
  found
}

// The steps' positions, from the most own time to the least. Ties keep the report's order.
pub fn rank(costs: [Cost]) -> List<Int> {
  claim is_permutation(result, range_list(0, costs.size))
  claim every place in 1..result.size {
    costs[result[place - 1]].own_time() >= costs[result[place]].own_time()
  }

  List.filled_by(costs.size, at => Int(at)).sorted_by(at => -costs[at].own_time())
}

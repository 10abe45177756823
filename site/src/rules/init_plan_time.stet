// An InitPlan runs when its result is first needed, so its time is counted in a reader's.
import ./init_plans { find_init_readers, is_reader }
import ./plan { Micros, Plan, Step }
import ./timing { SubqueryTime, find_rooms, time_in }

// For each step, what's taken out of it for InitPlans. A reader is listed even if it gave nothing.
pub fn init_plan_times(plan: Plan, totals: [Micros]) -> List<List<SubqueryTime>> {
  proved require totals.size == plan.steps.size
  claim result.size == plan.steps.size
  claim result.sum(it => time_in(it)) == init_plans_time(plan, totals, totals.size)

  readers = find_init_readers(plan)
  var times = List.filled(totals.size, List<SubqueryTime>())
  var rooms = find_rooms(plan, totals, times)

  for subquery, step in plan.steps {
    holder = init_plan_holder(step) else continue
    var left = totals[subquery]
    for reader in readers[subquery].keys().sorted_by(at => (-Int(rooms[at]), at)) {
      time = min(rooms[reader], left)
      times[reader].push(SubqueryTime { subquery, time, is_left_over: false })
      rooms[reader] -= time
      left -= time
    }

    if left > 0 {
      times[holder].push(SubqueryTime { subquery, time: left, is_left_over: true })
      rooms[holder] -= min(rooms[holder], left)
    }
  }

  times
}

// If the step is an InitPlan, this is the one that it's printed under.
pub fn init_plan_holder(step: Step) -> Size? {
  if step.role is :init_plan(_) { step.parent } else { none }
}

// The totals of the InitPlans that come before `end`.
pub spec fn init_plans_time(plan: Plan, totals: [Micros], end: Size) -> Int {
  require end <= totals.size, totals.size == plan.steps.size

  range_list(0, end)
    .sum(at => if init_plan_holder(plan.steps[at]) is none { 0 } else { Int(totals[at]) })
}

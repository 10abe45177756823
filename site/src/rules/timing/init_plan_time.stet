// An InitPlan runs when its result is first needed, so its time is counted in a reader's.
import ../plan { Micros, Plan, Step }
import ./init_plans { find_init_readers, is_reader }
import ./subquery_time {
  SubqueryTime, find_rooms, fits, has_given, take_from_waiters, time_for, time_in, time_under,
  waited,
}

part proofs/init_plan_time

// For each step, what's taken out of it for InitPlans. A reader is listed even if it gave nothing.
pub fn init_plan_times(plan: Plan, totals: [Micros]) -> List<List<SubqueryTime>> {
  proved require totals.size == plan.steps.size
  claim result.size == plan.steps.size

  // Each InitPlan's whole total is taken out exactly once, and nothing else is.
  claim every at in 0..totals.size {
    result.sum(it => time_for(it, at)) == init_plan_total(plan, totals, at)
  }

  claim result.sum(it => time_in(it)) == init_plans_time(plan, totals, totals.size)
  claim every at in 0..totals.size { is_shared_by_rule(plan, totals, result, at) }

  // However many InitPlans a step reads, it never waits for longer than it ran.
  claim every at, listed in result { fits(listed, totals[at] - time_under(plan, totals, at)) }

  readers = find_init_readers(plan)
  var times = List.filled(totals.size, List<SubqueryTime>())
  var rooms = find_rooms(plan, totals, times)
  for subquery, step in plan.steps {
    invariant times.size == rooms.size == totals.size
    invariant times.sum(it => time_in(it)) == init_plans_time(plan, totals, subquery)
    invariant every at in 0..totals.size {
      times.sum(it => time_for(it, at))
        == if at < subquery { init_plan_total(plan, totals, at) } else { 0 }
    }

    invariant every listed in times {
      every taken in listed { taken.subquery < subquery }
    }

    invariant every at, room in rooms {
      room == max(0, totals[at] - time_under(plan, totals, at) - time_in(times[at]))
    }

    invariant every at, listed in times { fits(listed, totals[at] - time_under(plan, totals, at)) }
    invariant every done in 0..subquery { is_shared_by_rule(plan, totals, times, done) }

    spec (before, rooms_before) = (times, rooms)
    holder = init_plan_holder(step) else {
      prove every listed in times {
        waited(listed, subquery) == 0 and time_for(listed, subquery) == 0
      }

      prove every at in 0..times.size { not is_reader(plan, at, subquery) }
      prove is_shared_by_rule(plan, totals, times, subquery)
      continue
    }

    waiters = readers[subquery].keys()
    prove every at: Size { waiters.has(at) == readers[subquery].has(at) }
    left = take_from_waiters(subquery, totals[subquery], waiters, edit rooms, edit times)
    spec (middle, rooms_after) = (times, rooms)
    prove every at in 0..times.size {
      time_in(times[at]) == time_in(before[at]) + rooms_before[at] - rooms[at]
        and rooms[at] <= rooms_before[at]
    }

    if left > 0 {
      times[holder].push(SubqueryTime { subquery, time: left, is_left_over: true })
      rooms[holder] -= min(rooms[holder], left)
    }

    prove every at in 0..totals.size {
      times.sum(it => time_for(it, at))
        == middle.sum(it => time_for(it, at)) + if at == subquery { Int(left) } else { 0 }
    }

    prove init_plan_total(plan, totals, subquery) == totals[subquery]
    prove every at in 0..totals.size {
      times.sum(it => time_for(it, at))
        == before.sum(it => time_for(it, at))
          + if at == subquery { Int(totals[subquery]) } else { 0 }
    }

    // This turn only added to the lists, so the earlier InitPlans are still shared out by the rule.
    prove every at in 0..times.size {
      is_after_turn(
        before[at],
        times[at],
        subquery,
        rooms_before[at] - rooms_after[at],
        if at == holder { left } else { 0 },
      )
    } by {
      turn_is_listed(
        before[at],
        middle[at],
        times[at],
        subquery,
        rooms_before[at] - rooms_after[at],
        if at == holder { left } else { 0 },
      )
    }

    prove every done in 0..subquery { is_shared_by_rule(plan, totals, times, done) } by {
      stays_shared(plan, totals, before, times, done)
    }

    prove every at in 0..times.size {
      room_for(plan, totals, times[at], at, subquery) == rooms_before[at]
    }

    prove is_shared_by_rule(plan, totals, times, subquery)
  }

  times
}

// If the step is an InitPlan, this is the one that it's printed under.
fn init_plan_holder(step: Step) -> Size? {
  if step.role is :init_plan(_) { step.parent } else { none }
}

pub spec fn init_plan_total(plan: Plan, totals: [Micros], at: Int) -> Int {
  require 0 <= at < totals.size, totals.size == plan.steps.size

  if at > 0 and plan.steps[at].role is :init_plan(_) { Int(totals[at]) } else { 0 }
}

// The totals of the InitPlans that come before `end`.
pub spec fn init_plans_time(plan: Plan, totals: [Micros], end: Size) -> Int {
  require end <= totals.size, totals.size == plan.steps.size

  range_list(0, end).sum(at => init_plan_total(plan, totals, at))
}

// Only a reader waits for an InitPlan, and no longer than its room. If one has room to spare, none
// of the time is left over or went to a later turn. Only the InitPlan's parent gets what's left
// over.
pub spec fn is_shared_by_rule(
  plan: Plan,
  totals: [Micros],
  times: [List<SubqueryTime>],
  init_plan: Size,
) -> Bool {
  require init_plan < totals.size, times.size == totals.size == plan.steps.size

  every at in 0..times.size {
    (given, room) = (waited(times[at], init_plan), room_for(plan, totals, times[at], at, init_plan))
    (plan.steps[init_plan].parent == at or time_for(times[at], init_plan) == given)
      and if not is_reader(plan, at, init_plan) {
        given == 0
      } else {
        given == room
          or (given < room and every other in 0..times.size {
            other_room = room_for(plan, totals, times[other], other, init_plan)
            time_for(times[other], init_plan) == waited(times[other], init_plan)
              and if other_room < room or (other_room == room and at < other) {
                waited(times[other], init_plan) == 0
              }
          })
      }
  }
}

// A step's room once the InitPlans that come earlier in the report have been taken out.
spec fn room_for(
  plan: Plan,
  totals: [Micros],
  times: [SubqueryTime],
  at: Size,
  init_plan: Size,
) -> Int {
  require at < totals.size, totals.size == plan.steps.size

  max(0, totals[at] - time_under(plan, totals, at) - time_before(times, init_plan))
}

spec fn time_before(times: [SubqueryTime], init_plan: Size) -> Int {
  times.sum(it => if it.subquery < init_plan { Int(it.time) } else { 0 })
}

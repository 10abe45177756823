// A CTE makes its rows while its scans wait for them, so its time is counted in theirs.
import ../ctes { cte_of, find_scans }
import ../plan { Micros, Plan, ascending_has_no_repeats }
import ./subquery_time { SubqueryTime, comes_before, fits, take_from_waiters, time_for, time_in }

// For each step, what's taken out of it for CTEs. The rooms are those that the InitPlans left.
pub fn cte_times(plan: Plan, totals: [Micros], rooms: [Micros]) -> List<List<SubqueryTime>> {
  proved require totals.size == rooms.size == plan.steps.size
  claim result.size == plan.steps.size

  // Each CTE's whole total is taken out exactly once, and nothing else is.
  claim every at in 0..totals.size {
    result.sum(it => time_for(it, at)) == cte_total(plan, totals, at)
  }

  claim result.sum(it => time_in(it)) == ctes_time(plan, totals, totals.size)
  claim every at, listed in result { is_listed_by_rule(plan, listed, at) }
  claim every at in 0..totals.size { has_had_turn(plan, rooms, result, at) }

  // A scan never waits for longer than it has room for.
  claim every at, listed in result { wait_in(listed) <= rooms[at] and fits(listed, rooms[at]) }

  var times = List.filled(totals.size, List<SubqueryTime>())
  left_over = take_from_scans(plan, totals, rooms, edit times)

  // Unlike an InitPlan's, what's left over takes no room from a later CTE, so it's listed last.
  spec waits = times
  for cte, time in left_over {
    invariant times.sum(it => time_in(it)) == waits.sum(it => time_in(it)) + left_over[..cte].sum()
    invariant every at in 0..totals.size {
      times.sum(it => time_for(it, at))
        == waits.sum(it => time_for(it, at)) + if at < cte { Int(left_over[at]) } else { 0 }
    }

    invariant every at, listed in times {
      is_listed_by_rule(plan, listed, at)
        and wait_in(listed) == wait_in(waits[at])
        and fits(listed, rooms[at])
    }

    invariant every listed in times {
      every taken in listed {
        if taken.is_left_over {
          taken.subquery < cte and taken.time == left_over[taken.subquery]
        }
      }
    }

    if time > 0 and plan.steps[cte].parent is some(holder) {
      times[holder].push(SubqueryTime { subquery: cte, time, is_left_over: true })
    }
  }

  times
}

// Lists what each scan waited, and returns what's left over of each CTE.
fn take_from_scans(
  plan: Plan,
  totals: [Micros],
  rooms: [Micros],
  edit times: List<List<SubqueryTime>>,
) -> List<Micros> {
  proved require totals.size == rooms.size == times.size == plan.steps.size
  proved require every listed in times { listed.size == 0 }
  claim result.size == times.size == totals.size
  claim times.sum(it => time_in(it)) + result.sum() == ctes_time(plan, totals, totals.size)
  claim every at in 0..totals.size {
    times.sum(it => time_for(it, at)) + result[at] == cte_total(plan, totals, at)
  }

  claim every at, left in result { left <= cte_total(plan, totals, at) }
  claim every at in 0..totals.size { has_waited(plan, rooms, times, result, at) }

  scans = find_scans(plan)
  var rooms_left: List<Micros> = rooms, left_over = List<Micros>()
  for cte, step in plan.steps {
    invariant times.size == rooms_left.size == totals.size and left_over.size == cte
    invariant times.sum(it => time_in(it)) + left_over.sum() == ctes_time(plan, totals, cte)
    invariant every at in 0..totals.size {
      times.sum(it => time_for(it, at))
        == if at < cte { cte_total(plan, totals, at) - left_over[at] } else { 0 }
    }

    invariant every at in 0..totals.size { has_waited(plan, rooms, times, left_over, at) }
    invariant every at in 0..totals.size { times[at].size > 0 or rooms_left[at] == rooms[at] }

    proof ascending_has_no_repeats(scans[cte])
    left_over.push(
      if cte > 0 and step.role is :cte(_) {
        take_from_waiters(cte, totals[cte], scans[cte], edit rooms_left, edit times)
      } else {
        0
      }
    )
  }

  left_over
}

pub spec fn cte_total(plan: Plan, totals: [Micros], at: Int) -> Int {
  require 0 <= at < totals.size, totals.size == plan.steps.size

  if at > 0 and plan.steps[at].role is :cte(_) { Int(totals[at]) } else { 0 }
}

// The totals of the CTEs that come before `end`.
pub spec fn ctes_time(plan: Plan, totals: [Micros], end: Size) -> Int {
  require end <= totals.size, totals.size == plan.steps.size

  range_list(0, end).sum(at => cte_total(plan, totals, at))
}

// A scan's list begins with its CTE, even if it gave nothing. The rest is what's left over of the
// CTEs that are printed under the step, each once and in the report's order.
pub spec fn is_listed_by_rule(plan: Plan, listed: [SubqueryTime], at: Size) -> Bool {
  require at < plan.steps.size

  waits = if cte_of(plan, at) is none { 0 } else { 1 }
  listed.size >= waits and every place, taken in listed {
    if place < waits {
      not taken.is_left_over and taken.subquery == cte_of(plan, at)
    } else {
      taken.is_left_over
        and taken.time > 0
        and plan.steps.get(taken.subquery) is some(cte)
        and cte.role is :cte(_)
        and cte.parent == at
        and (place == waits or listed[place - 1].subquery < taken.subquery)
    }
  }
}

// What a step with this list waited for its CTE.
pub spec fn wait_in(listed: [SubqueryTime]) -> Int {
  if listed.size > 0 and not listed[0].is_left_over { Int(listed[0].time) } else { 0 }
}

// If a scan has room to spare, none of its CTE's time is left over or went to a later turn.
pub spec fn has_had_turn(
  plan: Plan,
  rooms: [Micros],
  times: [List<SubqueryTime>],
  scan: Size,
) -> Bool {
  require scan < plan.steps.size, rooms.size == times.size == plan.steps.size

  cte = cte_of(plan, scan) else return true
  wait_in(times[scan]) == rooms[scan]
    or (later_scans_gave_nothing(plan, rooms, times, scan) and every listed in times {
      every taken in listed { not taken.is_left_over or taken.subquery != cte }
    })
}

spec fn later_scans_gave_nothing(
  plan: Plan,
  rooms: [Micros],
  times: [List<SubqueryTime>],
  scan: Size,
) -> Bool {
  require scan < plan.steps.size, rooms.size == times.size == plan.steps.size

  every other in 0..times.size {
    if cte_of(plan, other) == cte_of(plan, scan) and comes_before(rooms, scan, other) {
      wait_in(times[other]) == 0
    }
  }
}

// A step's list once the CTEs that are in `left_over` have been taken out of their scans.
spec fn has_waited(
  plan: Plan,
  rooms: [Micros],
  times: [List<SubqueryTime>],
  left_over: [Micros],
  at: Size,
) -> Bool {
  require at < plan.steps.size, rooms.size == times.size == plan.steps.size

  cte = cte_of(plan, at) else return times[at].size == 0
  if cte >= left_over.size { return times[at].size == 0 }
  times[at] is [taken]
    and taken.subquery == cte
    and not taken.is_left_over
    and taken.time <= rooms[at]
    and (taken.time == rooms[at]
      or (left_over[cte] == 0 and later_scans_gave_nothing(plan, rooms, times, at)))
}

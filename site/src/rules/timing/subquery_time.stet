// An InitPlan or a CTE runs while some other step waits for it, so its time is counted in that
// step's. This has what the two kinds share. `totals` has each step's total, by the clock or as
// work.
import ../plan { Micros, Plan }

// The totals of a step's inputs and SubPlans. Its InitPlans and CTEs have rules of their own.
pub spec fn time_under(plan: Plan, totals: [Micros], at: Size) -> Int {
  require at < plan.steps.size, totals.size == plan.steps.size

  plan.children[at].sum(child => if plan.steps[child].role is :input | :sub_plan(_) {
    Int(totals[child])
  } else {
    0
  })
}

pub fn children_time(plan: Plan, totals: [Micros], at: Size) -> Micros {
  proved require at < plan.steps.size, totals.size == plan.steps.size
  claim result == time_under(plan, totals, at)

  plan.children[at].sum(child => if plan.steps[child].role.is_counted_elsewhere() {
    0
  } else {
    Int(totals[child])
  })
}

// What's taken out of a step for one InitPlan or CTE: as a step that waited for it, or as the step
// that it's printed under.
pub data SubqueryTime { subquery: Size, time: Micros, is_left_over: Bool }

pub spec fn time_in(times: [SubqueryTime]) -> Int { times.sum(it => Int(it.time)) }

pub fn add_up(times: [SubqueryTime]) -> Int {
  claim result == time_in(times)

  times.sum(it => Int(it.time))
}

// What each step can still give, once these times have been taken out of it.
pub fn find_rooms(plan: Plan, totals: [Micros], taken: [List<SubqueryTime>]) -> List<Micros> {
  proved require totals.size == taken.size == plan.steps.size
  claim result.size == totals.size
  claim every at, room in result {
    room == max(0, totals[at] - time_under(plan, totals, at) - time_in(taken[at]))
  }

  List.filled_by(totals.size, at => {
    Micros(max(0, Int(totals[at]) - children_time(plan, totals, at) - add_up(taken[at])))
  })
}

// Takes a subquery's total out of the steps that may have waited for it, and lists it for each of
// them, even if that gave nothing. The one with most room gives first, and none gives more than its
// room. This returns what they had no room for.
pub fn take_from_waiters(
  subquery: Size,
  total: Micros,
  waiters: [Size],
  edit rooms: List<Micros>,
  edit times: List<List<SubqueryTime>>,
) -> Micros {
  proved require times.size == rooms.size, every waiter in waiters { waiter < rooms.size }
  proved require every at: Size { waiters.count_of(at) <= 1 }
  claim times.size == rooms.size == old rooms.size
  claim times.sum(it => time_in(it)) + result == (old times).sum(it => time_in(it)) + total
  claim every other: Size {
    times.sum(it => time_for(it, other))
      == (old times).sum(it => time_for(it, other))
        + if other == subquery { total - result } else { 0 }
  }

  claim every at in 0..rooms.size {
    if waiters.has(at) {
      has_given(subquery, (old rooms)[at] - rooms[at], (old times)[at], times[at])
    } else {
      rooms[at] == (old rooms)[at] and times[at] == (old times)[at]
    }
  }

  claim every waiter in waiters {
    rooms[waiter] == 0
      or (result == 0 and every other in waiters {
        if comes_before(old rooms, waiter, other) { rooms[other] == (old rooms)[other] }
      })
  }

  var left = total
  order = waiters.sorted_by(at => (-Int(rooms[at]), at))
  prove every at: Size { order.has(at) == waiters.has(at) }
  prove every later in 0..order.size {
    every earlier in 0..later { comes_before(old rooms, order[earlier], order[later]) }
  }

  for done, waiter in order {
    // What has been listed and what's left come to the total.
    invariant times.sum(it => time_in(it)) + left == (old times).sum(it => time_in(it)) + total
    invariant every other: Size {
      times.sum(it => time_for(it, other))
        == (old times).sum(it => time_for(it, other))
          + if other == subquery { total - left } else { 0 }
    }

    invariant every at in 0..rooms.size {
      if order[..done].has(at) {
        has_given(subquery, (old rooms)[at] - rooms[at], (old times)[at], times[at])
      } else {
        rooms[at] == (old rooms)[at] and times[at] == (old times)[at]
      }
    }

    invariant every earlier in 0..done {
      rooms[order[earlier]] == 0
        or (left == 0 and every later in earlier + 1..order.size {
          rooms[order[later]] == (old rooms)[order[later]]
        })
    }

    time = min(rooms[waiter], left)
    times[waiter].push(SubqueryTime { subquery, time, is_left_over: false })
    rooms[waiter] -= time
    left -= time
  }

  left
}

pub spec fn has_given(
  subquery: Size,
  time: Int,
  before: [SubqueryTime],
  after: [SubqueryTime],
) -> Bool {
  taken = after.last() else return false
  after == before + [taken]
    and taken.subquery == subquery
    and taken.time == time
    and not taken.is_left_over
}

pub spec fn time_for(times: [SubqueryTime], subquery: Int) -> Int {
  times.sum(it => if it.subquery == subquery { Int(it.time) } else { 0 })
}

pub spec fn waited(times: [SubqueryTime], subquery: Size) -> Int {
  times.sum(it => if it.subquery == subquery and not it.is_left_over { Int(it.time) } else { 0 })
}

pub spec fn comes_before(rooms: [Micros], at: Size, other: Size) -> Bool {
  require at < rooms.size, other < rooms.size

  rooms[at] > rooms[other] or (rooms[at] == rooms[other] and at < other)
}

// A step waits for no longer than its room. Only time that's left over can come to more.
pub spec fn fits(times: [SubqueryTime], room: Int) -> Bool {
  times.any(it => it.is_left_over) or time_in(times) <= max(0, room)
}

// A CTE makes its rows while its scans wait for them, so its time is counted in theirs.
import ../ctes { cte_of, scanned_cte }
import ../plan { Micros, Plan }
import ./init_plan_time { init_plan_holder, init_plans_time }
import ./timing { SubqueryTime, time_in }

// A step's part in that. `waited` is what's taken out of it for the CTE that it scans. `passed_up`
// is what's taken out of its parent, which is its total less what its own scans waited. An InitPlan
// passes up nothing, since its time has already been taken out.
pub data Split { cte: Size?, waited: Micros, passed_up: Micros }

// The rooms are those that the InitPlans left.
pub fn split_times(plan: Plan, totals: [Micros], rooms: [Micros]) -> List<Split> {
  proved require totals.size == rooms.size == plan.steps.size
  claim are_totals_kept(result, plan, totals)
  claim every at in 0..result.size {
    result[at].waited <= rooms[at] and has_had_turn(result, rooms, at)
  }

  var splits = List.filled_by(plan.steps.size, at => Split {
    cte: scanned_cte(plan, at),
    waited: 0,
    passed_up: if init_plan_holder(plan.steps[at]) is none { totals[at] } else { 0 },
  })

  order = List.filled_by(splits.size, at => at).sorted_by(at => (-Int(rooms[at]), at))
  prove every at in 0..splits.size { order.has(at) }

  // The scans of all the CTEs take turns together, since no scan reads two.
  prove every later in 0..order.size {
    every earlier in 0..later { comes_before(rooms, order[earlier], order[later]) }
  }

  for done, scan in order {
    invariant are_totals_kept(splits, plan, totals)
    invariant every other, split in splits { split.waited <= rooms[other] }
    invariant every other in order[done..] { splits[other].waited == 0 }
    invariant every other in order[..done] { has_had_turn(splits, rooms, other) }

    cte = splits[scan].cte else continue
    time = min(rooms[scan], splits[cte].passed_up)
    splits[scan].waited = time
    splits[cte].passed_up -= time
  }

  splits
}

// Each step's whole total is taken out exactly once, unless it's an InitPlan.
pub spec fn are_totals_kept(splits: [Split], plan: Plan, totals: [Micros]) -> Bool {
  splits.size == plan.steps.size
    and totals.size == plan.steps.size
    and splits.sum(it => it.waited + it.passed_up) + init_plans_time(plan, totals, totals.size)
      == totals.sum(it => Int(it))
    and every at, split in splits {
      total = if init_plan_holder(plan.steps[at]) is none { totals[at] } else { 0 }
      split.cte == cte_of(plan, at)
        and (split.cte is not none or split.waited == 0)
        and split.passed_up + waited_for(splits, at) == total
        and ((at > 0 and plan.steps[at].role is :cte(_)) or split.passed_up == total)
    }
}

spec fn waited_for(splits: [Split], cte: Size) -> Int {
  splits.sum(split => if split.cte == cte { split.waited } else { 0 })
}

// If a scan has room to spare, none of its CTE's time is left over or went to a later turn.
spec fn has_had_turn(splits: [Split], rooms: [Micros], scan: Size) -> Bool {
  require scan < splits.size, splits.size == rooms.size

  cte = splits[scan].cte else return true
  if splits[scan].waited == rooms[scan] { return true }
  cte < splits.size and splits[cte].passed_up == 0 and every other, split in splits {
    if split.cte == cte and comes_before(rooms, scan, other) { split.waited == 0 }
  }
}

pub spec fn comes_before(rooms: [Micros], scan: Size, other: Size) -> Bool {
  require scan < rooms.size, other < rooms.size

  rooms[scan] > rooms[other] or (rooms[scan] == rooms[other] and scan < other)
}

pub fn cte_times(plan: Plan, splits: [Split], at: Size) -> List<SubqueryTime> {
  proved require splits.size == plan.steps.size, at < plan.steps.size
  spec waited = if splits[at].cte is none { 0 } else { Int(splits[at].waited) }
  claim every taken: SubqueryTime { result.has(taken) == is_taken_out(taken, plan, splits, at) }
  claim time_in(result) == waited + left_over_under(plan.children[at], plan, splits)
  claim result.any(it => it.is_left_over) or time_in(result) == waited

  var times = List<SubqueryTime>()
  if splits[at].cte is some(cte) {
    times.push(SubqueryTime { subquery: cte, time: splits[at].waited, is_left_over: false })
  }

  children = plan.children[at]
  for done, cte in children {
    invariant time_in(times) == waited + left_over_under(children[..done], plan, splits)
    invariant every taken: SubqueryTime {
      times.has(taken)
        == (is_taken_out(taken, plan, splits, at)
          and (not taken.is_left_over or children[..done].has(taken.subquery)))
    }

    if plan.steps[cte].role is :cte(_) and splits[cte].passed_up > 0 {
      times.push(SubqueryTime { subquery: cte, time: splits[cte].passed_up, is_left_over: true })
    }
  }

  times
}

pub spec fn left_over_under(children: [Size], plan: Plan, splits: [Split]) -> Int {
  require splits.size == plan.steps.size, every child in children { child < splits.size }

  children.sum(child => if plan.steps[child].role is :cte(_) {
    Int(splits[child].passed_up)
  } else {
    0
  })
}

pub spec fn is_taken_out(taken: SubqueryTime, plan: Plan, splits: [Split], at: Size) -> Bool {
  require at < plan.steps.size, splits.size == plan.steps.size

  if not taken.is_left_over {
    return taken.subquery == splits[at].cte and taken.time == splits[at].waited
  }

  plan.steps.get(taken.subquery) is some(cte)
    and cte.role is :cte(_)
    and cte.parent == at
    and taken.time == splits[taken.subquery].passed_up
    and taken.time > 0
}

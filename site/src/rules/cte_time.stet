// A CTE makes its rows while its scans wait for them, so its time is counted in theirs.
import ./ctes { cte_of, scanned_cte }
import ./plan { Micros, Plan }
import ./timing { children_time, time_under }

// A step's part in that. `waited` is what's taken out of it for the CTE that it scans. `passed_up`
// is what's taken out of its parent, which is its total less what its own scans waited.
pub data Split { cte: Size?, waited: Micros, passed_up: Micros }

pub fn split_times(plan: Plan, totals: [Micros]) -> List<Split> {
  proved require totals.size == plan.steps.size
  claim are_splits_of(result, plan, totals)

  var splits = List.filled_by(plan.steps.size, at => Split {
    cte: scanned_cte(plan, at),
    waited: 0,
    passed_up: totals[at],
  })

  rooms =
    List.filled_by(splits.size, at => { max(0, Int(totals[at]) - children_time(plan, totals, at)) })

  order = List.filled_by(splits.size, at => at).sorted_by(at => (-rooms[at], at))
  prove every at in 0..splits.size { order.has(at) }

  // The scans of all the CTEs take turns together, since no scan reads two.
  prove every later in 0..order.size {
    every earlier in 0..later { comes_before(plan, totals, order[earlier], order[later]) }
  }

  for done, scan in order {
    invariant are_totals_kept(splits, plan, totals)
    invariant every other in order[done..] { splits[other].waited == 0 }
    invariant every other in order[..done] { has_had_turn(splits, plan, totals, other) }

    cte = splits[scan].cte else continue
    time = min(rooms[scan], splits[cte].passed_up)
    splits[scan].waited = time
    splits[cte].passed_up -= time
  }

  splits
}

pub spec fn are_splits_of(splits: [Split], plan: Plan, totals: [Micros]) -> Bool {
  are_totals_kept(splits, plan, totals)
    and every at in 0..splits.size { has_had_turn(splits, plan, totals, at) }
}

// Each step's whole total is taken out exactly once, and no scan gives more than its room.
spec fn are_totals_kept(splits: [Split], plan: Plan, totals: [Micros]) -> Bool {
  splits.size == plan.steps.size
    and totals.size == plan.steps.size
    and splits.sum(it => it.waited + it.passed_up) == totals.sum(it => Int(it))
    and every at, split in splits {
      total = totals[at]
      split.cte == cte_of(plan, at)
        and split.waited <= (if split.cte is none { 0 } else { room(plan, totals, at) })
        and split.passed_up + waited_for(splits, at) == total
        and ((at > 0 and plan.steps[at].role is :cte(_)) or split.passed_up == total)
    }
}

spec fn room(plan: Plan, totals: [Micros], at: Size) -> Int {
  require at < plan.steps.size, totals.size == plan.steps.size

  max(0, totals[at] - time_under(plan, totals, at))
}

spec fn waited_for(splits: [Split], cte: Size) -> Int {
  splits.sum(split => if split.cte == cte { split.waited } else { 0 })
}

// If a scan has room to spare, none of its CTE's time is left over or went to a later turn.
spec fn has_had_turn(splits: [Split], plan: Plan, totals: [Micros], scan: Size) -> Bool {
  require scan < splits.size, splits.size == plan.steps.size, totals.size == plan.steps.size

  cte = splits[scan].cte else return true
  if splits[scan].waited == room(plan, totals, scan) { return true }
  cte < splits.size and splits[cte].passed_up == 0 and every other, split in splits {
    if split.cte == cte and comes_before(plan, totals, scan, other) { split.waited == 0 }
  }
}

spec fn comes_before(plan: Plan, totals: [Micros], scan: Size, other: Size) -> Bool {
  require scan < plan.steps.size, other < plan.steps.size, totals.size == plan.steps.size

  room(plan, totals, scan) > room(plan, totals, other)
    or (room(plan, totals, scan) == room(plan, totals, other) and scan < other)
}

// What's taken out of a step for one CTE: as its scan, or as the step that it's printed under.
pub data CteTime { cte: Size, time: Micros, is_left_over: Bool }

pub fn cte_times(plan: Plan, splits: [Split], at: Size) -> List<CteTime> {
  proved require splits.size == plan.steps.size, at < plan.steps.size
  spec waited = if splits[at].cte is none { 0 } else { Int(splits[at].waited) }
  claim every taken: CteTime { result.has(taken) == is_taken_out(taken, plan, splits, at) }
  claim result.sum(it => Int(it.time)) == waited + left_over_under(plan.children[at], plan, splits)
  claim result.any(it => it.is_left_over) or result.sum(it => Int(it.time)) == waited

  var times = List<CteTime>()
  if splits[at].cte is some(cte) {
    times.push(CteTime { cte, time: splits[at].waited, is_left_over: false })
  }

  children = plan.children[at]
  for done, cte in children {
    invariant times.sum(it => Int(it.time))
      == waited + left_over_under(children[..done], plan, splits)
    invariant every taken: CteTime {
      times.has(taken)
        == (is_taken_out(taken, plan, splits, at)
          and (not taken.is_left_over or children[..done].has(taken.cte)))
    }

    if plan.steps[cte].role is :cte(_) and splits[cte].passed_up > 0 {
      times.push(CteTime { cte, time: splits[cte].passed_up, is_left_over: true })
    }
  }

  times
}

pub spec fn left_over_under(children: [Size], plan: Plan, splits: [Split]) -> Int {
  require splits.size == plan.steps.size, every child in children { child < splits.size }

  children.sum(child => if plan.steps[child].role is :cte(_) {
    Int(splits[child].passed_up)
  } else {
    0
  })
}

pub spec fn is_taken_out(taken: CteTime, plan: Plan, splits: [Split], at: Size) -> Bool {
  require at < plan.steps.size, splits.size == plan.steps.size

  if not taken.is_left_over {
    return taken.cte == splits[at].cte and taken.time == splits[at].waited
  }

  plan.steps.get(taken.cte) is some(cte)
    and cte.role is :cte(_)
    and cte.parent == at
    and taken.time == splits[taken.cte].passed_up
    and taken.time > 0
}

// Lemmas for the claims in init_plan_time.stet.
part of init_plan_time

// A step's list after an InitPlan's turn, in which it waited so long, and was left so much.
spec fn is_after_turn(
  before: [SubqueryTime],
  after: [SubqueryTime],
  turn: Size,
  time: Int,
  left: Int,
) -> Bool {
  waited(after, turn) == time
    and time_for(after, turn) == time + left
    and time_before(after, turn) == time_in(before)
    and every earlier in 0..turn {
      waited(after, earlier) == waited(before, earlier)
        and time_for(after, earlier) == time_for(before, earlier)
        and time_before(after, earlier) == time_before(before, earlier)
    }
}

proof fn turn_is_listed(
  before: [SubqueryTime],
  middle: [SubqueryTime],
  after: [SubqueryTime],
  turn: Size,
  time: Int,
  left: Micros,
) {
  require every taken in before { taken.subquery < turn }
  require has_given(turn, time, before, middle) or (middle == before and time == 0)
  require after
    == if left > 0 {
      middle + [SubqueryTime { subquery: turn, time: left, is_left_over: true }]
    } else {
      middle
    }

  claim is_after_turn(before, after, turn, time, left)

  prove waited(before, turn) == 0 and time_for(before, turn) == 0
  prove time_before(before, turn) == time_in(before)
}

// A later InitPlan's turn changes nothing that the rule says of this one.
proof fn stays_shared(
  plan: Plan,
  totals: [Micros],
  before: [List<SubqueryTime>],
  after: [List<SubqueryTime>],
  init_plan: Size,
) {
  require init_plan < totals.size, before.size == after.size == totals.size == plan.steps.size
  require is_shared_by_rule(plan, totals, before, init_plan)
  require every at in 0..after.size {
    waited(after[at], init_plan) == waited(before[at], init_plan)
      and time_for(after[at], init_plan) == time_for(before[at], init_plan)
      and time_before(after[at], init_plan) == time_before(before[at], init_plan)
  }

  claim is_shared_by_rule(plan, totals, after, init_plan)
}

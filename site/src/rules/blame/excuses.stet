// Finds the steps whose row counts can differ from a perfectly good estimate. An estimate is of all
// the rows that a step has to give, but the count is of those that it was asked for.
import ../ctes { askers_are_higher, askers_first, depth, find_scans, reads }
import ../plan { Plan, Step, is_ascending }
import ../titles { plain_operation }

part proofs/excuses

pub type Excuse = stopped(by: Size) | reread | uncounted

pub fn find_excuses(plan: Plan) -> List<Excuse?> {
  claim result.size == plan.steps.size

  // A step has an excuse just when one is warranted.
  claim every at in 0..result.size {
    match result[at] {
      some(excuse) => is_warranted(excuse, plan, at)
      none => every excuse: Excuse { not is_warranted(excuse, plan, at) }
    }
  }

  // Only being read again excuses too many rows.
  claim every at, step in plan.steps {
    if step.actual_rows() > step.expected_rows() { result[at] is none | some(:reread) }
  }

  // A CTE is only called stopped if a scan of it ran, and every one that ran was stopped. So no
  // scan is left to answer for the rows that its CTE was let off.
  claim every cte, step in plan.steps {
    if step.role is :cte(_) and result[cte] is some(:stopped(_)) {
      (any scan in 0..result.size { reads(plan, scan, cte) }) and every scan in 0..result.size {
        if reads(plan, scan, cte) {
          was_stopped(plan, scan) and (result[scan] is not none or not fell_short(plan.steps[scan]))
        }
      }
    }
  }

  // A CTE that changes a table is always run to its end.
  claim every cte, step in plan.steps {
    if step.role is :cte(_)
        and plain_operation(step.title) is "Insert" | "Update" | "Delete" | "Merge" {
      not was_stopped(plan, cte) and result[cte] is not some(:stopped(_))
    }
  }

  // No other CTE that found something answers for the rows that none of its scans asked for.
  claim every cte, step in plan.steps {
    if fell_short(step)
        and not changes_table(step)
        and step.rows_per_loop() > 0.0
        and (any scan in 0..result.size { reads(plan, scan, cte) })
        and every scan in 0..result.size {
          if reads(plan, scan, cte) { result[scan] is some(:stopped(_)) }
        } {
      result[cte] is not none
    }
  } by {
    stopped_with_scans(plan, cte)
  }

  stoppers = find_stoppers(plan)
  List.filled_by(plan.steps.size, at => excuse_for(plan, at, stoppers[at]))
}

spec fn is_warranted(excuse: Excuse, plan: Plan, at: Size) -> Bool {
  require at < plan.steps.size

  step = plan.steps[at]
  match excuse {
    :stopped(by) => fell_short(step) and is_stopped_by(plan, at, by)
    :reread => step.title is "Sort" | "Materialize"
      and step.parent is some(parent)
      and is_merge_join(plan.steps[parent])
      and plan.inputs(at).first() is some(input)
      and step.rows_per_loop() > plan.steps[input].rows_per_loop()
    :uncounted => step.actual_rows() == 0.0
      and plain_operation(step.title) is "BitmapAnd" | "BitmapOr" | "Insert" | "Update" | "Delete"
        | "Merge"
  }
}

spec fn fell_short(step: Step) -> Bool { step.actual_rows() < step.expected_rows() }

spec fn was_stopped(plan: Plan, at: Size) -> Bool {
  require at < plan.steps.size

  any by: Size { is_stopped_by(plan, at, by) }
}

// A stop passes down the tree. It doesn't reach a step that found nothing, or one that its parent
// had finished with. A CTE takes it from its scans, and not from the step that it's printed under.
spec fn is_stopped_by(plan: Plan, at: Size, by: Size) -> Bool {
  require at < plan.steps.size
  claim if result { by < plan.steps.size and depth(plan, by) < depth(plan, at) }
  claim if result {
    by < at or any step in plan.steps { step.role is :cte(_) }
  }

  decreases depth(plan, at)

  proof askers_are_higher(plan, at)

  step = plan.steps[at]
  if step.loops() == 1 and step.rows_per_loop() == 0.0 { return false }
  if step.role is :cte(_) {
    if plain_operation(step.title) is "Insert" | "Update" | "Delete" | "Merge" { return false }
    return (any first: Size {
      reads_first(plan, first, at) and is_stopped_by(plan, first, by)
    })
      and every scan: Size {
        if reads(plan, scan, at) {
          any other: Size { is_stopped_by(plan, scan, other) }
        }
      }
  }

  parent = step.parent else return false
  if parent == by { return may_stop(plan, parent, at) }
  not is_out_of_reach(plan, parent, at) and is_stopped_by(plan, parent, by)
}

// These are all the ways in which a stop fails to pass from a step to its child.
spec fn is_out_of_reach(plan: Plan, parent: Size, child: Size) -> Bool {
  require parent < plan.steps.size, child < plan.steps.size

  (above, below) = (plan.steps[parent], plan.steps[child])
  reads_all_first = plain_operation(above.title) is "Sort" | "Hash" | "Aggregate" | "HashAggregate"
    | "HashSetOp" | "Bitmap Heap Scan"
  window_read_ahead = plain_operation(above.title) is "WindowAgg"
    and below.rows_per_loop() > above.rows_per_loop()
    and any detail in above.details {
      detail.starts_with("Window: ") and detail.ends_with(" AS ()")
    }

  groups_all_first = plain_operation(above.title) is "MixedAggregate"
    and any at, detail in above.details {
      detail == "Group Key: ()"
        and every earlier in 0..at { not above.details[earlier].starts_with("Group Key:") }
    }

  went_on = above.title == "Append"
    and not appears_at(below.title, "Async ", 0)
    and any later in child + 1..plan.steps.size {
      plan.steps[later].parent == parent
        and plan.steps[later].role == :input
        and plan.steps[later].loops() == above.loops()
    }

  seldom_matched = above.title == "Nested Loop"
    and plan.inputs(parent).last() == child
    and F64(below.loops()) >= 2.0 * max(above.actual_rows(), F64(above.loops()))
  below.role != :input
    or reads_all_first
    or window_read_ahead
    or groups_all_first
    or went_on
    or seldom_matched
}

spec fn reads_first(plan: Plan, scan: Size, cte: Size) -> Bool {
  reads(plan, scan, cte) and every earlier in 0..scan { not reads(plan, earlier, cte) }
}

// These are all the ways in which a stop begins.
spec fn may_stop(plan: Plan, parent: Size, child: Size) -> Bool {
  require parent < plan.steps.size, child < plan.steps.size

  (above, below) = (plan.steps[parent], plan.steps[child])
  (operation, inputs) = (plain_operation(above.title), plan.inputs(parent))
  gave_one_row = below.rows_per_loop() <= 1.0
  if below.run is none { return false }
  if below.role is :sub_plan(_) | :init_plan(_) { return gave_one_row }
  if is_merge_join(above) {
    keeps_outer = above.title is "Merge Left Join" | "Merge Anti Join" | "Merge Full Join"
    keeps_inner = above.title is "Merge Right Join" | "Merge Right Anti Join" | "Merge Full Join"
    is_kept = if inputs.first() == child { keeps_outer } else { keeps_inner }
    return not is_kept and above.actual_rows() * 2.0 > above.expected_rows()
  }

  is_limited = operation is "Limit"
    and (above.actual_rows() >= above.expected_rows()
      or (above.loops() > 1 and above.actual_rows() * 2.0 > above.expected_rows()))
  needs_one_match =
    operation is "Nested Loop Semi Join" | "Nested Loop Anti Join" and inputs.last() == child
  has_nothing_to_match = operation is "Hash Join" | "Hash Semi Join" | "Hash Right Join"
      | "Hash Right Semi Join" | "Hash Right Anti Join"
    and inputs is [outer, hash]
    and outer == child
    and plan.steps[hash].run?.rows_per_loop == 0.0
  is_limited or (gave_one_row and (needs_one_match or has_nothing_to_match))
}

fn excuse_for(plan: Plan, at: Size, stopper: Size?) -> Excuse? {
  step = plan.steps[at]
  if is_uncounted(step) { return :uncounted }
  if is_reread(plan, at) { return :reread }

  // Being stopped can't explain having too many rows.
  if step.actual_rows() >= step.expected_rows() { return none }
  :stopped(try stopper)
}

// These report no rows, however many they handled.
fn is_uncounted(step: Step) -> Bool {
  step.actual_rows() == 0.0
    and (plain_operation(step.title) is "BitmapAnd" | "BitmapOr" or changes_table(step))
}

fn changes_table(step: Step) -> Bool {
  plain_operation(step.title) is "Insert" | "Update" | "Delete" | "Merge"
}

// A merge join goes back over its inner rows for each repeated key, and they're counted each time.
// This compares single loops, since a step that stores its input runs that once for all of them.
fn is_reread(plan: Plan, at: Size) -> Bool {
  step = plan.steps[at]
  parent = step.parent else return false
  input = plan.inputs(at).first() else return false
  is_merge_join(plan.steps[parent])
    and step.title is "Sort" | "Materialize"
    and step.rows_per_loop() > plan.steps[input].rows_per_loop()
}

fn is_merge_join(step: Step) -> Bool {
  claim result
    == (appears_at(step.title, "Merge", 0) and appears_at(step.title, "Join", step.title.size - 4))

  step.title.starts_with("Merge") and step.title.ends_with("Join")
}

// For each step, the one that seems to have stopped asking for its rows.
fn find_stoppers(plan: Plan) -> List<Size?> {
  claim result.size == plan.steps.size
  claim every at, stopper in result { is_stopper(stopper, plan, at) }

  (scans, order, latest) = (find_scans(plan), askers_first(plan), latest_inputs(plan))
  var stoppers = List<Size?>.filled(plan.steps.size, none)
  for done, at in order {
    invariant every other in order[..done] { is_stopper(stoppers[other], plan, other) }

    step = plan.steps[at]
    stopper: Size? = match step.parent {
      _ if found_nothing(step) => none
      _ if step.role is :cte(_) =>
        stopper_of_cte(plan, at, those_that_ran(plan, scans[at]), stoppers)
      some(parent) if stops_child(plan, parent, at) => parent
      some(parent)
        if stoppers[parent] is some(by) and not has_finished(plan, parent, at, latest[parent]) => by
      else => none
    }

    prove is_stopper(stopper, plan, at)
    stoppers[at] = stopper
  }

  stoppers
}

fn those_that_ran(plan: Plan, steps: [Size]) -> List<Size> {
  proved require is_ascending(steps), every at in steps { at < plan.steps.size }
  claim is_ascending(result)
  claim every at: Size {
    result.has(at) == (steps.has(at) and plan.steps[at].run is not none)
  }

  steps.filter(at => plan.steps[at].run is not none)
}

// A CTE makes as many rows as the scan that reads furthest asks for, so one that wasn't stopped
// takes them all. One that changes a table is run to its end, whatever they ask for.
fn stopper_of_cte(plan: Plan, cte: Size, scans: [Size], stoppers: [Size?]) -> Size? {
  proved require cte < plan.steps.size, stoppers.size == plan.steps.size
  proved require plan.steps[cte].role is :cte(_), not found_nothing(plan.steps[cte])
  proved require is_ascending(scans), every scan: Size { scans.has(scan) == reads(plan, scan, cte) }
  proved require every scan in scans { is_stopper(stoppers[scan], plan, scan) }
  claim is_stopper(result, plan, cte)

  if changes_table(plan.steps[cte]) or scans.any(scan => stoppers[scan] is none) { return none }
  first = try scans.first()
  prove reads_first(plan, first, cte)
  stoppers[first]
}

spec fn is_stopper(stopper: Size?, plan: Plan, at: Size) -> Bool {
  require at < plan.steps.size

  match stopper {
    some(by) => is_stopped_by(plan, at, by)
    none => not was_stopped(plan, at)
  }
}

// If its only loop gave nothing, it must have looked at everything.
fn found_nothing(step: Step) -> Bool {
  step.run is some(run) and run.loops == 1 and run.rows_per_loop == 0.0
}

// For each step, the last of its inputs that ran as often as it did.
fn latest_inputs(plan: Plan) -> List<Size?> {
  claim result.size == plan.steps.size
  claim every at, latest in result { is_latest_input(latest, plan, at) }

  List.filled_by(plan.steps.size, at => {
    plan.inputs(at).last_where(input => plan.steps[input].loops() == plan.steps[at].loops())
  })
}

spec fn is_latest_input(latest: Size?, plan: Plan, parent: Size) -> Bool {
  require parent < plan.steps.size

  (if latest is some(at) { keeps_pace(plan, parent, at) }) and every at: Size {
    if keeps_pace(plan, parent, at) { latest is some(last) and at <= last }
  }
}

spec fn keeps_pace(plan: Plan, parent: Size, at: Size) -> Bool {
  require parent < plan.steps.size

  plan.steps.get(at) is some(step)
    and step.parent == parent
    and step.role == :input
    and step.loops() == plan.steps[parent].loops()
}

// Whether a step that was stopped had already got all that it wanted from this child.
fn has_finished(plan: Plan, parent: Size, child: Size, latest_input: Size?) -> Bool {
  proved require parent < plan.steps.size, is_latest_input(latest_input, plan, parent)
  claim result == is_out_of_reach(plan, parent, child)

  (above, below) = (plan.steps[parent], plan.steps[child])

  // A subquery answers a condition, which is never left half worked out.
  if below.role != :input { return true }
  match above.title {
    // An Append takes its inputs in turn, apart from those that run in the background.
    "Append" =>
      not below.title.starts_with("Async ") and latest_input is some(later) and later > child
    // A loop is only cut short after a match. If half had none, that can't explain a bad miss.
    "Nested Loop" => plan.inputs(parent).last() == child
      and F64(below.loops()) >= 2.0 * max(above.actual_rows(), F64(above.loops()))
    else => reads_everything_first(above, below)
  }
}

fn reads_everything_first(step: Step, input: Step) -> Bool {
  match plain_operation(step.title) {
    "Sort" | "Hash" | "Aggregate" | "HashAggregate" | "HashSetOp" | "Bitmap Heap Scan" => true
    // `row_number() OVER ()` has the same window as a count, but only reads the rows that it gives.
    "WindowAgg" => input.rows_per_loop() > step.rows_per_loop()
      and step.details.any(detail => detail.starts_with("Window: ") and detail.ends_with(" AS ()"))
    // Its first sorted group comes out before any hashed one, and `()` is a group of every row.
    "MixedAggregate" =>
      step.details.first_where(detail => detail.starts_with("Group Key:")) == "Group Key: ()"
    else => false
  }
}

// A report never says this outright, so it's judged by the operation and by what it got.
fn stops_child(plan: Plan, parent: Size, child: Size) -> Bool {
  claim result == may_stop(plan, parent, child)

  (above, below) = (plan.steps[parent], plan.steps[child])
  run = below.run else return false
  gave_one_row = run.rows_per_loop <= 1.0

  // One row answers an EXISTS.
  if below.role is :sub_plan(_) | :init_plan(_) { return gave_one_row }

  // A merge join ends with its shorter input. That's no excuse if the join fell short too.
  if is_merge_join(above) {
    return gave_over_half(above)
      and not gives_unmatched_rows(above.title, plan.inputs(parent).first() == child)
  }

  match plain_operation(above.title) {
    // One that runs for each group is seldom full for all of them.
    "Limit" =>
      above.actual_rows() >= above.expected_rows() or (above.loops() > 1 and gave_over_half(above))
    "Nested Loop Semi Join" | "Nested Loop Anti Join" =>
      gave_one_row and plan.inputs(parent).last() == child
    "Hash Join" | "Hash Semi Join" | "Hash Right Join" | "Hash Right Semi Join"
      | "Hash Right Anti Join" => gave_one_row and probes_empty_hash(plan, parent, child)
    else => false
  }
}

fn gave_over_half(step: Step) -> Bool { step.actual_rows() * 2.0 > step.expected_rows() }

// To give the rows of an input that have no match, a join has to read it to its end.
fn gives_unmatched_rows(merge_join: Str, is_outer: Bool) -> Bool {
  match merge_join {
    "Merge Full Join" => true
    "Merge Left Join" | "Merge Anti Join" => is_outer
    "Merge Right Join" | "Merge Right Anti Join" => not is_outer
    else => false
  }
}

// A hash join gives up on its outer input once it finds that there's nothing to match.
fn probes_empty_hash(plan: Plan, join: Size, child: Size) -> Bool {
  [outer, hash] = plan.inputs(join) else return false
  child == outer and plan.steps[hash].run?.rows_per_loop == 0.0
}

// Lemmas for the claims in excuses.stet.
part of excuses

// If any scan ran, one of them is the first.
proof fn stopped_with_scans(plan: Plan, cte: Size) {
  require cte < plan.steps.size, plan.steps[cte].rows_per_loop() > 0.0
  require not changes_table(plan.steps[cte])
  require any scan in 0..plan.steps.size { reads(plan, scan, cte) }
  require every scan: Size {
    if reads(plan, scan, cte) { was_stopped(plan, scan) }
  }

  claim was_stopped(plan, cte)

  scans = range_list(0, plan.steps.size)
  prove every scan in 0..plan.steps.size { scans[scan] == scan }
  if scans.find_where(scan => reads(plan, scan, cte)) is some(first) {
    prove reads_first(plan, first, cte)
    prove every by: Size {
      if is_stopped_by(plan, first, by) { is_stopped_by(plan, cte, by) }
    }
  }
}

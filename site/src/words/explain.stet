// Says in sentences why a step got its verdict, and what to make of its time.
import ../rules/analysis { Analysis, Finding }
import ../rules/blame/blame { Miss }
import ../rules/blame/excuses { Excuse }
import ../rules/timing/subquery_time { add_up }
import ../rules/titles { is_gather }
import ./amounts { exact_time, times }
import ./labels { children_label, subquery_kinds }

pub fn explain_estimate(analysis: Analysis, finding: Finding) -> Text {
  estimate = finding.estimate
  if estimate.excuse is some(excuse) { return explain_excuse(excuse) }
  miss =
    estimate.miss else return "This step never ran, so its estimate wasn't tested and isn't blamed."
  (carried, own) = (times(estimate.carried), times(estimate.own_factor()))
  cause = match estimate.verdict {
    :never_ran | :excused | :sound => return explain_sound(finding, analysis.tolerance)
    :starts if estimate.carried < 1.1 =>
      "Nothing that feeds it accounts for that, so the error starts here."
    :starts => "Its inputs account for only {carried}, so an error of {own} starts here."
    :worsens => "It inherited {carried} of that, and adds {own} of its own."
    :adds_up if estimate.is_starved =>
      "An input gave none either. That was a small miss there, and becomes a bad one here."
    :adds_up =>
      "No one error is that large, but {carried} from its inputs and {own} of its own multiply."
    :inherits if estimate.is_starved => "An input gave none either, so it only passes the error on."
    :inherits if estimate.own_factor() < 1.1 =>
      "Its inputs were already that far off, so it only passes the error on."
    :inherits => "It inherited {carried} of that, and adds only {own}."
  }

  "{describe(miss)} {cause}"
}

fn describe(miss: Miss) -> Text {
  if miss.is_empty {
    return "It gave no rows, which counts as {times(miss.factor)} fewer than expected."
  }

  "It gave {times(miss.factor)} {miss.direction.name} rows than expected."
}

fn explain_sound(finding: Finding, tolerance: F64) -> Text {
  is_under_one = finding.step.actual_rows() < F64(finding.step.loops())
  aside = if is_under_one {
    " Less than a row a loop counts as one, which is the least that a planner expects."
  } else {
    ""
  }

  "Its estimate is off by less than {times(tolerance)}.{aside}"
}

fn explain_excuse(excuse: Excuse) -> Text {
  match excuse {
    :stopped(by) => "Step {by + 1} seems to have stopped asking for rows. The estimate is of all that there were, so it isn't blamed."
    :reread => "The merge join above reads some of its rows again, and each reading is counted, so it isn't blamed."
    :uncounted => "This kind of step reports no rows, however many it handled, so it isn't blamed."
  }
}

// A warning to go with a step's time, if it needs one.
pub fn explain_time(analysis: Analysis, finding: Finding) -> Text? {
  if finding.time.cost is :discrepancy(excess) {
    return "{describe_excess(analysis, finding, exact_time(excess))}, so its own time can't be known. {likely_cause(analysis, finding, excess)}"
  }

  var warnings = List<Text>()
  if finding.time.processes.are_several() {
    warnings.push(match analysis.basis {
      :clock => "Its processes ran at once, and this guesses that they shared the work evenly."
      :work => "This adds up the time of workers that ran at once, so it can be more than the clock showed."
    })
  }

  if finding.time.init_plan_times.any(taken => not taken.is_left_over) {
    warnings.push(
      "An InitPlan's time is taken out of the steps that read its result, or their Gather. If there are several, each one's part is a guess."
    )
  }

  if finding.time.cte_times.any(taken => not taken.is_left_over) {
    warnings.push(
      "A CTE's time is taken out of its scans. If it has several, each one's part is a guess."
    )
  }

  if warnings.is_empty() { none } else { warnings.join(" ") }
}

pub fn describe_excess(analysis: Analysis, finding: Finding, excess: Str) -> Text {
  (plan, counted) = (analysis.report.plan, counted_in(analysis, finding))
  kinds = subquery_kinds(plan, counted)
  aside: Text = if not kinds.is_empty() {
    ", with the {kinds.join(" and ")} time that's counted here,"
  } else {
    children_label(plan, finding.at).map(label => ", {label},") else ""
  }

  // A time that's been divided isn't what the report says.
  if analysis.is_divided(finding.at) or counted.any(at => analysis.is_divided(at)) {
    return "By the clock, its children{aside} take {excess} more than it does"
  }

  "Its children{aside} report {excess} more than it does"
}

// The steps whose time, or a part of it, is taken out of this one's.
fn counted_in(analysis: Analysis, finding: Finding) -> List<Size> {
  plan = analysis.report.plan
  plan.children[finding.at].filter(child => not plan.steps[child].role.is_counted_elsewhere())
    + finding.time.subquery_times().filter(taken => taken.time > 0).map(taken => taken.subquery)
}

fn likely_cause(analysis: Analysis, finding: Finding, excess: Int) -> Text {
  plan = analysis.report.plan
  left_over = finding.time.subquery_times().filter(taken => taken.is_left_over)
  if is_within_rounding(analysis, finding, excess) {
    "Times per loop are rounded to 0.001 ms, which is enough to explain it."
  } else if excess <= add_up(left_over) and left_over.max_by(it => it.time) is some(largest) {
    explain_left_over(analysis, largest.subquery)
  } else if has_workers(analysis, finding.at) {
    match analysis.basis {
      :clock => "Its workers may have gone on running while it wasn't being asked for rows."
      :work => "Its workers ran at once, and their times are added up."
    }
  } else if plan.children[finding.at].any(child => plan.steps[child].role is :sub_plan(_)) {
    "A SubPlan's time is also counted in the step that uses its result, so it may be here twice."
  } else {
    "Check that the report is whole, and that its indents are intact."
  }
}

fn explain_left_over(analysis: Analysis, subquery: Size) -> Text {
  if analysis.findings[subquery].step.role is :cte(_) {
    return "The CTE took longer than its scans had room for, as when it goes on changing a table after they end."
  }

  readers = analysis.findings.filter(finding => {
    finding.time.init_plan_times.any(taken => taken.subquery == subquery and not taken.is_left_over)
  })

  if readers.is_empty() {
    "An InitPlan's time is also counted in the step that reads its result. The report doesn't show which that is, so it may be here twice."
  } else if analysis.basis == :work and readers.any(reader => has_workers(analysis, reader.at)) {
    "The Gather that reads the InitPlan had too little room for it, since its workers' times are added up."
  } else {
    "The InitPlan took longer than the steps that read it had room for."
  }
}

fn has_workers(analysis: Analysis, at: Size) -> Bool {
  plan = analysis.report.plan
  is_gather(plan.steps[at].title)
    and plan.inputs(at).any(input => analysis.findings[input].time.processes.are_several())
}

fn is_within_rounding(analysis: Analysis, finding: Finding, excess: Int) -> Bool {
  most =
    rounding(analysis, finding.at) + counted_in(analysis, finding).sum(at => rounding(analysis, at))

  // Dividing the step's own work rounds it down once more.
  F64(excess) <= if analysis.is_divided(finding.at) { most.ceil() } else { most }
}

// Each loop's time may have been rounded by half a microsecond, which is divided as the time is.
fn rounding(analysis: Analysis, at: Size) -> F64 {
  finding = analysis.findings[at]
  in_work = F64(finding.step.loops()) / 2.0
  if not analysis.is_divided(at) { return in_work }
  in_work * F64(finding.time.processes.gather_loops) / F64(finding.time.processes.input_loops)
}

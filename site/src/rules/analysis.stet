// Puts together all that the page knows about a report.
import ./blame/blame { Tolerance }
import ./blame/estimates {
  Assessment, assess, has_error, is_accounted_for, is_judged, is_origin, origins,
  sources_lead_to_origins,
}
import ./blame/excuses { find_excuses }
import ./discards { is_wasteful }
import ./plan { Micros, Plan, Step, is_ascending }
import ./reading/report { Report }
import ./timing/cte_time { cte_times }
import ./timing/init_plan_time { init_plan_times }
import ./timing/processes { Basis, Processes, count_processes, is_total, processes_of, total_time }
import ./timing/subquery_time {
  SubqueryTime, children_time, find_rooms, fits, time_for, time_in, time_under,
}
import ./timing/timing { Cost, costs, is_cost_of, rank }

// One step, and what was found out about it.
pub data Finding {
  key at: Size,
  step: Step,
  processes: Processes,
  // These times are by the clock or as work, whichever was asked for.
  total: Micros,
  children_time: Micros,
  cost: Cost,
  init_plan_times: List<SubqueryTime>,
  cte_times: List<SubqueryTime>,
  // Its part of all the steps' own time, from 0 to 1. A share of the root's time could be more than
  // the whole, if there's a discrepancy.
  share: F64,
  // Over all its loops.
  discarded_rows: F64,
  estimate: Assessment,
  // The blamed steps whose errors reach this one, and the steps that this one's error reaches.
  origins: List<Size>,
  heirs: List<Size> = [],
}

pub fn Finding.subquery_times(self) -> List<SubqueryTime> { @init_plan_times + @cte_times }

fn Finding.is_wasteful(self) -> Bool {
  claim result == (@discarded_rows >= 1000.0 and @discarded_rows >= 9.0 * @step.actual_rows())

  is_wasteful(@discarded_rows, @step.actual_rows())
}

pub data Analysis {
  report: Report,
  tolerance: Tolerance,
  basis: Basis,
  findings: List<Finding>,
  ranking: List<Int>,
}

pub fn analyze(report: Report, tolerance: Tolerance, basis: Basis) -> Analysis {
  spec steps = report.plan.steps
  claim identical(result.report, report)
    and identical(result.tolerance, tolerance)
    and result.basis == basis
  claim result.findings.size == steps.size
  claim every at in 0..steps.size { identical(result.findings[at].step, steps[at]) }
  claim every at in 0..steps.size {
    finding = result.findings[at]
    finding.at == at and if steps[at].run is none { not finding.estimate.verdict.is_blamed }
  }

  // Each step has the verdict that the rules give it, at the tolerance that was asked for.
  spec all_excuses = find_excuses(report.plan)
  claim every at in 0..steps.size {
    estimate = result.findings[at].estimate
    is_judged(estimate, report.plan, all_excuses, at, tolerance)
      and is_accounted_for(estimate, report.plan, all_excuses, at, tolerance)
  }

  // A step's origins are the blamed steps whose errors reach it, and each has it as an heir.
  spec judged = result.findings.map(finding => finding.estimate)
  claim identical(judged, assess(report.plan, tolerance))
  claim every at, finding in result.findings {
    every origin: Size { finding.origins.has(origin) == is_origin(judged, origin, at) }
  }

  claim every at, finding in result.findings {
    every heir: Size {
      finding.heirs.has(heir) == (heir < steps.size and result.findings[heir].origins.has(at))
    }
  }

  claim every finding in result.findings {
    is_ascending(finding.origins) and is_ascending(finding.heirs)
  }

  // Every inherited error leads back to a step that's blamed for it.
  claim every finding in result.findings {
    (finding.estimate.verdict is :inherits | :worsens) == (finding.origins.size > 0)
  }

  // So if any bad estimate has no excuse, some step is blamed.
  claim every at in 0..steps.size {
    if has_error(report.plan, all_excuses, at, tolerance) {
      any finding in result.findings { finding.estimate.verdict.is_blamed }
    }
  }

  // A step that never ran is never named as an origin.
  claim every finding in result.findings {
    every origin in finding.origins { origin < steps.size and steps[origin].run is not none }
  }

  claim every at, finding in result.findings {
    finding.processes == processes_of(report.plan, at)
      and is_total(finding.total, steps[at], finding.processes, basis)
  }

  spec all_totals = result.findings.map(finding => finding.total)
  spec all_init_times = init_plan_times(report.plan, all_totals)
  claim identical(result.findings.map(finding => finding.init_plan_times), all_init_times)

  // An InitPlan's whole total is taken out exactly once.
  claim every at in 1..steps.size {
    if steps[at].role is :init_plan(_) {
      result.findings.sum(it => time_for(it.init_plan_times, at)) == result.findings[at].total
    }
  }

  spec all_cte_times =
    cte_times(report.plan, all_totals, find_rooms(report.plan, all_totals, all_init_times))
  claim identical(result.findings.map(finding => finding.cte_times), all_cte_times)
  claim every at, finding in result.findings {
    finding.children_time == time_under(report.plan, all_totals, at)
      and is_cost_of(
        finding.cost,
        finding.total,
        finding.children_time + time_in(finding.init_plan_times) + time_in(finding.cte_times),
      )
  }

  claim result.findings.sum(it => it.cost.own_time() - it.cost.excess()) == steps[0].work()

  // The sums that are shown for a step add up.
  claim every finding in result.findings {
    finding.cost.own_time() - finding.cost.excess()
      == finding.total
        - finding.children_time
        - time_in(finding.init_plan_times)
        - time_in(finding.cte_times)
  }

  // Scanning a CTE never gives a step a discrepancy, or makes one larger.
  claim every finding in result.findings {
    if not finding.cte_times.any(it => it.is_left_over) {
      finding.cost.excess()
        == max(0, finding.children_time + time_in(finding.init_plan_times) - finding.total)
    }
  }

  // Nor does reading an InitPlan.
  claim every finding in result.findings {
    if not finding.cte_times.any(it => it.is_left_over)
        and not finding.init_plan_times.any(it => it.is_left_over) {
      finding.cost.excess() == max(0, finding.children_time - finding.total)
    }
  }

  // A step's discarded rows are its count per loop times its loops.
  claim every at, finding in result.findings {
    identical(finding.discarded_rows, report.discarded_per_loop(at) * F64(steps[at].loops()))
  }

  claim is_permutation(result.ranking, range_list(0, steps.size))
  claim every place in 1..steps.size {
    (earlier, later) = (result.ranking[place - 1], result.ranking[place])
    result.findings[earlier].cost.own_time() >= result.findings[later].cost.own_time()
  }

  processes = count_processes(report.plan)
  totals =
    List.filled_by(processes.size, at => total_time(report.plan.steps[at], processes[at], basis))
  init_times = init_plan_times(report.plan, totals)
  scan_times = cte_times(report.plan, totals, find_rooms(report.plan, totals, init_times))
  taken = List.filled_by(totals.size, at => init_times[at] + scan_times[at])
  (step_costs, assessments) = (costs(report.plan, totals, taken), assess(report.plan, tolerance))
  all_time = max(1, step_costs.sum(cost => Int(cost.own_time())))
  traced = List.filled_by(assessments.size, at => origins(assessments, at))
  proof sources_lead_to_origins(assessments, report.plan, all_excuses, tolerance)
  prove every at, found in traced {
    if found.size > 0 { is_origin(assessments, found[0], at) }
  }

  prove every at, found in traced { (found.size > 0) == (assessments[at].sources.size > 0) }
  heirs = invert(traced)
  findings = List.filled_by(assessments.size, at => Finding {
    at,
    step: report.plan.steps[at],
    processes: processes[at],
    total: totals[at],
    children_time: children_time(report.plan, totals, at),
    cost: step_costs[at],
    init_plan_times: init_times[at],
    cte_times: scan_times[at],
    share: F64(step_costs[at].own_time()) / F64(all_time),
    discarded_rows: report.discarded_per_loop(at) * F64(report.plan.steps[at].loops()),
    estimate: assessments[at],
    origins: traced[at],
    heirs: heirs[at],
  })

  prove identical(findings.map(finding => finding.estimate), assessments)
  prove identical(findings.map(finding => finding.cost), step_costs)
  prove identical(findings.map(finding => finding.total), totals)
  prove identical(findings.map(finding => finding.init_plan_times), init_times)
  prove every at in 0..steps.size {
    findings.sum(it => time_for(it.init_plan_times, at)) == init_times.sum(it => time_for(it, at))
  }

  prove identical(findings.map(finding => finding.cte_times), scan_times)

  prove every finding in findings {
    fits(finding.init_plan_times, finding.total - finding.children_time)
  }

  Analysis { report, tolerance, basis, findings, ranking: rank(step_costs) }
}

// The switch never changes a row count or a verdict, or the total of a step that has one process.
pub proof fn basis_only_changes_parallel_times(report: Report, tolerance: Tolerance) {
  claim if analyze(report, tolerance, :clock) returns clock
      and analyze(report, tolerance, :work) returns work {
    every at in 0..report.plan.steps.size {
      (by_clock, as_work) = (clock.findings[at], work.findings[at])
      identical(by_clock.step, as_work.step)
        and identical(by_clock.estimate, as_work.estimate)
        and by_clock.processes == as_work.processes
        and (by_clock.processes.are_several() or by_clock.total == as_work.total)
    }
  }
}

// Discarded rows never change a verdict or a time, since those are found from the plan alone.
pub proof fn discards_change_nothing_else(
  report: Report,
  discards: Map<Size, F64>,
  tolerance: Tolerance,
  basis: Basis,
) {
  claim if analyze(report, tolerance, basis) returns one
      and analyze(Report { ..report, discards }, tolerance, basis) returns other {
    every at in 0..report.plan.steps.size {
      (was, now) = (one.findings[at], other.findings[at])
      identical(was.estimate, now.estimate)
        and was.total == now.total
        and was.cost.own_time() == now.cost.own_time()
        and was.cost.excess() == now.cost.excess()
    }
  }
}

fn invert(traced: [List<Size>]) -> List<List<Size>> {
  proved require every found in traced { is_ascending(found) }
  claim result.size == traced.size
  claim every origin, found in result {
    is_ascending(found) and every heir: Size {
      found.has(heir) == (heir < traced.size and traced[heir].has(origin))
    }
  }

  var heirs = List.filled(traced.size, List<Size>())
  for heir, found in traced {
    for done, origin in found {
      invariant every at, so_far in heirs {
        is_ascending(so_far) and every other: Size {
          so_far.has(other)
            == if other == heir {
              found[..done].has(at)
            } else {
              other < heir and traced[other].has(at)
            }
        }
      }

      heirs[origin].push(heir)
    }
  }

  heirs
}

// The blamed steps. Those where an estimate first goes wrong come before those that worsen one, and
// then those whose errors spread furthest.
pub fn Analysis.culprits(self) -> List<Finding> {
  claim is_permutation(
    result,
    @findings.filter(finding => finding.estimate.verdict is :starts | :worsens | :adds_up),
  )

  @findings
    .filter(finding => finding.estimate.verdict.is_blamed)
    .sorted_by(it => (it.estimate.verdict == :worsens, -it.heirs.size, -it.estimate.own_factor()))
}

// Otherwise the clock and the work are the same, and there's nothing to choose.
pub fn Analysis.has_parallel_time(self) -> Bool {
  @report.is_timed and @findings.any(finding => finding.processes.are_several())
}

// Whether a step's total is its work divided among several processes.
pub fn Analysis.is_divided(self, at: Size) -> Bool {
  @basis == :clock and @findings[at].processes.are_several()
}

pub fn Analysis.slowest(self) -> Finding? {
  spec top = @findings[@ranking[0]]
  claim if top.cost.own_time() > 0 { identical(result, some(top)) } else { result is none }

  first = @findings[@ranking[0]]
  if first.cost.own_time() > 0 { first } else { none }
}

// The wasteful step that discarded the most, or the first of them on a tie.
pub fn Analysis.most_wasteful(self) -> Finding? {
  claim (result is none) == every finding in @findings { not finding.is_wasteful() }
  claim if result is some(named) {
    named.is_wasteful() and any at in 0..@findings.size {
      identical(named, @findings[at]) and is_most_wasteful(@findings, at)
    }
  }

  var most: Size? = none
  for at, finding in @findings {
    if not finding.is_wasteful() { continue }
    if most is some(earlier) and @findings[earlier].discarded_rows >= finding.discarded_rows {
      continue
    }

    most = at
  }

  @findings[try most]
}

spec fn is_most_wasteful(findings: [Finding], named: Int) -> Bool {
  0 <= named < findings.size and every at, other in findings {
    most = findings[named].discarded_rows
    if other.is_wasteful() {
      if at < named { other.discarded_rows < most } else { other.discarded_rows <= most }
    }
  }
}

// The time that no step accounts for, if that's more than a tenth of the whole.
pub fn Analysis.time_outside_steps(self) -> Micros? {
  whole = try @report.execution_time

  // Work can come to more than the clock showed.
  inside = if @basis == :clock {
    @all_own_time()
  } else {
    analyze(@report, @tolerance, :clock).all_own_time()
  }

  outside = whole - inside
  if @report.is_timed and outside > whole / 10 { outside } else { none }
}

fn Analysis.all_own_time(self) -> Int { @findings.sum(it => Int(it.cost.own_time())) }

// No time is counted twice, whichever way the switch is set: what's told of as outside the steps,
// and all own times by the clock, come to the `Execution Time`.
pub proof fn time_outside_steps_adds_up(report: Report, tolerance: Tolerance, basis: Basis) {
  claim if analyze(report, tolerance, basis) returns shown
      and analyze(report, tolerance, :clock) returns clock
      and shown.time_outside_steps() returns told {
    inside = clock.findings.sum(it => Int(it.cost.own_time()))
    match (report.execution_time, told) {
      (some(whole), some(outside)) =>
        report.is_timed and inside + outside == whole and outside * 10 > whole
      (some(whole), none) => not report.is_timed or (whole - inside) * 10 <= whole
      (none, _) => told is none
    }
  }
}

pub fn Analysis.discrepancies(self) -> List<Finding> {
  claim identical(result, @findings.filter(finding => finding.cost is not :own(_)))

  @findings.filter(finding => finding.cost is :discrepancy(_))
}

// A nested loop runs its inner input once for each outer row. If a step ran more often than was
// planned for that reason, this is the outer input that gave too many.
pub fn Analysis.loop_driver(self, at: Size) -> Finding? {
  plan = @report.plan
  loops = plan.steps[at].loops()
  var inner = at
  while plan.steps[inner].parent is some(parent) and plan.steps[inner].loops() == loops {
    if plan.steps[parent].title.starts_with("Nested Loop")
        and plan.inputs(parent) is [outer, second] {
      driver = @findings[outer]
      gave_too_many = driver.estimate.verdict != :sound and driver.estimate.miss?.direction == :more
      if second == inner and gave_too_many and loops > driver.step.loops() { return driver }
    }

    inner = parent
  }

  none
}

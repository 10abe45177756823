// Puts together all that the page knows about a report.
import ./blame/blame { Tolerance }
import ./blame/estimates { Assessment, assess }
import ./blame/trails { Trail, trace_errors }
import ./discards { is_wasteful }
import ./plan { Micros, Step }
import ./reading/report { Report }
import ./timing/processes { Basis }
import ./timing/timing { Timing, rank, time_steps }

// One step, and what was found out about it.
pub data Finding {
  key at: Size,
  step: Step,
  estimate: Assessment,
  trail: Trail,
  time: Timing,
  // Over all its loops.
  discarded_rows: F64,
}

fn Finding.is_wasteful(self) -> Bool {
  claim result == (@discarded_rows >= 1000.0 and @discarded_rows >= 9.0 * @step.actual_rows())

  is_wasteful(@discarded_rows, @step.actual_rows())
}

pub data Analysis {
  report: Report,
  tolerance: Tolerance,
  basis: Basis,
  findings: List<Finding>,
  ranking: List<Int>,
  // The time that no step accounts for, if that's more than a tenth of the whole.
  time_outside_steps: Micros?,
}

pub fn analyze(report: Report, tolerance: Tolerance, basis: Basis) -> Analysis {
  spec steps = report.plan.steps
  claim identical(result.report, report)
    and identical(result.tolerance, tolerance)
    and result.basis == basis
  claim result.findings.size == steps.size
  claim every at, finding in result.findings {
    finding.at == at and identical(finding.step, steps[at])
  }

  // Each step is given its own results, so all that these three functions claim holds of them.
  spec judged = assess(report.plan, tolerance)
  claim identical(result.findings.map(it => it.estimate), judged)
  claim identical(result.findings.map(it => it.trail), trace_errors(judged))
  claim identical(result.findings.map(it => it.time), time_steps(report.plan, basis))

  // A step that never ran is never blamed.
  claim every finding in result.findings {
    if finding.step.run is none { not finding.estimate.verdict.is_blamed }
  }

  // A step's discarded rows are its count per loop times its loops.
  claim every at, finding in result.findings {
    identical(finding.discarded_rows, report.discarded_per_loop(at) * F64(steps[at].loops()))
  }

  claim is_permutation(result.ranking, range_list(0, steps.size))
  claim every place in 1..steps.size {
    (earlier, later) = (result.ranking[place - 1], result.ranking[place])
    result.findings[earlier].time.cost.own_time() >= result.findings[later].time.cost.own_time()
  }

  claim is_time_outside(result.time_outside_steps, report)

  assessments = assess(report.plan, tolerance)
  (trails, times) = (trace_errors(assessments), time_steps(report.plan, basis))
  findings = List.filled_by(times.size, at => Finding {
    at,
    step: report.plan.steps[at],
    estimate: assessments[at],
    trail: trails[at],
    time: times[at],
    discarded_rows: report.discarded_per_loop(at) * F64(report.plan.steps[at].loops()),
  })

  ranking = rank(times.map(it => it.cost))
  time_outside_steps = time_outside(report, basis, times)
  Analysis { report, tolerance, basis, findings, ranking, time_outside_steps }
}

fn time_outside(report: Report, basis: Basis, times: [Timing]) -> Micros? {
  claim if identical(times, time_steps(report.plan, basis)) { is_time_outside(result, report) }

  whole = try report.execution_time
  if not report.is_timed { return none }

  // Work can come to more than the clock showed.
  inside = if basis == :clock {
    all_own_time(times)
  } else {
    all_own_time(time_steps(report.plan, :clock))
  }

  outside = whole - inside
  if outside > whole / 10 { outside } else { none }
}

fn all_own_time(times: [Timing]) -> Int { times.sum(it => Int(it.cost.own_time())) }

// No time is counted twice, whichever way the switch is set: what's told of as outside the steps,
// and all own times by the clock, come to the `Execution Time`.
spec fn is_time_outside(told: Micros?, report: Report) -> Bool {
  whole = report.execution_time else return told is none
  if not report.is_timed { return told is none }
  inside = time_steps(report.plan, :clock).sum(it => Int(it.cost.own_time()))
  match told {
    some(outside) => inside + outside == whole and outside * 10 > whole
    none => (whole - inside) * 10 <= whole
  }
}

// The switch never changes a row count or a verdict, or the total of a step that has one process.
pub proof fn basis_only_changes_parallel_times(report: Report, tolerance: Tolerance) {
  claim if analyze(report, tolerance, :clock) returns clock
      and analyze(report, tolerance, :work) returns work {
    every at in 0..report.plan.steps.size {
      (by_clock, as_work) = (clock.findings[at], work.findings[at])
      identical(by_clock.step, as_work.step)
        and identical(by_clock.estimate, as_work.estimate)
        and by_clock.time.processes == as_work.time.processes
        and (by_clock.time.processes.are_several() or by_clock.time.total == as_work.time.total)
    }
  }
}

// Discarded rows never change a verdict or a time, since those are found from the plan alone.
pub proof fn discards_change_nothing_else(
  report: Report,
  discards: Map<Size, F64>,
  tolerance: Tolerance,
  basis: Basis,
) {
  claim if analyze(report, tolerance, basis) returns one
      and analyze(Report { ..report, discards }, tolerance, basis) returns other {
    every at in 0..report.plan.steps.size {
      (was, now) = (one.findings[at], other.findings[at])
      identical(was.estimate, now.estimate)
        and was.time.total == now.time.total
        and was.time.cost.own_time() == now.time.cost.own_time()
        and was.time.cost.excess() == now.time.cost.excess()
    }
  }
}

// The blamed steps. Those where an estimate first goes wrong come before those that worsen one, and
// then those whose errors spread furthest.
pub fn Analysis.culprits(self) -> List<Finding> {
  claim is_permutation(
    result,
    @findings.filter(finding => finding.estimate.verdict is :starts | :worsens | :adds_up),
  )

  @findings
    .filter(finding => finding.estimate.verdict.is_blamed)
    .sorted_by(
      it => (it.estimate.verdict == :worsens, -it.trail.heirs.size, -it.estimate.own_factor())
    )
}

// Otherwise the clock and the work are the same, and there's nothing to choose.
pub fn Analysis.has_parallel_time(self) -> Bool {
  @report.is_timed and @findings.any(finding => finding.time.processes.are_several())
}

// Whether a step's total is its work divided among several processes.
pub fn Analysis.is_divided(self, at: Size) -> Bool {
  @basis == :clock and @findings[at].time.processes.are_several()
}

pub fn Analysis.slowest(self) -> Finding? {
  spec top = @findings[@ranking[0]]
  claim if top.time.cost.own_time() > 0 { identical(result, some(top)) } else { result is none }

  first = @findings[@ranking[0]]
  if first.time.cost.own_time() > 0 { first } else { none }
}

// The wasteful step that discarded the most, or the first of them on a tie.
pub fn Analysis.most_wasteful(self) -> Finding? {
  claim (result is none) == every finding in @findings { not finding.is_wasteful() }
  claim if result is some(named) {
    named.is_wasteful() and any at in 0..@findings.size {
      identical(named, @findings[at]) and is_most_wasteful(@findings, at)
    }
  }

  var most: Size? = none
  for at, finding in @findings {
    if not finding.is_wasteful() { continue }
    if most is some(earlier) and @findings[earlier].discarded_rows >= finding.discarded_rows {
      continue
    }

    most = at
  }

  @findings[try most]
}

spec fn is_most_wasteful(findings: [Finding], named: Int) -> Bool {
  0 <= named < findings.size and every at, other in findings {
    most = findings[named].discarded_rows
    if other.is_wasteful() {
      if at < named { other.discarded_rows < most } else { other.discarded_rows <= most }
    }
  }
}

pub fn Analysis.discrepancies(self) -> List<Finding> {
  claim identical(result, @findings.filter(finding => finding.time.cost is not :own(_)))

  @findings.filter(finding => finding.time.cost is :discrepancy(_))
}

// A nested loop runs its inner input once for each outer row. If a step ran more often than was
// planned for that reason, this is the outer input that gave too many.
pub fn Analysis.loop_driver(self, at: Size) -> Finding? {
  plan = @report.plan
  loops = plan.steps[at].loops()
  var inner = at
  while plan.steps[inner].parent is some(parent) and plan.steps[inner].loops() == loops {
    if plan.steps[parent].title.starts_with("Nested Loop")
        and plan.inputs(parent) is [outer, second] {
      driver = @findings[outer]
      gave_too_many = driver.estimate.verdict != :sound and driver.estimate.miss?.direction == :more
      if second == inner and gave_too_many and loops > driver.step.loops() { return driver }
    }

    inner = parent
  }

  none
}

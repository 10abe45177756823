// Gives a verdict on every step's estimate, and traces the bad ones to where they came from.
import ./blame { Miss, Tolerance, Verdict, carried_factor, judge, measure, ratio }
import ./excuses { Excuse, find_excuses }
import ./feeders { feeders }
import ./plan { Plan, Step }

pub data Assessment {
  verdict: Verdict,
  // This is none if the step never ran, or is excused.
  miss: Miss? = none,
  excuse: Excuse? = none,
  // The part of the miss's factor that the step's feeders account for.
  carried: F64 = 1.0,
  // The feeders that passed it a bad estimate.
  sources: List<Size> = [],
}

// The part of the miss's factor that the step added itself.
pub fn Assessment.own_factor(self) -> F64 { ratio(@miss?.factor else 1.0, @carried) }

pub fn assess(plan: Plan, tolerance: Tolerance) -> List<Assessment> {
  claim result.size == plan.steps.size

  // A step that never ran is never blamed, nor named as the source of another's bad estimate.
  claim every at in 0..result.size {
    (plan.steps[at].run is none) == (result[at].verdict == :never_ran)
  }

  claim every at in 0..result.size {
    if result[at].verdict.is_blamed { plan.steps[at].run is not none }
  }

  claim every assessment in result {
    every source in assessment.sources { has_run(plan, source) }
  }

  // Nor is a step blamed if its estimate was within the tolerance.
  claim every at in 0..result.size {
    if result[at].verdict.is_blamed { is_off(plan.steps[at], tolerance) }
  }

  excuses = find_excuses(plan)
  List.filled_by(plan.steps.size, at => assess_step(plan, excuses, at, tolerance))
}

spec fn has_run(plan: Plan, at: Size) -> Bool {
  at < plan.steps.size and plan.steps[at].run is not none
}

spec fn is_off(step: Step, tolerance: Tolerance) -> Bool {
  measure(step) is some(miss) and miss.factor >= tolerance
}

fn assess_step(plan: Plan, excuses: [Excuse?], at: Size, tolerance: Tolerance) -> Assessment {
  proved require excuses.size == plan.steps.size, at < plan.steps.size
  claim has_run(plan, at) == (result.verdict != :never_ran)
  claim if result.verdict.is_blamed { is_off(plan.steps[at], tolerance) }
  claim every source in result.sources { has_run(plan, source) }

  miss = measure(plan.steps[at]) else return Assessment { verdict: :never_ran }
  if miss.is_bad(tolerance) and excuses[at] is some(excuse) {
    return Assessment { verdict: :excused, excuse }
  }

  var inputs = List<Miss>(), sources = List<Size>()
  for feeder in feeders(plan, excuses, at) {
    if excuses[feeder] is not none { continue }
    input = measure(plan.steps[feeder]) else continue
    inputs.push(input)
    if miss.is_bad(tolerance) and input.leads_to(miss, tolerance) { sources.push(feeder) }
  }

  verdict = judge(miss, inputs, tolerance)
  Assessment { verdict, miss, carried: carried_factor(miss, inputs), sources }
}

// The blamed steps whose errors reach this one, in the report's order.
pub fn origins(assessments: [Assessment], at: Size) -> List<Size> {
  var reached = Set<Size>(), pending = copy assessments[at].sources
  while pending.pop() is some(source) {
    if reached.has(source) { continue }
    reached.add(source)
    pending.extend(assessments[source].sources)
  }

  reached.into_list().filter(source => assessments[source].verdict.is_blamed).sorted()
}

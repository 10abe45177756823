// Gives a verdict on every step's estimate, and traces the bad ones to where they came from.
import ../ctes { level }
import ../plan { Plan, Step, is_ascending }
import ./blame { Miss, Tolerance, Verdict, carried_factor, judge, measure, ratio }
import ./excuses { Excuse, find_excuses }
import ./feeders { feeders, feeds, flows_upward }

part proofs/estimates

pub data Assessment {
  verdict: Verdict,
  // This is none if the step never ran, or is excused.
  miss: Miss? = none,
  excuse: Excuse? = none,
  // The part of the miss's factor that the step's feeders account for.
  carried: F64 = 1.0,
  // A feeder accounts for all of it by being empty, however small its own miss was.
  is_starved: Bool = false,
  // The feeders that passed it a bad estimate.
  sources: List<Size> = [],
}

// The part of the miss's factor that the step added itself.
pub fn Assessment.own_factor(self) -> F64 { ratio(@miss?.factor else 1.0, @carried) }

pub fn assess(plan: Plan, tolerance: Tolerance) -> List<Assessment> {
  spec all_excuses = find_excuses(plan)
  claim result.size == plan.steps.size
  claim every at in 0..result.size { is_judged(result[at], plan, all_excuses, at, tolerance) }
  claim every at in 0..result.size {
    is_accounted_for(result[at], plan, all_excuses, at, tolerance)
  }

  // A step that never ran is never blamed, nor named as the source of another's bad estimate.
  claim every at in 0..result.size {
    (plan.steps[at].run is none) == (result[at].verdict == :never_ran)
  }

  claim every at in 0..result.size {
    if result[at].verdict.is_blamed { plan.steps[at].run is not none }
  }

  claim every assessment in result {
    every source in assessment.sources { has_run(plan, source) }
  }

  // Nor is a step blamed if its estimate was within the tolerance.
  claim every at in 0..result.size {
    if result[at].verdict.is_blamed { is_off(plan.steps[at], tolerance) }
  }

  excuses = find_excuses(plan)
  List.filled_by(plan.steps.size, at => assess_step(plan, excuses, at, tolerance))
}

spec fn has_run(plan: Plan, at: Size) -> Bool {
  at < plan.steps.size and plan.steps[at].run is not none
}

spec fn is_off(step: Step, tolerance: Tolerance) -> Bool {
  measure(step) is some(miss) and miss.factor >= tolerance
}

// A step that ran is excused only if its miss is bad and it has an excuse. Any other is judged on
// its own miss and on those of all its feeders that ran and have no excuse.
pub spec fn is_judged(
  it: Assessment,
  plan: Plan,
  excuses: [Excuse?],
  at: Size,
  tolerance: Tolerance,
) -> Bool {
  require excuses.size == plan.steps.size, at < plan.steps.size

  miss = measure(plan.steps[at]) else return identical(it, Assessment { verdict: :never_ran })
  if miss.factor >= tolerance and excuses[at] is not none {
    return identical(it, Assessment { verdict: :excused, excuse: excuses[at] })
  }

  inputs = misses_of(plan, excuses, feeders(plan, excuses, at))
  identical(it.miss, some(miss))
    and it.excuse is none
    and it.verdict == judge(miss, inputs, tolerance)
    and identical(it.carried, carried_factor(miss, inputs))
}

spec fn misses_of(plan: Plan, excuses: [Excuse?], steps: [Size]) -> [Miss] {
  require excuses.size == plan.steps.size

  steps.filter_map(at => if at < excuses.size and excuses[at] is none {
    measure(plan.steps[at])
  } else {
    none
  })
}

// A bad estimate that has no excuse is blamed, unless a feeder passed it one.
pub spec fn is_accounted_for(
  it: Assessment,
  plan: Plan,
  excuses: [Excuse?],
  at: Size,
  tolerance: Tolerance,
) -> Bool {
  require excuses.size == plan.steps.size, at < plan.steps.size

  (it.verdict.is_blamed or it.verdict == :inherits) == has_error(plan, excuses, at, tolerance)
    and (it.verdict is :inherits | :worsens) == (it.sources.size > 0)
    and every source: Size {
      it.sources.has(source) == passes_error(plan, excuses, source, at, tolerance)
    }
}

pub spec fn has_error(plan: Plan, excuses: [Excuse?], at: Size, tolerance: Tolerance) -> Bool {
  require excuses.size == plan.steps.size

  at < plan.steps.size and is_off(plan.steps[at], tolerance) and excuses[at] is none
}

spec fn passes_error(
  plan: Plan,
  excuses: [Excuse?],
  from: Size,
  to: Size,
  tolerance: Tolerance,
) -> Bool {
  require excuses.size == plan.steps.size

  has_error(plan, excuses, from, tolerance)
    and has_error(plan, excuses, to, tolerance)
    and feeds(plan, excuses, from, to)
    and measure(plan.steps[from])?.direction == measure(plan.steps[to])?.direction
}

fn assess_step(plan: Plan, excuses: [Excuse?], at: Size, tolerance: Tolerance) -> Assessment {
  proved require excuses.size == plan.steps.size, at < plan.steps.size
  claim is_judged(result, plan, excuses, at, tolerance)
  claim is_accounted_for(result, plan, excuses, at, tolerance)
  claim has_run(plan, at) == (result.verdict != :never_ran)
  claim if result.verdict.is_blamed { is_off(plan.steps[at], tolerance) }
  claim every source in result.sources { has_run(plan, source) }

  miss = measure(plan.steps[at]) else return Assessment { verdict: :never_ran }
  if miss.is_bad(tolerance) and excuses[at] is some(excuse) {
    return Assessment { verdict: :excused, excuse }
  }

  feeding = feeders(plan, excuses, at)
  var inputs = List<Miss>(), sources = List<Size>()
  for done, feeder in feeding {
    invariant identical(inputs, misses_of(plan, excuses, feeding[..done]))
    invariant every source in sources { passes_error(plan, excuses, source, at, tolerance) }
    invariant every source in feeding[..done] {
      if passes_error(plan, excuses, source, at, tolerance) { sources.has(source) }
    }

    invariant (sources.size > 0)
      == (miss.factor >= tolerance and any input in inputs { input.leads_to(miss, tolerance) })

    if excuses[feeder] is not none { continue }
    input = measure(plan.steps[feeder]) else continue
    inputs.push(input)
    if miss.is_bad(tolerance) and input.leads_to(miss, tolerance) { sources.push(feeder) }
  }

  verdict = judge(miss, inputs, tolerance)
  (carried, is_starved) = (carried_factor(miss, inputs), miss.is_starved_by(inputs))
  Assessment { verdict, miss, carried, is_starved, sources }
}

// The blamed steps whose errors reach this one, in the report's order.
pub fn origins(assessments: [Assessment], at: Size) -> List<Size> {
  require at < assessments.size
  claim every origin: Size { result.has(origin) == is_origin(assessments, origin, at) }
  claim is_ascending(result)

  proof sources_reach(assessments, at, at)
  var reached = Set<Size>(), pending = copy assessments[at].sources
  while pending.pop() is some(source) {
    invariant every step in pending { reaches(assessments, step, at) }
    invariant every step in reached { step < assessments.size and reaches(assessments, step, at) }
    invariant every step in 0..assessments.size {
      if step == at or reached.has(step) {
        every next in assessments[step].sources { reached.has(next) or pending.has(next) }
      }
    }

    if reached.has(source) { continue }
    reached.add(source)
    pending.extend(assessments[source].sources)
    proof sources_reach(assessments, source, at)
  }

  prove every from: Size {
    every hops: Hops {
      if reaches_within(assessments, from, at, hops.count) { reached.has(from) }
    }
  } by {
    all_are_reached(assessments, reached, from, at, hops.count)
  }

  reached.into_list().filter(source => assessments[source].verdict.is_blamed).sorted()
}

pub spec fn is_origin(assessments: [Assessment], origin: Size, at: Size) -> Bool {
  origin < assessments.size
    and assessments[origin].verdict.is_blamed
    and reaches(assessments, origin, at)
}

spec data Hops { count: Int }

// A chain of steps leads from one to the other, and each is a source of the next.
spec fn reaches(assessments: [Assessment], from: Size, to: Size) -> Bool {
  any hops: Hops { reaches_within(assessments, from, to, hops.count) }
}

spec fn reaches_within(assessments: [Assessment], from: Size, to: Size, hops: Int) -> Bool {
  decreases hops

  hops > 0 and any next in 0..assessments.size {
    assessments[next].sources.has(from)
      and (next == to or reaches_within(assessments, next, to, hops - 1))
  }
}

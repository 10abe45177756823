// Lemmas for the claims about where errors come from.
part of estimates

// Steps that include all their own sources include everything that reaches them.
proof fn all_are_reached(
  assessments: [Assessment],
  reached: Set<Size>,
  from: Size,
  to: Size,
  hops: Int,
) {
  require to < assessments.size, reaches_within(assessments, from, to, hops)
  require every source in assessments[to].sources { reached.has(source) }
  require every step in reached {
    step < assessments.size and every source in assessments[step].sources { reached.has(source) }
  }

  claim reached.has(from)
  decreases hops

  prove every next in 0..assessments.size {
    if reaches_within(assessments, next, to, hops - 1) { reached.has(next) }
  } by {
    all_are_reached(assessments, reached, next, to, hops - 1)
  }
}

proof fn sources_reach(assessments: [Assessment], next: Size, to: Size) {
  require next < assessments.size, next == to or reaches(assessments, next, to)
  claim every from in assessments[next].sources { reaches(assessments, from, to) } by {
    if next == to {
      reaches_after(assessments, from, to, Hops { count: 1 })
    } else {
      prove every hops: Hops {
        if reaches_within(assessments, next, to, hops.count) { reaches(assessments, from, to) }
      } by {
        reaches_after(assessments, from, to, Hops { count: hops.count + 1 })
      }
    }
  }
}

proof fn reaches_after(assessments: [Assessment], from: Size, to: Size, hops: Hops) {
  require reaches_within(assessments, from, to, hops.count)
  claim reaches(assessments, from, to)
}

// A step has an origin just when it has a source.
pub proof fn sources_lead_to_origins(
  assessments: [Assessment],
  plan: Plan,
  excuses: [Excuse?],
  tolerance: Tolerance,
) {
  require are_accounted_for(assessments, plan, excuses, tolerance)
  claim every at in 0..assessments.size {
    (assessments[at].sources.size > 0) == any origin: Size { is_origin(assessments, origin, at) }
  } by {
    if assessments[at].sources.first() is some(source) {
      sources_reach(assessments, at, at)
      follow_to_origin(assessments, plan, excuses, tolerance, source, at)
    } else {
      prove every from: Size {
        every hops: Hops { not reaches_within(assessments, from, at, hops.count) }
      } by {
        nothing_reaches(assessments, from, at, hops.count)
      }
    }
  }
}

// A source that isn't blamed has a source of its own, on a lower level, so the trail has to end.
proof fn follow_to_origin(
  assessments: [Assessment],
  plan: Plan,
  excuses: [Excuse?],
  tolerance: Tolerance,
  from: Size,
  to: Size,
) {
  require are_accounted_for(assessments, plan, excuses, tolerance)
  require has_error(plan, excuses, from, tolerance), reaches(assessments, from, to)
  claim any origin: Size { is_origin(assessments, origin, to) }
  decreases level(plan, from)

  if not assessments[from].verdict.is_blamed {
    source = assessments[from].sources[0]
    flows_upward(plan, excuses, source, from)
    sources_reach(assessments, from, to)
    follow_to_origin(assessments, plan, excuses, tolerance, source, to)
  }
}

proof fn nothing_reaches(assessments: [Assessment], from: Size, to: Size, hops: Int) {
  require to < assessments.size, assessments[to].sources.size == 0
  claim not reaches_within(assessments, from, to, hops)
  decreases hops

  if hops > 0 {
    prove every next in 0..assessments.size {
      not reaches_within(assessments, next, to, hops - 1)
    } by {
      nothing_reaches(assessments, next, to, hops - 1)
    }
  }
}

spec fn are_accounted_for(
  assessments: [Assessment],
  plan: Plan,
  excuses: [Excuse?],
  tolerance: Tolerance,
) -> Bool {
  assessments.size == plan.steps.size
    and excuses.size == plan.steps.size
    and every at, assessment in assessments {
      is_accounted_for(assessment, plan, excuses, at, tolerance)
    }
}

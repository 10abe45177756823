// Finds where each step's error came from, and where it spreads to.
import ../plan { Plan, is_ascending }
import ./blame { Tolerance }
import ./estimates { Assessment, assess, has_error, is_origin, origins, sources_lead_to_origins }
import ./excuses { find_excuses }

// The blamed steps whose errors reach a step, and the steps that its own error reaches.
pub data Trail { origins: List<Size>, heirs: List<Size> }

pub fn trace_errors(assessments: [Assessment]) -> List<Trail> {
  claim result.size == assessments.size

  // A step's origins are the blamed steps whose errors reach it, and each has it as an heir.
  claim every at, trail in result {
    every origin: Size {
      trail.origins.has(origin) == is_origin(assessments, origin, at)
    }
  }

  claim every at, trail in result {
    every heir: Size {
      trail.heirs.has(heir) == (heir < result.size and result[heir].origins.has(at))
    }
  }

  claim every trail in result { is_ascending(trail.origins) and is_ascending(trail.heirs) }

  traced = List.filled_by(assessments.size, at => origins(assessments, at))
  heirs = invert(traced)
  List.filled_by(traced.size, at => Trail { origins: traced[at], heirs: heirs[at] })
}

fn invert(traced: [List<Size>]) -> List<List<Size>> {
  proved require every found in traced { is_ascending(found) }
  claim result.size == traced.size
  claim every origin, found in result {
    is_ascending(found) and every heir: Size {
      found.has(heir) == (heir < traced.size and traced[heir].has(origin))
    }
  }

  var heirs = List.filled(traced.size, List<Size>())
  for heir, found in traced {
    for done, origin in found {
      invariant every at, so_far in heirs {
        is_ascending(so_far) and every other: Size {
          so_far.has(other)
            == if other == heir {
              found[..done].has(at)
            } else {
              other < heir and traced[other].has(at)
            }
        }
      }

      heirs[origin].push(heir)
    }
  }

  heirs
}

// What the trails of any plan come to.
pub proof fn errors_lead_to_blame(
  plan: Plan,
  tolerance: Tolerance,
  assessments: [Assessment],
  trails: [Trail],
) {
  require identical(assessments, assess(plan, tolerance))
  require identical(trails, trace_errors(assessments))

  // Every inherited error leads back to a step that's blamed for it.
  claim every at, trail in trails {
    (assessments[at].verdict is :inherits | :worsens) == (trail.origins.size > 0)
  }

  // So if any bad estimate has no excuse, some step is blamed.
  claim every at in 0..plan.steps.size {
    if has_error(plan, find_excuses(plan), at, tolerance) {
      any assessment in assessments { assessment.verdict.is_blamed }
    }
  }

  // A step that never ran is never named as an origin.
  claim every trail in trails {
    every origin in trail.origins {
      origin < plan.steps.size and plan.steps[origin].run is not none
    }
  }

  sources_lead_to_origins(assessments, plan, find_excuses(plan), tolerance)
  prove every at, trail in trails {
    if trail.origins.size > 0 { is_origin(assessments, trail.origins[0], at) }
  }
}

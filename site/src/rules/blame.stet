// Decides whether one step introduced its bad estimate or inherited it.
//
// A planner works out a step's estimate from those of its inputs. So if a join's inputs gave 4 and
// 5 times the rows that were expected, a join that gives 20 times too many has added no error.
import ./plan { Step }

// An estimate is bad if it's off by this many times or more.
pub type Tolerance = F64 where it > 1.0

pub type Direction = more | fewer

// A step gave `factor` times more or fewer rows than expected. An exact estimate has a factor of 1.
pub data Miss { direction: Direction, factor: F64, is_empty: Bool = false }

pub fn Miss.is_bad(self, tolerance: Tolerance) -> Bool { @factor >= tolerance }

// Whether an input that missed like this passed a bad estimate on to a step that has `later`.
pub fn Miss.leads_to(self, later: Miss, tolerance: Tolerance) -> Bool {
  @is_bad(tolerance) and @direction == later.direction
}

// Rounding can turn a ratio of exactly 10 into 9.999999999999998, which would pass for a good
// estimate. So one that falls short of a whole number by this part of itself, or less, is made
// whole.
const rounding = 1.0e-14

pub fn ratio(larger: F64, smaller: F64) -> F64 {
  spec plain = larger / smaller
  claim if plain >= 1.0 {
    result == plain or plain <= result and result - plain <= plain * 1.0e-14
  }

  quotient = larger / smaller
  if quotient.ceil() - quotient <= quotient * rounding { quotient.ceil() } else { quotient }
}

pub fn measure(step: Step) -> Miss? {
  claim (result is none) == (step.run is none)

  if step.run is none { return none }

  // The planner never expects less than a row a loop, so finding none instead of one isn't a miss.
  least = F64(step.loops())
  (actual, expected) = (max(step.actual_rows(), least), max(step.expected_rows(), least))
  if actual >= expected {
    return Miss { direction: :more, factor: ratio(actual, expected) }
  }

  Miss { direction: :fewer, factor: ratio(expected, actual), is_empty: step.actual_rows() == 0.0 }
}

// How much of a miss its step's inputs account for, as a factor.
pub fn carried_factor(miss: Miss, inputs: [Miss]) -> F64 {
  // An input that's unexpectedly empty accounts for an empty result, however much was expected.
  if miss.is_empty and inputs.any(input => input.is_empty) { return miss.factor }
  var product = 1.0
  for input in inputs {
    if input.direction == miss.direction { product *= input.factor }
  }

  min(product, miss.factor)
}

// - `starts`: its own error is bad, and no input's led to it.
// - `worsens`: an input's estimate was bad, and it adds a bad error of its own.
// - `adds_up`: no error was bad by itself, but here their product is.
pub table Verdict | is_blamed: Bool {
  never_ran       | false
  excused         | false
  sound           | false
  inherits        | false
  starts          | true
  worsens         | true
  adds_up         | true
}

pub fn judge(miss: Miss, inputs: [Miss], tolerance: Tolerance) -> Verdict {
  spec is_bad = miss.factor >= tolerance
  spec was_bad = any input in inputs {
    input.factor >= tolerance and input.direction == miss.direction
  }

  spec adds_bad_error = ratio(miss.factor, carried_factor(miss, inputs)) >= tolerance
  claim (result == :sound) == (not is_bad)
  claim (result == :inherits) == (is_bad and was_bad and not adds_bad_error)
  claim (result == :worsens) == (is_bad and was_bad and adds_bad_error)

  // A good estimate is never blamed, and the first bad one never escapes.
  claim if result.is_blamed { is_bad }
  claim if is_bad and not was_bad { result.is_blamed }

  if not miss.is_bad(tolerance) { return :sound }
  has_bad_input = inputs.any(input => input.leads_to(miss, tolerance))
  verdict_on_bad(has_bad_input, ratio(miss.factor, carried_factor(miss, inputs)) >= tolerance)
}

table verdict_on_bad(has_bad_input: Bool, has_own_error: Bool) -> Verdict {
  false | true  => :starts
  false | false => :adds_up
  true  | true  => :worsens
  true  | false => :inherits
}

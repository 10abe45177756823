// Decides whether one step introduced its bad estimate or inherited it.
//
// A planner works out a step's estimate from those of its inputs. So if a join's inputs gave 4 and
// 5 times the rows that were expected, a join that gives 20 times too many has added no error.
import ../plan { Run, Step, most_rows }

// An estimate is bad if it's off by this many times or more.
pub type Tolerance = F64 where it > 1.0

pub type Direction = more | fewer

// A step gave `factor` times more or fewer rows than expected. An exact estimate has a factor of 1.
pub type Miss {
  pub readonly direction: Direction,
  pub readonly factor: F64,
  pub readonly is_empty: Bool = false,
}
  claim 1.0 <= @factor <= most_rows
  claim if @is_empty { @direction == :fewer }

pub fn Miss.is_bad(self, tolerance: Tolerance) -> Bool { @factor >= tolerance }

spec fn Miss.is_exact(self) -> Bool { @factor == 1.0 and not @is_empty }

// Whether an input that missed like this passed a bad estimate on to a step that has `later`.
pub fn Miss.leads_to(self, later: Miss, tolerance: Tolerance) -> Bool {
  @is_bad(tolerance) and @direction == later.direction
}

// An input that's unexpectedly empty accounts for an empty result, however much was expected.
pub fn Miss.is_starved_by(self, inputs: [Miss]) -> Bool {
  @is_empty and inputs.any(input => input.is_empty)
}

// Rounding can turn a ratio of exactly 10 into 9.999999999999998, which would pass for a good
// estimate. So one that falls short of a whole number by this part of itself, or less, is made
// whole.
const rounding = 1.0e-14

pub fn ratio(larger: F64, smaller: F64) -> F64 {
  spec plain = larger / smaller
  claim if plain >= 1.0 { plain <= result <= plain * (1.0 + 1.0e-14) }
  claim if 1.0 <= smaller <= larger <= most_rows { 1.0 <= result <= most_rows }

  quotient = larger / smaller
  prove if 1.0 <= smaller <= larger <= most_rows { 1.0 <= quotient <= larger }
  prove if 1.0 <= quotient <= most_rows { quotient.ceil() <= most_rows.ceil() }
  if quotient.ceil() <= quotient * (1.0 + rounding) { quotient.ceil() } else { quotient }
}

pub fn measure(step: Step) -> Miss? {
  claim (result is none) == (step.run is none)

  // Both counts are over the step's own loops, and less than a row a loop counts as one.
  claim if step.run is some(run) and result is some(miss) {
    loops = F64(run.loops)
    actual = max(run.rows_per_loop * loops, loops)
    expected = max(step.expected_per_loop * loops, loops)
    (miss.direction == :fewer) == (actual < expected)
      and miss.factor == ratio(max(actual, expected), min(actual, expected))
      and miss.is_empty == (actual < expected and run.rows_per_loop == 0.0)
  }

  // A step whose estimate was right for each loop has no error, however often it ran.
  claim if step.run?.rows_per_loop == step.expected_per_loop { result?.factor == 1.0 }

  if step.run is none { return none }

  // The planner never expects less than a row a loop, so finding none instead of one isn't a miss.
  least = F64(step.loops())
  (actual, expected) = (max(step.actual_rows(), least), max(step.expected_rows(), least))
  if actual >= expected {
    return Miss { direction: :more, factor: ratio(actual, expected) }
  }

  Miss { direction: :fewer, factor: ratio(expected, actual), is_empty: step.actual_rows() == 0.0 }
}

// The loops cancel out: apart from rounding, a miss is the ratio of the figures per loop. The
// prover can't follow the rounding of much larger counts.
pub proof fn loops_cancel_out(step: Step, run: Run, miss: Miss) {
  require identical(step.run, some(run)), identical(measure(step), some(miss))
  require 1.0 <= run.rows_per_loop <= 1.0e18, 1.0 <= step.expected_per_loop <= 1.0e18

  spec (actual, expected) = (run.rows_per_loop, step.expected_per_loop)
  spec per_loop = if miss.direction == :more { actual / expected } else { expected / actual }
  claim is_close(miss.factor, per_loop)

  loops = F64(run.loops)
  prove actual * loops >= loops, expected * loops >= loops
  if miss.direction == :more {
    common_factor_cancels(actual, expected, loops)
  } else {
    common_factor_cancels(expected, actual, loops)
  }
}

spec fn is_close(found: F64, exact: F64) -> Bool {
  exact * (1.0 - 1.0e-12) <= found <= exact * (1.0 + 1.0e-12)
}

proof fn common_factor_cancels(larger: F64, smaller: F64, loops: F64) {
  require 1.0 <= larger <= 1.0e18, 1.0 <= smaller <= 1.0e18, 1.0 <= loops <= 1.0e19
  require larger * loops >= smaller * loops
  claim is_close(ratio(larger * loops, smaller * loops), larger / smaller)
}

// The product of the misses in one direction.
pub spec fn product_toward(direction: Direction, misses: [Miss]) -> F64 {
  claim result >= 1.0
  claim every miss in misses {
    if miss.direction == direction { result >= miss.factor }
  }

  claim if every miss in misses { miss.direction != direction or miss.factor == 1.0 } {
    result == 1.0
  }

  last = misses.last() else return 1.0
  earlier = product_toward(direction, misses[..misses.size - 1])
  if last.direction == direction { earlier * last.factor } else { earlier }
}

// How much of a miss its step's inputs account for, as a factor.
pub fn carried_factor(miss: Miss, inputs: [Miss]) -> F64 {
  spec is_starved = miss.is_empty and any input in inputs { input.is_empty }
  claim result
    == if is_starved {
      miss.factor
    } else {
      min(product_toward(miss.direction, inputs), miss.factor)
    }

  // Inputs never account for more than the whole miss, and those that missed the other way account
  // for none of it.
  claim 1.0 <= result <= miss.factor
  claim if every input in inputs { input.direction != miss.direction } { result == 1.0 }

  if miss.is_starved_by(inputs) { return miss.factor }
  var product = 1.0
  for done, input in inputs {
    invariant identical(product, product_toward(miss.direction, inputs[..done]))

    if input.direction == miss.direction { product *= input.factor }
  }

  min(product, miss.factor)
}

// - `starts`: its own error is bad, and no input's led to it.
// - `worsens`: an input's estimate was bad, and it adds a bad error of its own.
// - `adds_up`: no error was bad by itself, but here their product is.
pub table Verdict | is_blamed: Bool {
  never_ran       | false
  excused         | false
  sound           | false
  inherits        | false
  starts          | true
  worsens         | true
  adds_up         | true
}

pub fn judge(miss: Miss, inputs: [Miss], tolerance: Tolerance) -> Verdict {
  spec is_bad = miss.factor >= tolerance
  spec was_bad = any input in inputs {
    input.factor >= tolerance and input.direction == miss.direction
  }

  spec adds_bad_error = ratio(miss.factor, carried_factor(miss, inputs)) >= tolerance
  claim (result == :sound) == (not is_bad)
  claim (result == :starts) == (is_bad and not was_bad and adds_bad_error)
  claim (result == :adds_up) == (is_bad and not was_bad and not adds_bad_error)
  claim (result == :inherits) == (is_bad and was_bad and not adds_bad_error)
  claim (result == :worsens) == (is_bad and was_bad and adds_bad_error)

  // A good estimate is never blamed, and the first bad one never escapes.
  claim if result.is_blamed { is_bad }
  claim if is_bad and not was_bad { result.is_blamed }

  // An error that no input had any part in starts here.
  claim if is_bad
      and every input in inputs { input.direction != miss.direction or input.is_exact() } {
    result == :starts
  }

  // A step that's no further off than one of its inputs isn't blamed for that input's error.
  claim every input in inputs {
    if input.direction == miss.direction and input.factor >= miss.factor { not result.is_blamed }
  }

  prove ratio(miss.factor, 1.0) >= miss.factor, ratio(miss.factor, miss.factor) == 1.0
  if not miss.is_bad(tolerance) { return :sound }
  has_bad_input = inputs.any(input => input.leads_to(miss, tolerance))
  verdict_on_bad(has_bad_input, ratio(miss.factor, carried_factor(miss, inputs)) >= tolerance)
}

table verdict_on_bad(has_bad_input: Bool, has_own_error: Bool) -> Verdict {
  false | true  => :starts
  false | false => :adds_up
  true  | true  => :worsens
  true  | false => :inherits
}

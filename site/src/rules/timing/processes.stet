// A Gather's input runs in several processes at once, so its loops add up to more than the clock
// showed.
import ../plan { Loops, Micros, Plan, Step }
import ../titles { is_gather }

// Which totals are compared.
pub table Basis | label: Str {
  clock         | "Clock"
  work          | "Work"
}

// The count is the first divided by the second. It may be a fraction, so both are kept.
pub data Processes { input_loops: Loops, gather_loops: Loops } where input_loops >= gather_loops

const one_process = Processes { input_loops: 1, gather_loops: 1 }

pub fn Processes.are_several(self) -> Bool { @input_loops > @gather_loops }

// The Gather whose input this step is. A subquery that's printed under one isn't its input.
pub fn gathered_by(plan: Plan, at: Size) -> Size? {
  step = plan.steps[at]
  parent = try step.parent
  if step.role == :input and is_gather(plan.steps[parent].title) { parent } else { none }
}

pub fn count_processes(plan: Plan) -> List<Processes> {
  claim result.size == plan.steps.size
  claim every at, processes in result { processes == processes_of(plan, at) }

  var counts = List<Processes>()
  for at, step in plan.steps {
    counts.push(
      if gathered_by(plan, at) is some(gather) {
        (input_loops, gather_loops) = (step.loops(), plan.steps[gather].loops())
        if 0 < gather_loops < input_loops {
          Processes { input_loops, gather_loops }
        } else {
          one_process
        }
      } else if step.parent is some(parent) {
        counts[parent]
      } else {
        one_process
      }
    )
  }

  counts
}

// The nearest Gather whose input the step is inside decides.
pub spec fn processes_of(plan: Plan, at: Size) -> Processes {
  require at < plan.steps.size
  decreases at

  step = plan.steps[at]
  parent = step.parent else return one_process
  if step.role != :input or not is_gather(plan.steps[parent].title) {
    return processes_of(plan, parent)
  }

  (some(input), some(gather)) = (step.run, plan.steps[parent].run) else return one_process
  if input.loops <= gather.loops { return one_process }
  Processes { input_loops: input.loops, gather_loops: gather.loops }
}

pub fn total_time(step: Step, processes: Processes, basis: Basis) -> Micros {
  claim is_total(result, step, processes, basis)

  // The clock never shows more than the work, and shows just that if there's one process.
  claim result <= step.work()
  claim processes.are_several() or result == step.work()

  if basis == :work or not processes.are_several() { return step.work() }
  Micros(i128(step.work()) * i128(processes.gather_loops) / i128(processes.input_loops))
}

// A clock total is the most that all the processes could each have spent.
pub spec fn is_total(total: Int, step: Step, processes: Processes, basis: Basis) -> Bool {
  match basis {
    :work => total == step.work()
    :clock => total * processes.input_loops
      <= step.work() * processes.gather_loops
      < (total + 1) * processes.input_loops
  }
}

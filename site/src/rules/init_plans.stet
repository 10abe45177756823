// Matches InitPlans with the steps that read their results.
import ./plan { Plan }
import ./processes { gathered_by }
import ./results { named_in, returned_by }
import ./titles { is_gather }

// For each step, those that read it as an InitPlan.
pub fn find_init_readers(plan: Plan) -> List<Set<Size>> {
  claim result.size == plan.steps.size
  claim every init_plan, readers in result {
    every reader: Size { readers.has(reader) == is_reader(plan, reader, init_plan) }
  }

  by_result = index_by_result(plan)
  var readers = List.filled(plan.steps.size, Set<Size>())
  for at, step in plan.steps {
    for name in named_in(step.details) {
      for init_plan in by_result.get(name) else continue {
        if stand_in(plan, at, init_plan) is some(reader) { readers[init_plan].add(reader) }
      }
    }
  }

  readers
}

// A plan may have an InitPlan for each of thousands of partitions, so a step doesn't try them all.
fn index_by_result(plan: Plan) -> Map<Text, List<Size>> {
  var index = Map<Text, List<Size>>()
  for at, step in plan.steps {
    :init_plan(heading) = step.role else continue
    for name in returned_by(heading) { index.get_or_insert(name, []).push(at) }
  }

  index
}

// The reader, if this step names the InitPlan's result. It's none if the step is out of its reach.
fn stand_in(plan: Plan, namer: Size, init_plan: Size) -> Size? {
  holder = try plan.steps[init_plan].parent
  var at = namer, reader = namer
  while at > holder and at != init_plan {
    if gathered_by(plan, at) is some(gather) { reader = gather }
    at = try plan.steps[at].parent
  }

  if at == holder { reader } else { none }
}

pub spec fn is_reader(plan: Plan, reader: Size, init_plan: Size) -> Bool {
  require init_plan < plan.steps.size

  any namer in 0..plan.steps.size { reads_for(plan, reader, namer, init_plan) }
}

// The namer is at or below the step that the InitPlan is printed under, and outside the InitPlan.
spec fn reads_for(plan: Plan, reader: Size, namer: Size, init_plan: Size) -> Bool {
  require namer < plan.steps.size, init_plan < plan.steps.size

  holder = plan.steps[init_plan].parent else return false
  named_in(plan.steps[namer].details).any(name => is_result_of(plan, name, init_plan))
    and is_within(plan, namer, holder)
    and not is_within(plan, namer, init_plan)
    and reader == (outermost_gather(plan, namer, holder) else namer)
}

spec fn is_result_of(plan: Plan, name: Text, init_plan: Size) -> Bool {
  init_plan < plan.steps.size
    and plan.steps[init_plan].role is :init_plan(heading)
    and returned_by(heading).has(name)
}

spec fn is_within(plan: Plan, at: Size, top: Size) -> Bool {
  require at < plan.steps.size
  claim if result { top <= at }
  decreases at

  at == top or (plan.steps[at].parent is some(parent) and is_within(plan, parent, top))
}

// Of the Gathers whose input the step is inside, the highest that isn't above `top`.
spec fn outermost_gather(plan: Plan, at: Size, top: Size) -> Size? {
  require at < plan.steps.size
  claim if result is some(gather) { gather < at }
  decreases at

  if at == top { return none }
  parent = plan.steps[at].parent else return none
  if outermost_gather(plan, parent, top) is some(higher) { return higher }
  if plan.steps[at].role == :input and is_gather(plan.steps[parent].title) { parent } else { none }
}

// Matches InitPlans with the steps that read their results.
import ../plan { Plan, Step }
import ../titles { is_gather }
import ./processes { gathered_by }
import ./results { named_in, returned_by }

// For each step, those that read it as an InitPlan.
pub fn find_init_readers(plan: Plan) -> List<Set<Size>> {
  claim result.size == plan.steps.size
  claim every init_plan, readers in result {
    every reader: Size { readers.has(reader) == is_reader(plan, reader, init_plan) }
  }

  by_result = index_by_result(plan)
  var readers = List.filled(plan.steps.size, Set<Size>())
  for namer, step in plan.steps {
    invariant every init_plan, found in readers {
      every reader: Size {
        found.has(reader) == any earlier in 0..namer { reads_for(plan, reader, earlier, init_plan) }
      }
    }

    spec before = readers
    named = named_by(step, by_result)
    prove every init_plan: Size {
      named.has(init_plan)
        == named_in(step.details).any(name => is_result_of(plan, name, init_plan))
    }

    for done, init_plan in named {
      invariant every at, found in readers {
        every reader: Size {
          found.has(reader)
            == (before[at].has(reader)
              or (named[..done].has(at) and reads_for(plan, reader, namer, at)))
        }
      }

      if stand_in(plan, namer, init_plan) is some(reader) { readers[init_plan].add(reader) }
    }
  }

  readers
}

// The InitPlans whose results a step names, wherever they are.
fn named_by(step: Step, by_result: Map<Text, List<Size>>) -> List<Size> {
  claim every at: Size {
    result.has(at) == named_in(step.details).any(name => is_listed(by_result, name, at))
  }

  var named = List<Size>()
  names = named_in(step.details)
  for name in names {
    if by_result.get(name) is some(init_plans) { named.extend(init_plans) }
  }

  named
}

spec fn is_listed(index: Map<Text, List<Size>>, name: Text, at: Size) -> Bool {
  index.get(name) is some(listed) and listed.has(at)
}

// A plan may have an InitPlan for each of thousands of partitions, so a step doesn't try them all.
fn index_by_result(plan: Plan) -> Map<Text, List<Size>> {
  claim every name: Text {
    every at: Size { is_listed(result, name, at) == is_result_of(plan, name, at) }
  }

  var index = Map<Text, List<Size>>()
  for at, step in plan.steps {
    :init_plan(heading) = step.role else continue
    names = returned_by(heading)
    for done, returned in names {
      invariant every name: Text {
        every other: Size {
          is_listed(index, name, other)
            == if other == at {
              names[..done].has(name)
            } else {
              other < at and is_result_of(plan, name, other)
            }
        }
      }

      index.get_or_insert(returned, []).push(at)
    }
  }

  index
}

// The reader, if this step names the InitPlan's result. It's none if the step is out of its reach.
fn stand_in(plan: Plan, namer: Size, init_plan: Size) -> Size? {
  proved require namer < plan.steps.size, init_plan < plan.steps.size
  claim result == reader_for(plan, namer, init_plan)

  holder = try plan.steps[init_plan].parent
  var at = namer, reader = namer
  while at > holder and at != init_plan {
    invariant at < plan.steps.size
    invariant is_within(plan, namer, holder) == is_within(plan, at, holder)
    invariant is_within(plan, namer, init_plan) == is_within(plan, at, init_plan)
    invariant (outermost_gather(plan, namer, holder) else namer)
      == (outermost_gather(plan, at, holder) else reader)

    if gathered_by(plan, at) is some(gather) { reader = gather }
    at = try plan.steps[at].parent
  }

  if at == holder { reader } else { none }
}

pub spec fn is_reader(plan: Plan, reader: Size, init_plan: Size) -> Bool {
  require init_plan < plan.steps.size

  any namer in 0..plan.steps.size { reads_for(plan, reader, namer, init_plan) }
}

spec fn reads_for(plan: Plan, reader: Size, namer: Size, init_plan: Size) -> Bool {
  require namer < plan.steps.size, init_plan < plan.steps.size

  named_in(plan.steps[namer].details).any(name => is_result_of(plan, name, init_plan))
    and reader_for(plan, namer, init_plan) == reader
}

// The namer has to be at or below the step that the InitPlan is printed under, and outside the
// InitPlan.
spec fn reader_for(plan: Plan, namer: Size, init_plan: Size) -> Size? {
  require namer < plan.steps.size, init_plan < plan.steps.size
  claim if result is some(reader) { reader <= namer }

  holder = plan.steps[init_plan].parent else return none
  if not is_within(plan, namer, holder) or is_within(plan, namer, init_plan) { return none }
  outermost_gather(plan, namer, holder) else namer
}

spec fn is_result_of(plan: Plan, name: Text, init_plan: Size) -> Bool {
  init_plan < plan.steps.size
    and plan.steps[init_plan].role is :init_plan(heading)
    and returned_by(heading).has(name)
}

spec fn is_within(plan: Plan, at: Size, top: Size) -> Bool {
  require at < plan.steps.size
  claim if result { top <= at }
  decreases at

  at == top or (plan.steps[at].parent is some(parent) and is_within(plan, parent, top))
}

// Of the Gathers whose input the step is inside, the highest that isn't above `top`.
spec fn outermost_gather(plan: Plan, at: Size, top: Size) -> Size? {
  require at < plan.steps.size
  claim if result is some(gather) { gather < at }
  decreases at

  if at == top { return none }
  parent = plan.steps[at].parent else return none
  if outermost_gather(plan, parent, top) is some(higher) { return higher }
  if plan.steps[at].role == :input and is_gather(plan.steps[parent].title) { parent } else { none }
}

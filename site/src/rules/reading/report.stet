// Reads the text that PostgreSQL prints for EXPLAIN ANALYZE.
import ../plan { Micros, Plan }
import ../titles { is_join, least_inputs }
import ./footer { footer_time }
import ./lines { split_lines }
import ./problem { Problem }
import ./report_spec { are_nested, are_read_in_order, is_at_fault, is_kept, may_pass_over }
import ./root { find_root }
import ./step_lines { has_arrow_or_figures }
import ./tree { read_tree }

pub data Report {
  plan: Plan,
  is_timed: Bool,
  planning_time: Micros?,
  execution_time: Micros?,
  // By each step's position. It's kept out of the plan, from which verdicts and times are found.
  discards: Map<Size, F64> = Map(),
}

pub fn Report.discarded_per_loop(self, at: Size) -> F64 { @discards.get(at) else 0.0 }

pub fn read_report(text: Str) -> Report {
  spec all_lines = split_lines(text)

  // Each step is read from a line of its own, in the report's order, and has that line's figures.
  claim if succeeds { are_read_in_order(result.plan.steps, all_lines) }

  // No step is lost.
  claim if succeeds {
    every at in 0..all_lines.size { is_kept(all_lines, at, result.plan.steps) }
  }

  // Nothing above the root has an arrow. If any of it has figures, that's in a sentence, and the
  // root has no arrow either, so it can't be the input of a step that was passed over.
  claim if succeeds {
    any root in 0..all_lines.size {
      all_lines[root].number == result.plan.steps[0].first_line and may_pass_over(all_lines, root)
    }
  }

  // Each step stands under its parent, and under no later step.
  claim if succeeds { are_nested(result.plan.steps, all_lines) }

  // No join has lost an input, and nor has any other step that needs one.
  claim if succeeds {
    every at in 0..result.plan.steps.size { not lacks_input(result.plan, at) }
  }

  claim if succeeds {
    every at, step in result.plan.steps {
      if is_join(step.title) { result.plan.inputs(at).size >= 2 }
    }
  }

  // It says that there's no plan just when no line could begin one.
  claim (fails Problem { reason: :no_plan, .. })
    == every at in 0..all_lines.size { not has_arrow_or_figures(all_lines[at..]) }

  // Any other refusal names a line that begins a step.
  claim if fails problem and problem.reason != :no_plan {
    any at in 0..all_lines.size { is_at_fault(all_lines[at..], problem) }
  }

  lines = split_lines(text)
  start = find_root(lines)
  tree = read_tree(lines, start)
  plan = Plan(tree.steps)
  if first_lacking_input(plan) is some(short) {
    fail Problem { line: plan.steps[short].first_line, reason: :missing_input }
  }

  rest = lines[start..]
  Report {
    plan,
    is_timed: tree.is_timed == true,
    planning_time: footer_time(rest, :planning_time),
    execution_time: footer_time(rest, :execution_time),
    discards: tree.discards,
  }
}

pub fn find_problem(text: Str) -> Problem? {
  _ = read_report(text) catch problem { return problem }
  none
}

fn first_lacking_input(plan: Plan) -> Size? {
  claim if result is some(at) { at < plan.steps.size and lacks_input(plan, at) }
  claim every at in 0..(result else plan.steps.size) { not lacks_input(plan, at) }

  for at, step in plan.steps {
    if plan.inputs(at).size < least_inputs(step.title) { return at }
  }

  none
}

spec fn lacks_input(plan: Plan, at: Size) -> Bool {
  require at < plan.steps.size

  plan.inputs(at).size < least_inputs(plan.steps[at].title)
}

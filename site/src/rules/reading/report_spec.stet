// The terms in which the claims about reading are stated. None of this is ever run.
import ../plan { Step }
import ../titles { least_inputs }
import ./figures { read_figures }
import ./lines { Line }
import ./problem { Problem }
import ./step_lines {
  has_arrow, has_arrow_or_figures, has_figures, is_sentence, is_step_by_itself, is_step_once_mended,
}
import ./wrapped { read_wrapped }

pub spec fn may_pass_over(lines: [Line], root: Int) -> Bool {
  require 0 <= root < lines.size

  every at in 0..root {
    not has_arrow(lines[at])
      and if has_figures(lines[at]) { is_sentence(lines[at].text) and not has_arrow(lines[root]) }
  }
}

pub spec fn are_read_in_order(steps: [Step], lines: [Line]) -> Bool {
  (every later in 1..steps.size { steps[later - 1].first_line < steps[later].first_line })
    and every position, step in steps {
      any at in 0..lines.size {
        is_read_from(step, lines[at..]) and (position == 0 or has_arrow(lines[at]))
      }
    }
}

pub spec fn is_read_from(step: Step, lines: [Line]) -> Bool {
  lines.size > 0
    and step.first_line == lines[0].number
    and read_wrapped(lines) returns (figures, _)
    and step.title == figures.title
    and step.expected_per_loop == figures.expected_per_loop
    and identical(step.run, figures.run)
}

// A line that has a step in it begins one of the plan's steps. Or else it has no arrow, and was
// joined to the broken line of one, or is a sentence above them all.
pub spec fn is_kept(lines: [Line], at: Int, steps: [Step]) -> Bool {
  require 0 <= at < lines.size

  if not is_step_by_itself(lines[at].text) or begins_one_of(steps, lines[at]) { return true }
  if has_arrow(lines[at]) { return false }
  is_above = every step in steps { lines[at].number < step.first_line }
  (is_above and is_sentence(lines[at].text)) or any first in 0..at {
    begins_one_of(steps, lines[first])
      and read_wrapped(lines[first..]) returns (_, count)
      and at < first + count
  }
}

spec fn begins_one_of(steps: [Step], line: Line) -> Bool {
  any step in steps { step.first_line == line.number }
}

pub spec fn are_nested(steps: [Step], lines: [Line]) -> Bool {
  every child, step in steps {
    if step.parent is some(parent) { parent < child and is_parent(parent, child, steps, lines) }
  }
}

// Each step after the parent, as far as the child, is indented under the parent, and the branch of
// each one between them has ended.
spec fn is_parent(parent: Int, child: Int, steps: [Step], lines: [Line]) -> Bool {
  require 0 <= parent < child < steps.size

  least = indent_of(steps[parent].first_line, lines) + 2
  (every at in parent + 1..=child { indent_of(steps[at].first_line, lines) >= least })
    and every at in parent + 1..child {
      has_ended(steps[at].first_line, steps[child].first_line, lines)
    }
}

// Only a step or a subquery's heading ends a branch, by not being indented under its top.
pub spec fn has_ended(top: Int, by_line: Int, lines: [Line]) -> Bool {
  any line in lines {
    top < line.number <= by_line
      and line.indent < indent_of(top, lines) + 2
      and (has_arrow(line) or may_be_heading(line.text))
  }
}

pub spec fn may_be_heading(text: Str) -> Bool {
  text.starts_with("CTE") or text.starts_with("InitPlan") or text.starts_with("SubPlan")
}

pub spec fn indent_of(number: Int, lines: [Line]) -> Int {
  lines.first_where(line => line.number == number)?.indent else 0
}

pub spec fn is_at_fault(lines: [Line], problem: Problem) -> Bool {
  line = lines.first() else return false
  problem.line == line.number and match problem.reason {
    :no_plan => false
    :figures(fault) =>
      has_arrow_or_figures(lines) and read_figures(line.text.trim_prefix("->")) fails fault
    :not_indented | :partly_timed => has_arrow(line) or has_figures(line)
    :second_root => is_step_once_mended(lines)
    :missing_input => read_wrapped(lines) returns (figures, _) and least_inputs(figures.title) > 0
  }
}

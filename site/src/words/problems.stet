// Says why a report can't be read, and what to do about it.
import ../rules/reading/problem { Problem }

pub fn describe_problem(problem: Problem) -> Text {
  advice = match problem.reason {
    :no_plan => "There's no plan here. Paste what EXPLAIN ANALYZE prints as text, and not as JSON."
    :figures(:no_figures) => "This step needs a name and then its figures. Was it cut off?"
    :figures(:no_estimate) => "This step has no estimate. Run EXPLAIN ANALYZE without COSTS OFF."
    :figures(:no_measurement) => "This step has no actual rows. Run EXPLAIN with ANALYZE."
    :figures(:bad_figure) => "One of this step's figures is missing, cut off or not a number."
    :figures(:too_long) => "This step's loops come to over 1,000 days, which can't be right."
    :figures(:run_together) => "Two steps have run together. Was a line break lost in copying?"
    :not_indented => "This step isn't indented under another. Were the spaces lost in copying?"
    :second_root => "This step has no arrow, or begins a second plan. Paste one plan at a time."
    :partly_timed => "Either every step that ran must have a time, or none of them."
    :missing_input => "This step lacks an input, so the report may be cut off."
  }

  if problem.line is some(number) { "Line {number}: {advice}" } else { advice }
}

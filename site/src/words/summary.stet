// The main findings in a line each, for the page and for a reply to whoever sent the report.
import ../rules/analysis { Analysis, Finding }
import ./amounts { brief_time, count, loops, percent, processes, rows, times }
import ./explain { describe_excess }
import ./labels { step_label }

pub fn culprit_line(finding: Finding) -> Text {
  step = finding.step
  var line = "Expected {rows(step.expected_rows())}, got {count(step.actual_rows())}."
  if finding.estimate.verdict == :worsens {
    line.add(" Makes an inherited error {times(finding.estimate.own_factor())} worse.")
  }

  if not finding.trail.heirs.is_empty() {
    line.add(" Spreads to {finding.trail.heirs.size.with_noun("step", "steps")}.")
  }

  line
}

pub fn no_culprit_line(analysis: Analysis) -> Text {
  "No step is to blame for an error of {times(analysis.tolerance)} or more."
}

pub fn slowest_line(analysis: Analysis, finding: Finding) -> Text {
  shared = if analysis.is_divided(finding.at) {
    " shared by {processes(finding.time.processes)}"
  } else {
    ""
  }

  "{brief_time(finding.time.cost.own_time())} in {loops(finding.step.loops())}{shared}, {percent(finding.time.share)} of all own time."
}

pub fn no_slowest_line(analysis: Analysis) -> Str {
  if analysis.report.is_timed {
    "No step took any measurable time."
  } else {
    "This report has no times for its steps."
  }
}

pub fn wasteful_line(finding: Finding) -> Text {
  "Discards {rows(finding.discarded_rows)} to keep {count(finding.step.actual_rows())}."
}

pub fn discrepancy_line(analysis: Analysis, finding: Finding) -> Text {
  "{describe_excess(analysis, finding, brief_time(finding.time.cost.excess()))}."
}

pub fn outside_line(analysis: Analysis) -> Text? {
  time = brief_time(try analysis.time_outside_steps)
  "Another {time} went outside the steps, as on starting up or on triggers."
}

pub fn summary_text(analysis: Analysis) -> Text {
  var lines: List<Text> = ["Where estimates go wrong"]
  for finding in analysis.culprits() { lines.push(item(finding, culprit_line(finding))) }
  if analysis.culprits().is_empty() { lines.push(no_culprit_line(analysis)) }
  basis = if analysis.has_parallel_time() { " ({analysis.basis.label})" } else { "" }
  lines.push("\nWhere the time goes{basis}")
  lines.push(
    analysis.slowest().map(it => item(it, slowest_line(analysis, it)))
      else no_slowest_line(analysis)
  )
  if analysis.most_wasteful() is some(finding) { lines.push(item(finding, wasteful_line(finding))) }
  if outside_line(analysis) is some(line) { lines.push(line) }
  for finding in analysis.discrepancies() {
    lines.push(item(finding, discrepancy_line(analysis, finding)))
  }

  lines.join("\n")
}

fn item(finding: Finding, line: Str) -> Text { "- {step_label(finding)}. {line}" }

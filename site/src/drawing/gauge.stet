// Turns a number of rows into the thickness of a pipe.
import ../rules/analysis { Analysis, Finding }

// Row counts differ by powers of ten, so no one scale suits every plan. With `area`, a round pipe's
// cross-section is in proportion to its rows.
pub table Scale | label: Str {
  area          | "Area"
  width         | "Width"
  log           | "Log"
}

const thickest = 38.0
const thinnest = 1.5

pub data Gauge { scale: Scale, most_rows: F64 }

pub fn Gauge.new(analysis: Analysis, scale: Scale) -> Gauge {
  var most_rows = 1.0
  for finding in analysis.findings {
    most_rows = max(most_rows, max(finding.step.actual_rows(), shadow_rows(finding) else 0.0))
  }

  Gauge { scale, most_rows }
}

// A bad estimate is drawn too, as the shadow of the pipe that was expected.
pub fn shadow_rows(finding: Finding) -> F64? {
  verdict = finding.estimate.verdict
  if verdict.is_blamed or verdict == :inherits { finding.step.expected_rows() } else { none }
}

pub fn Gauge.thickness(self, rows: F64) -> F64 {
  part = match @scale {
    :area => (rows / @most_rows).sqrt()
    :width => rows / @most_rows
    :log => rows.log1p() / @most_rows.log1p()
  }

  max(thinnest, thickest * part).round_to(1)
}

test "the fullest pipe is the thickest, and an empty one can still be seen" (scale: Scale) {
  gauge = Gauge { scale, most_rows: 9999.0 }
  expect gauge.thickness(9999.0) == 38.0 and gauge.thickness(0.0) == 1.5
}

test "more rows never make a thinner pipe" (scale: Scale, rows: u32, extra: u32) {
  gauge = Gauge { scale, most_rows: 1.0e10 }
  expect gauge.thickness(F64(rows)) <= gauge.thickness(F64(rows) + F64(extra))
}

expect Gauge { scale: :width, most_rows: 400.0 }.thickness(100.0) == 9.5
expect Gauge { scale: :area, most_rows: 400.0 }.thickness(100.0) == 19.0
expect Gauge { scale: :log, most_rows: 9999.0 }.thickness(99.0) == 19.0

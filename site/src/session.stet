// Which report is open, and which of its steps is selected.
import ./rules/analysis { analyze }
import ./rules/blame { Tolerance }
import ./rules/report { Report, read_report }
import ./samples/samples { Sample }

pub var sample = Sample.runaway_loop
pub var tolerance: Tolerance = 10.0
var chosen: Size? = none

pub live analysis = analyze(read_sample(@sample), @tolerance)

// Until a step is chosen, the one that most needs a look is selected.
pub live selected: Size =
  @chosen else @analysis.culprits().first()?.at else @analysis.slowest()?.at else 0

fn read_sample(shown: Sample) -> Report {
  read_report(shown.report) catch _ { panic("the tests read every sample") }
}

pub fn open(next: Sample) {
  @sample = next
  @chosen = none
}

pub fn select(at: Size) { @chosen = at }

pub fn move_selection(by: Int) {
  select((@selected + by).clamp(0, @analysis.findings.size - 1))
}

pub fn set_tolerance(next: Tolerance) { @tolerance = next }

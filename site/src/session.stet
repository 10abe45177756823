// Which report is open, and which of its steps is selected.
import storage
import ./rules/analysis { analyze }
import ./rules/blame/blame { Tolerance }
import ./rules/reading/report { Report, find_problem, read_report }
import ./rules/timing/processes { Basis }
import ./samples/samples { Sample }

// A report can quote private data, so it's kept only as long as its tab. That also lets two tabs
// show different ones.
live saved = storage.slot("report", "", area: :session)
var picked: Sample? = none
var chosen: Size? = none

// Counts each plan that's opened and each step that's selected, even if it's the same one again.
pub var choices = 0
pub var tolerance: Tolerance = 10.0
pub var basis = Basis.clock

pub live own_text: Text? = if find_problem(@saved.value) is none { @saved.value } else { none }

// This is none while the person's own report is open.
pub live sample: Sample? = if @own_text is none { @picked else :runaway_loop } else { @picked }
pub live text: Text = if @sample is some(shown) { shown.report } else { @saved.value }
live report = read_checked(@text)
pub live analysis = analyze(@report, @tolerance, @basis)

// Until a step is chosen, the one that most needs a look is selected.
pub live selected: Size =
  @chosen else @analysis.culprits().first()?.at else @analysis.slowest()?.at else 0

fn read_checked(checked: Str) -> Report {
  read_report(checked) catch _ { panic("only a sample or a report with no problem is opened") }
}

pub fn open(next: Sample?) {
  @picked = next
  @chosen = none
  @choices += 1
}

pub fn open_own(own: Str) {
  @saved.set(own)
  open(none)
}

pub fn select(at: Size) {
  @chosen = at
  @choices += 1
}

pub fn move_selection(by: Int) {
  select((@selected + by).clamp(0, @analysis.findings.size - 1))
}

pub fn set_tolerance(next: Tolerance) { @tolerance = next }

pub fn set_basis(next: Basis) { @basis = next }

// Which report is open, and which of its steps is selected.
import storage
import ./rules/analysis { analyze }
import ./rules/blame/blame { Tolerance }
import ./rules/reading/report { Report, find_problem, read_report }
import ./rules/timing/processes { Basis }
import ./samples/samples { Sample }

// A report can quote private data, so it's kept only as long as its tab. That also lets two tabs
// show different ones.
live saved = storage.slot("report", "", area: :session)

// What the person asked for, if anything. `sample` and `selected` are what the page shows.
var sample_asked_for: Sample? = none
var step_asked_for: Size? = none

// Opening a plan or selecting a step asks for its card to be shown, even if it's the same one
// again.
pub var requests_to_show_card = 0

pub var tolerance: Tolerance = 10.0
pub var basis = Basis.clock

pub live own_text: Text? = if find_problem(@saved.value) is none { @saved.value } else { none }

// This is none while the person's own report is open.
pub live sample: Sample? = if @own_text is none {
  @sample_asked_for else :runaway_loop
} else {
  @sample_asked_for
}

pub live text: Text = if @sample is some(shown) { shown.report } else { @saved.value }
live report = read_checked(@text)
pub live analysis = analyze(@report, @tolerance, @basis)

// Until a step is asked for, the one that most needs a look is selected.
pub live selected: Size =
  @step_asked_for else @analysis.culprits().first()?.at else @analysis.slowest()?.at else 0

fn read_checked(checked: Str) -> Report {
  read_report(checked) catch _ { panic("only a sample or a report with no problem is opened") }
}

pub fn open(next: Sample?) {
  @sample_asked_for = next
  @step_asked_for = none
  @requests_to_show_card += 1
}

pub fn open_own(own: Str) {
  @saved.set(own)
  open(none)
}

pub fn select(at: Size) {
  @step_asked_for = at
  @requests_to_show_card += 1
}

pub fn move_selection(by: Int) {
  select((@selected + by).clamp(0, @analysis.findings.size - 1))
}

pub fn set_tolerance(next: Tolerance) { @tolerance = next }

pub fn set_basis(next: Basis) { @basis = next }

// What the page would find in a report or a plan, where an estimate is bad from 10 times off.
import ../rules/analysis { Analysis, analyze }
import ../rules/blame/excuses { Excuse, find_excuses }
import ../rules/plan { Plan }
import ../rules/reading/report { Report, read_report }
import ../rules/timing/processes { Basis }
import ./sketch { sketch }

pub fn analyze_text(text: Str, basis: Basis) -> Analysis { analyze(read_report(text), 10.0, basis) }

// This is for a plan that was sketched or built, and so has no report.
pub fn analyze_plan(take plan: Plan, basis: Basis) -> Analysis {
  analyze(Report { plan, is_timed: false, planning_time: none, execution_time: none }, 10.0, basis)
}

// Each step's own time in microseconds, where a discrepancy is negative.
pub fn balances(analysis: Analysis) -> List<Int> {
  analysis.findings.map(it => it.time.cost.own_time() - it.time.cost.excess())
}

// The same in milliseconds, as a report prints them.
pub fn own_times(text: Str, basis: Basis) -> List<F64> {
  balances(analyze_text(text, basis)).map(time => F64(time) / 1000.0)
}

pub fn excuses_in(outline: Text) -> List<Excuse?> { find_excuses(sketch(outline)) }

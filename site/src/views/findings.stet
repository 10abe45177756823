import icons { Icon }
import widgets/toasts
import ../rules/analysis { Finding }
import ../rules/blame/blame { Tolerance }
import ../rules/timing/processes { Basis }
import ../session
import ../words/amounts { brief_time, times }
import ../words/summary
import ./step_link { StepLink }

const tolerances: List<Tolerance> = [2.0, 10.0, 100.0]

// The two answers that someone comes for.
pub view Findings() {
  report = session.analysis.report

  <section class="panel" aria-label="Findings">
    <Culprits/>
    <TimeSinks/>
    <footer>
      if report.execution_time is some(time) { <span>"Ran in {brief_time(time)}"</span> }
      if report.planning_time is some(time) { <span>"Planned in {brief_time(time)}"</span> }
      <button class="ghost small" on.click={copy_findings()}>
        <Icon name={icons.clipboard}/>"Copy findings"
      </button>
    </footer>
  </section>
}

view Culprits() {
  culprits = session.analysis.culprits()

  <div class="part culprits tone-blamed">
    <header>
      <h2>"Where estimates go wrong"</h2>
      <span class="muted">"by"</span>
      <div class="segmented" role="group" aria-label="How far off a bad estimate is">
        for i, tolerance in tolerances key i {
          <button
            class="small"
            aria-pressed={session.tolerance == tolerance}
            on.click={session.set_tolerance(tolerance)}
          >
            {times(tolerance)}
          </button>
        }
      </div>
    </header>
    <ul>
      for finding in culprits {
        <Item finding={finding} line={summary.culprit_line(finding)}/>
      }
      if culprits.is_empty() { <li>{summary.no_culprit_line(session.analysis)}</li> }
    </ul>
  </div>
}

view TimeSinks() {
  <div class="part time-sinks tone-time">
    <header>
      <h2>"Where the time goes"</h2>
      if session.analysis.has_parallel_time() {
        <div class="segmented" role="group" aria-label="Which times are compared">
          for basis in Basis.all {
            <button
              class="small"
              aria-pressed={session.basis == basis}
              on.click={session.set_basis(basis)}
            >
              {basis.label}
            </button>
          }
        </div>
      }
    </header>
    <ul>
      match session.analysis.slowest() {
        some(finding) => <Item
          finding={finding}
          line={summary.slowest_line(session.analysis, finding)}
        />
        none => <li>{summary.no_slowest_line(session.analysis)}</li>
      }
      if session.analysis.most_wasteful() is some(finding) {
        <Item finding={finding} line={summary.wasteful_line(finding)}/>
      }
      if summary.outside_line(session.analysis) is some(line) { <li>{line}</li> }
      for finding in session.analysis.discrepancies() {
        <Item finding={finding} line={summary.discrepancy_line(session.analysis, finding)}/>
      }
    </ul>
  </div>
}

view Item(finding: Finding, line: Str) {
  <li><StepLink class="headline" finding={finding}/><p>{line}</p></li>
}

action copy_findings() {
  skip if running

  if await Clipboard.write(summary.summary_text(session.analysis)) {
    toasts.show("Findings copied.", kind: :success)
  } else {
    toasts.show("This browser wouldn't copy them.", kind: :error)
  }
}

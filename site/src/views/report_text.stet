import icons { Icon }
import extra/code_view
import ../session
import ./editor { open_editor }

// The report as it was given, with the selected step's lines marked.
pub view ReportText() {
  step = session.analysis.findings[session.selected].step

  <section class="panel report">
    <header class="row">
      <h2>"The report"</h2>
      <button class="small end" on.click={open_editor(session.text)}>
        <Icon name={icons.pencil}/>"Edit"
      </button>
    </header>
    <code_view.Lines
      text={session.text}
      title="The report"
      marked={(step.first_line, step.last_line)}
    />
  </section>
}

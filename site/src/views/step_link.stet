import ../rules/analysis { Finding }
import ../rules/titles { short_title }
import ../session

// A step's number and name, which select it.
pub view StepLink(finding: Finding, ...button) {
  fn select() {
    session.select(finding.at)
    Window.scroll_into_view("inspector-title")
  }

  <button class="plain step-link" on.click={select()} ...>
    <span class="ordinal">"{finding.at + 1}"</span>
    " "
    <span class="name">{short_title(finding.step.title)}</span>
  </button>
}

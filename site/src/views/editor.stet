// The dialog in which a report is pasted or corrected.
import extra/code_view
import widgets/dialog
import ../rules/report { find_problem }
import ../session
import ../words/problems { describe_problem }

const example = """
  Sort  (cost=9.1..9.2 rows=12 width=8) (actual time=4.100..4.200 rows=900 loops=1)
    ->  Seq Scan on t  (cost=0.0..8.0 rows=12 width=8) (actual time=0.010..3.500 rows=900 loops=1)
  """

var is_open = false
var draft = ""
var began_as = ""

live problem = if @draft.is_blank() { none } else { find_problem(@draft) }

// Opening it on the same text again brings back what was typed, so a stray click loses nothing.
pub fn open_editor(text: Str) {
  if text != @began_as { (@draft, @began_as) = (text, text) }
  @is_open = true
}

fn discard() { (@is_open, @draft, @began_as) = (false, "", "") }

fn submit() {
  if find_problem(@draft) is not none { return }
  session.open_own(@draft)
  discard()
}

fn mark_line(text: Str, number: Int?) -> List<code_view.Mark> {
  line = number else return []
  [code_view.Mark { line, start: 0, end: text.lines()[line - 1].size }]
}

pub view Editor() {
  if not @is_open { return }

  <dialog.Dialog class="editor" aria-label="Your report" on.close={@is_open = false}>
    <form on.submit={submit()}>
      <hgroup>
        <h2>"Your report"</h2>
        <p>
          "Paste what PostgreSQL prints for "
          <code>"EXPLAIN ANALYZE"</code>
          ". It never leaves this tab."
        </p>
      </hgroup>
      <code_view.CodeField
        aria-label="Report text"
        autofocus
        placeholder={example}
        value={edit @draft}
        marks={mark_line(@draft, @problem?.line)}
      />
      <p class="danger problem" role="status">
        if @problem is some(found) { {describe_problem(found)} }
      </p>
      <footer>
        <button type="button" on.click={discard()}>"Cancel"</button>
        <button class="primary" disabled={@draft.is_blank() or @problem is not none}>
          "Read plan"
        </button>
      </footer>
    </form>
  </dialog.Dialog>
}

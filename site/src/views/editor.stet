// The ways that a report comes in, and the dialog in which it's pasted or corrected.
import uploads
import extra/code_view
import widgets/dialog
import widgets/toasts
import ../rules/reading/report { find_problem }
import ../session
import ../words/problems { describe_problem }

const example = """
  Sort  (cost=9.1..9.2 rows=12 width=8) (actual time=4.100..4.200 rows=900 loops=1)
    ->  Seq Scan on t  (cost=0.0..8.0 rows=12 width=8) (actual time=0.010..3.500 rows=900 loops=1)
  """

var is_open = false
var draft = ""
var began_as = ""

live problem = if @draft.is_blank() { none } else { find_problem(@draft) }

// Opening it on the same text again brings back what was typed, so a stray click loses nothing.
pub fn open_editor(text: Str) {
  if text != @began_as {
    replace_draft(text)
    @began_as = text
  }

  @is_open = true
}

fn replace_draft(text: Str) {
  if @draft != @began_as and @draft != text and not @draft.is_blank() {
    offer_draft_back(@draft, @began_as)
  }

  @draft = text
}

action offer_draft_back(lost: Text, lost_began_as: Text) {
  restart if running

  if await toasts.show_with_button("What you had typed was replaced.", "Undo") {
    (@is_open, @draft, @began_as) = (true, lost, lost_began_as)
  }
}

fn discard() { (@is_open, @draft, @began_as) = (false, "", "") }

fn submit() {
  if find_problem(@draft) is not none { return }
  replace_own(@draft)
  discard()
}

// A report that's pasted or dropped on the page is shown at once, unless it needs mending.
pub fn receive(text: Str) {
  if text.is_blank() { return }
  if @is_open {
    replace_draft(text)
  } else if find_problem(text) is none {
    replace_own(text)
  } else {
    open_editor(text)
  }
}

pub action receive_files(files: List<File>) {
  restart if running

  file = files.first() else return
  if await Files.read_text(file) is some(text) and not text.is_blank() {
    receive(text)
  } else {
    toasts.show("That file is empty, or isn't UTF-8 text.", kind: :error)
  }
}

fn replace_own(text: Str) {
  if session.own_text is some(lost) and lost != text { offer_plan_back(lost) }
  session.open_own(text)
}

action offer_plan_back(lost: Text) {
  restart if running

  if await toasts.show_with_button("Your earlier plan was replaced.", "Undo") {
    session.open_own(lost)
  }
}

fn mark_line(text: Str, number: Int?) -> List<code_view.Mark> {
  line = number else return []
  [code_view.Mark { line, start: 0, end: text.lines()[line - 1].size }]
}

pub view Editor() {
  if not @is_open { return }

  <dialog.Dialog class="editor" aria-label="Your report" on.close={@is_open = false}>
    <form on.submit={submit()}>
      <hgroup>
        <h2>"Your report"</h2>
        <p>
          "Paste what PostgreSQL prints for "
          <code>"EXPLAIN ANALYZE"</code>
          ". It never leaves this tab."
        </p>
      </hgroup>
      <code_view.CodeField
        aria-label="Report text"
        autofocus
        placeholder={example}
        value={edit @draft}
        marks={mark_line(@draft, @problem?.line)}
      />
      <p class="danger problem" role="status">
        if @problem is some(found) { {describe_problem(found)} }
      </p>
      <footer>
        <uploads.FileButton class="ghost open" multiple={false} on.files={receive_files(value)}>
          "Open a file"
        </uploads.FileButton>
        <button type="button" on.click={discard()}>"Cancel"</button>
        <button class="primary" disabled={@draft.is_blank() or @problem is not none}>
          "Read plan"
        </button>
      </footer>
    </form>
  </dialog.Dialog>
}

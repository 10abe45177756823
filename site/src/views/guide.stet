// The page's keys, and the dialog that explains them and the drawing.
import widgets/dialog
import widgets/shortcuts { Command }
import ../session
import ./editor { open_editor }

type Shortcut = next | previous | edit_report | help

const commands: List<Command<Shortcut>> = [
  Command { id: Shortcut.next, label: "Next step", keys: "j" },
  Command { id: Shortcut.previous, label: "Previous step", keys: "k" },
  Command { id: Shortcut.edit_report, label: "Edit the report", keys: "e" },
  Command { id: Shortcut.help, label: "This guide", keys: "?" },
]

var is_open = false
var listener = shortcuts.Listener()

pub fn open_guide() { @is_open = true }

pub fn press(event: KeyEvent) {
  shortcut = @listener.press(event, commands) else return
  match shortcut {
    :next => session.move_selection(1)
    :previous => session.move_selection(-1)
    :edit_report => open_editor(session.text)
    :help => open_guide()
  }
}

pub view Guide() {
  if not @is_open { return }

  <dialog.Dialog class="guide" aria-label="How to read the drawing" on.close={@is_open = false}>
    <div class="stack">
      <header class="row">
        <h2>"How to read the drawing"</h2>
        <button class="small end" on.click={@is_open = false}>"Close"</button>
      </header>
      <p>
        "Rows flow up from the scans to the result, and more rows make a thicker pipe. "
        "A report's figures are per loop, so each is first multiplied by its step's loops."
      </p>
      <Terms/>
      <shortcuts.Sheet commands={commands}/>
    </div>
  </dialog.Dialog>
}

view Terms() {
  <dl class="terms">
    <dt>"↑20× or ↓20×"</dt>
    <dd>"The step gave that many times more or fewer rows than expected."</dd>
    <dt class="tone-blamed">"starts here"</dt>
    <dd>"Its estimate is bad, and its inputs don't account for that."</dd>
    <dt class="tone-blamed">"grows here"</dt>
    <dd>"It was handed a bad estimate, and adds a bad error of its own."</dd>
    <dt class="tone-blamed">"adds up here"</dt>
    <dd>"Smaller errors multiply, and this is where they first get bad."</dd>
    <dt class="tone-inherited">"inherited"</dt>
    <dd>"Its estimate is bad because an input's was. Mend that one first."</dd>
    <dt class="tone-idle">"dashed card"</dt>
    <dd>"It never ran, or its count can't be compared. It isn't blamed."</dd>
    <dt class="tone-time">"Clock, Work"</dt>
    <dd>
      "Work is a step's time over all its loops. Clock divides that by the processes that ran it at once, inside a Gather."
    </dd>
    <dt class="tone-time">"own time"</dt>
    <dd>
      "Its time less its children's. An InitPlan's comes first out of the steps that read its result, and a CTE's out of its scans. The bar is its share of all own time."
    </dd>
    <dt class="tone-time">"gap"</dt>
    <dd>
      "Its inputs and SubPlans, with any InitPlan or CTE time that's counted here, come to this much more than it does."
    </dd>
    <dt>"Area, Width, Log"</dt>
    <dd>"Rows set a pipe's cross-section, or its width, or its width on a log scale."</dd>
  </dl>
}

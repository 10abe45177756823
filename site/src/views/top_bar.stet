import icons { Icon }
import ../samples/samples { Sample }
import ../session
import ./editor { open_editor }
import ./guide { open_guide }

pub view TopBar() {
  <header>
    <h1><Icon name={icons.network}/>"Query Plan Reader"</h1>
    <div class="plans">
      if session.own_text is not none {
        <button aria-pressed={session.sample is none} on.click={session.open(none)}>
          "Your plan"
        </button>
      }
      <span class="muted">"Samples"</span>
      <div class="segmented" role="group" aria-label="Samples">
        for sample in Sample.all {
          <button aria-pressed={session.sample == sample} on.click={session.open(sample)}>
            {sample.label}
          </button>
        }
      </div>
    </div>
    <div class="row end">
      <button class="ghost" aria-label="How to read this" on.click={open_guide()}>
        <Icon name={icons.book_open}/><span class="wide-only">"How to read this"</span>
      </button>
      <button class="primary" on.click={open_editor("")}>
        <Icon name={icons.clipboard_paste}/>"Paste a plan"
      </button>
    </div>
  </header>
}

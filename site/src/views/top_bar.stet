import icons { Icon }
import ../samples/samples { Sample }
import ../session

pub view TopBar() {
  <header>
    <h1><Icon name={icons.network}/>"Query Plan Reader"</h1>
    <div class="plans">
      <span class="muted">"Samples"</span>
      <div class="segmented" role="group" aria-label="Samples">
        for sample in Sample.all {
          <button aria-pressed={session.sample == sample} on.click={session.open(sample)}>
            {sample.label}
          </button>
        }
      </div>
    </div>
  </header>
}

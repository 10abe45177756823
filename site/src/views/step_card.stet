import ../drawing/layout { Place, card_height, card_width }
import ../rules/analysis { Finding }
import ../rules/titles { operation, target }
import ../session
import ../words/amounts { brief_time }
import ../words/labels { step_label, tone, verdict_label }

pub view StepCard(finding: Finding, place: Place) {
  <foreignObject
    x="{place.top.x - card_width / 2}"
    y="{place.top.y}"
    width="{card_width}"
    height="{card_height}"
  >
    <button
      class="plain step-card tone-{tone(finding.estimate.verdict).name}"
      style.--share="{(finding.time.share * 100.0).round_to(1)}%"
      aria-label={step_label(finding)}
      data-tip={finding.step.title}
      aria-current={session.selected == finding.at}
      on.click={session.select(finding.at)}
    >
      <span class="line">
        <span class="ordinal">"{finding.at + 1}"</span>
        <strong>{operation(finding.step.title).replace("Parallel ", "Par. ")}</strong>
        if session.analysis.report.is_timed and finding.step.run is not none {
          match finding.time.cost {
            :own(time) => <span class="time">{brief_time(time)}</span>
            :discrepancy(time) => <span class="time gap">"{brief_time(time)} gap"</span>
          }
        }
      </span>
      <span class="line">
        <span class="target">{target(finding.step.title) else ""}</span>
        <span class="verdict">{verdict_label(finding.estimate)}</span>
      </span>
    </button>
  </foreignObject>
}

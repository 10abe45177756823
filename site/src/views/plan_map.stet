import ../drawing/gauge { Gauge, Scale }
import ../drawing/layout { lay_out }
import ../session
import ./pipe { Pipe, PipeLabel }
import ./step_card { StepCard }
import ./viewport { Viewport }

var scale = Scale.area

pub view PlanMap() {
  <section class="panel map" aria-label="The plan as pipes">
    <Drawing key={session.text}/>
    <footer>
      <ul class="legend" aria-label="Legend">
        <li class="tone-blamed">"Introduces an error"</li>
        <li class="tone-inherited">"Inherits one"</li>
        <li class="tone-sound">"OK"</li>
        <li class="shadow">"Expected size"</li>
        <li class="tone-time">"Own time"</li>
      </ul>
      <div class="row">
        "Rows as"
        <div class="segmented" role="group" aria-label="How rows set a pipe's thickness">
          for choice in Scale.all {
            <button class="small" aria-pressed={@scale == choice} on.click={@scale = choice}>
              {choice.label}
            </button>
          }
        </div>
      </div>
    </footer>
  </section>
}

view Drawing() {
  live findings = session.analysis.findings
  live layout = lay_out(session.analysis.report.plan)
  live gauge = Gauge(session.analysis, @scale)
  live trail = Set.of(@findings[session.selected].trail.heirs + [session.selected])

  <Viewport layout={@layout}>
    for finding in @findings {
      <Pipe
        finding={finding}
        place={@layout.places[finding.at]}
        gauge={@gauge}
        is_flowing={@trail.has(finding.at)}
      />
    }
    for finding in @findings {
      <PipeLabel finding={finding} place={@layout.places[finding.at]} gauge={@gauge}/>
      <StepCard finding={finding} place={@layout.places[finding.at]}/>
    }
  </Viewport>
}

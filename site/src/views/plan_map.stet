import extra/zoomable { Zoom, Zoomable }
import ../drawing/camera { show_card }
import ../drawing/gauge { Gauge, Scale }
import ../drawing/layout { lay_out }
import ../session
import ./pipe { Pipe, PipeLabel }
import ./step_card { StepCard }

var scale = Scale.area

pub view PlanMap() {
  <section class="panel map" aria-label="The plan as pipes">
    <div class="frame"><Drawing key={session.text}/></div>
    <footer>
      <ul class="legend" aria-label="Legend">
        <li class="tone-blamed">"Introduces an error"</li>
        <li class="tone-inherited">"Inherits one"</li>
        <li class="tone-sound">"OK"</li>
        <li class="shadow">"Expected size"</li>
        <li class="tone-time">"Own time"</li>
      </ul>
      <div class="row">
        "Rows as"
        <div class="segmented" role="group" aria-label="How rows set a pipe's thickness">
          for choice in Scale.all {
            <button class="small" aria-pressed={@scale == choice} on.click={@scale = choice}>
              {choice.label}
            </button>
          }
        </div>
      </div>
    </footer>
  </section>
}

view Drawing() {
  var zoom = Zoom()
  live findings = session.analysis.findings
  live layout = lay_out(session.analysis.report.plan)
  live gauge = Gauge(session.analysis, @scale)
  live trail = Set.of(@findings[session.selected].heirs + [session.selected])

  // However large the plan, one card can be made to fill a phone's screen.
  live most_zoom = max(2.0, F64(max(@layout.width, @layout.height)) / 300.0)

  task follow_selection {
    restart on session.selected

    @zoom = show_card(@zoom, @layout, session.selected, Window.size())
  }

  <Zoomable label="Plan drawing" fills zoom={edit @zoom} most={@most_zoom}>
    <svg
      viewBox="0 0 {@layout.width} {@layout.height}"
      width="{@layout.width}"
      height="{@layout.height}"
    >
      for finding in @findings {
        <Pipe
          finding={finding}
          place={@layout.places[finding.at]}
          gauge={@gauge}
          is_flowing={@trail.has(finding.at)}
        />
      }
      for finding in @findings {
        <PipeLabel finding={finding} place={@layout.places[finding.at]} gauge={@gauge}/>
        <StepCard finding={finding} place={@layout.places[finding.at]}/>
      }
    </svg>
  </Zoomable>
}

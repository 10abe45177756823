import extra/zoomable { Zoom, Zoomable }
import ../drawing/camera { largest_scale, least_fit, show_card }
import ../drawing/gauge { Gauge, Scale }
import ../drawing/layout { lay_out }
import ../session
import ./pipe { Pipe, PipeLabel }
import ./step_card { StepCard }

var scale = Scale.area

pub view PlanMap() {
  <section class="panel map" aria-label="The plan as pipes">
    <div class="frame"><Drawing key={session.text}/></div>
    <footer>
      <ul class="legend" aria-label="Legend">
        <li class="tone-blamed">"Introduces an error"</li>
        <li class="tone-inherited">"Inherits one"</li>
        <li class="tone-sound">"OK"</li>
        <li class="shadow">"Expected size"</li>
        <li class="tone-time">"Own time"</li>
      </ul>
      <div class="row">
        "Rows as"
        <div class="segmented" role="group" aria-label="How rows set a pipe's thickness">
          for choice in Scale.all {
            <button class="small" aria-pressed={@scale == choice} on.click={@scale = choice}>
              {choice.label}
            </button>
          }
        </div>
      </div>
    </footer>
  </section>
}

view Drawing() {
  var zoom = Zoom()
  live findings = session.analysis.findings
  live layout = lay_out(session.analysis.report.plan)
  live gauge = Gauge(session.analysis, @scale)
  live trail = Set.of(@findings[session.selected].trail.heirs + [session.selected])
  live width = F64(@layout.width)
  live height = F64(@layout.height)

  // However large the plan, one card can be made to fill most of a phone's screen.
  live most_zoom = (max(@width, @height) / 300.0).clamp(2.0, largest_scale)
  live fit_at_least = least_fit(@zoom.scale)

  task follow_selection {
    restart on session.selected, session.choices

    @zoom = show_card(@zoom, @layout, session.selected, Window.size())
  }

  <Zoomable label="Plan drawing" fills zoom={edit @zoom} most={@most_zoom}>
    // A zoom is measured against this box, so the drawing has to fill it exactly. A wide plan's is
    // under a pixel tall, and is rounded, so neither its width nor its scale may follow from that.
    <svg
      viewBox="0 0 {@layout.width} {@layout.height}"
      width="{@layout.width}"
      height="{@layout.height}"
      preserveAspectRatio="xMidYMid slice"
      style.width="min({@width}px, 100cqw, {100.0 * @width / @height}cqh)"
      style.height="min({@height}px, 100cqh, {100.0 * @height / @width}cqw)"
      style.min-width="{@width * @fit_at_least}px"
      style.min-height="{@height * @fit_at_least}px"
    >
      for finding in @findings {
        <Pipe
          finding={finding}
          place={@layout.places[finding.at]}
          gauge={@gauge}
          is_flowing={@trail.has(finding.at)}
        />
      }
      for finding in @findings {
        <PipeLabel finding={finding} place={@layout.places[finding.at]} gauge={@gauge}/>
        <StepCard finding={finding} place={@layout.places[finding.at]}/>
      }
    </svg>
  </Zoomable>
}

import ../drawing/gauge { Gauge, shadow_rows }
import ../drawing/layout { Place }
import ../rules/analysis { Finding }
import ../words/amounts { count, rows }
import ../words/labels { role_label, tone }

// A browser works out every dash of a line for each frame, even those that are out of sight. So a
// pipe that goes further across than this, which is some 37 cards, has no dashes or ripples.
const longest_dashed = 10_000

// The pipe that carries a step's rows up to its parent.
pub view Pipe(finding: Finding, place: Place, gauge: Gauge, is_flowing: Bool) {
  (top, inlet) = (place.top, place.inlet)
  middle = (top.y + inlet.y) / 2

  // Both ends run on under the cards, so that a slanting pipe shows no corner.
  course =
    "M{top.x} {top.y + 20}V{top.y}C{top.x} {middle} {inlet.x} {middle} {inlet.x} {inlet.y}v-4"
  thickness = gauge.thickness(finding.step.actual_rows())
  may_dash = (top.x - inlet.x).abs() <= longest_dashed

  <g
    class="pipe tone-{tone(finding.estimate.verdict).name}"
    class.dry={may_dash and finding.step.actual_rows() == 0.0}
  >
    <path class="actual" d={course} stroke-width="{thickness}"/>
    if may_dash and is_flowing {
      <path class="ripples" d={course} stroke-width="{thickness / 2.0}"/>
    }
    if shadow_rows(finding) is some(expected) {
      <path class="expected" d={course} stroke-width="{gauge.thickness(expected)}"/>
    }
  </g>
}

// A pipe's figures go on the side that it bends away from.
pub view PipeLabel(finding: Finding, place: Place, gauge: Gauge) {
  step = finding.step
  is_left = place.top.x < place.inlet.x
  reach = gauge.thickness(max(step.actual_rows(), shadow_rows(finding) else 0.0)) / 2.0 + 7.0
  x = F64(place.top.x) + if is_left { -reach } else { reach }
  prefix = role_label(step.role).map(role => "{role}: ") else ""

  <g class="pipe-label" class.left={is_left}>
    <text class="rows" x="{x}" y="{place.top.y - 23}">
      if step.run is none { "{prefix}no rows" } else { "{prefix}{rows(step.actual_rows())}" }
    </text>
    if step.run is not none {
      <text class="guess" x="{x}" y="{place.top.y - 8}">
        "expected {count(step.expected_rows())}"
      </text>
    }
  </g>
}

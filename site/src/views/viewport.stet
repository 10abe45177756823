// The drawing's frame, which keeps the selected card in view. All that this takes is here and in
// viewport.css, apart from the page's own sizes in app.css.
//
// A Zoom's scale is measured against the <svg>'s box, which is the drawing fitted to the frame, and
// it stops at `largest_scale`. That's too little for a plan of thousands of scans, so:
//
// 1. Once it's zoomed in, the box is at least a `largest_scale`th of the drawing's size. The
//    largest scale then shows any card at its full size. `show_card` counts on that.
// 2. Such a box can be wider than the frame, so viewport.css lifts zoomable's limit on its width.
// 3. A wide plan's box is under a pixel tall, and is rounded. So its width and its height are each
//    given, and the drawing fills it, since neither its width nor its scale may follow from that.
import extra/zoomable { Zoom, Zoomable }
import ../drawing/layout { Layout, card_height, card_width }
import ../session

// No Zoom has a larger scale.
const largest_scale = 1000.0

// These are screen pixels for each of the drawing's.
const least_legible = 0.55
const comfortable = 0.8

// The frame's size is only known roughly, so a card has to be within this much of it to count as
// in sight.
const sure_part = 0.9

// The children are drawn in the layout's own pixels.
pub view Viewport(layout: Layout, children: view()) {
  var zoom = Zoom()
  live width = F64(layout.width)
  live height = F64(layout.height)
  live least_fit = if @zoom.scale > 1.0 { 1.0 / largest_scale } else { 0.0 }

  // However large the plan, one card can be made to fill most of a phone's screen.
  live most_zoom = (max(@width, @height) / 300.0).clamp(2.0, largest_scale)

  task follow_selection {
    restart on session.selected, session.requests_to_show_card

    @zoom = show_card(@zoom, layout, session.selected, Window.size())
  }

  <div class="frame">
    <Zoomable label="Plan drawing" fills zoom={edit @zoom} most={@most_zoom}>
      <svg
        viewBox="0 0 {layout.width} {layout.height}"
        width="{layout.width}"
        height="{layout.height}"
        preserveAspectRatio="xMidYMid slice"
        style.width="min({@width}px, 100cqw, {100.0 * @width / @height}cqh)"
        style.height="min({@height}px, 100cqh, {100.0 * @height / @width}cqw)"
        style.min-width="{@width * @least_fit}px"
        style.min-height="{@height * @least_fit}px"
      >
        children()
      </svg>
    </Zoomable>
  </div>
}

// Moves the view only if a step's card is out of sight, too small to read or too large to fit.
fn show_card(current: Zoom, layout: Layout, at: Size, window: (Int, Int)) -> Zoom {
  (frame_width, frame_height) = rough_frame(window)
  (width, height) = (F64(layout.width), F64(layout.height))
  fitted = min(frame_width / width, frame_height / height).clamp(1.0 / largest_scale, 1.0)
  (reach_x, reach_y) = (F64(card_width) / 2.0, F64(card_height))
  most_that_fits = sure_part * min(frame_width / reach_x, frame_height / reach_y) / 2.0
  is_right_size = least_legible <= fitted * current.scale <= most_that_fits
  scale = if is_right_size { current.scale } else { max(1.0, comfortable / fitted) }
  (top, magnified) = (layout.places[at].top, fitted * scale)
  x = aim(current.x * width, F64(top.x), reach_x, frame_width / magnified, width)
  y = aim(current.y * height, F64(top.y), reach_y, frame_height / magnified, height)
  Zoom(scale: scale, x: x / width, y: y / height)
}

// Along one axis, the middle of a view that's `seen` long and shows all within `reach` of a target.
// It doesn't look past the drawing's edges.
fn aim(middle: F64, target: F64, reach: F64, seen: F64, whole: F64) -> F64 {
  if seen >= whole { return whole / 2.0 }
  if (target - middle).abs() + reach <= sure_part * seen / 2.0 { return middle }
  target.clamp(seen / 2.0, whole - seen / 2.0)
}

const rem = 16.0

// These are copied from app.css, and have to change with it.
const widest_page = 110.0 * rem
const least_padding = 0.75 * rem
const most_padding = 1.5 * rem
const padding_part = 0.02
const side_column = 26.0 * rem
const column_gap = 1.0 * rem
const widest_single_column = 60.0 * rem

// And these from viewport.css.
const least_frame_height = 26.0 * rem
const height_outside_frame = 9.0 * rem
const single_column_height_part = 0.55

const scroll_bar = 17.0
const smallest_window = 200.0

// About what the style sheets and a scroll bar leave of a window. Measuring the frame instead would
// make every page test need a real browser.
fn rough_frame(window: (Int, Int)) -> (F64, F64) {
  width = F64(window.0).clamp(smallest_window, widest_page)
  height = max(F64(window.1), smallest_window)
  page = width - 2.0 * (width * padding_part).clamp(least_padding, most_padding) - scroll_bar
  if width <= widest_single_column { return (page, height * single_column_height_part) }
  (page - (side_column + column_gap), max(least_frame_height, height - height_outside_frame))
}

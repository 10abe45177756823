// Chooses which part of the drawing is in its frame.
import extra/zoomable/zoom { Zoom }
import ./layout { Layout, card_height, card_width }

// These are screen pixels for each of the drawing's.
const least_legible = 0.55
const comfortable = 0.8

// No Zoom has a larger scale.
pub const largest_scale = 1000.0

// The frame's size is only known roughly, so a card has to be within this much of it to count as
// in sight.
const sure_part = 0.9

// A zoom enlarges the drawing from at least this many screen pixels for each of its own, even if
// that overflows the frame. Otherwise no scale would make the largest plans legible.
pub fn least_fit(scale: F64) -> F64 {
  if scale > 1.0 { 1.0 / largest_scale } else { 0.0 }
}

// Moves the view only if a step's card is out of sight, too small to read or too large to fit.
pub fn show_card(current: Zoom, layout: Layout, at: Size, window: (Int, Int)) -> Zoom {
  (frame_width, frame_height) = rough_frame(window)
  (width, height) = (F64(layout.width), F64(layout.height))
  fitted = min(frame_width / width, frame_height / height).clamp(1.0 / largest_scale, 1.0)
  (reach_x, reach_y) = (F64(card_width) / 2.0, F64(card_height))
  most_that_fits = sure_part * min(frame_width / reach_x, frame_height / reach_y) / 2.0
  is_right_size = least_legible <= fitted * current.scale <= most_that_fits
  scale = if is_right_size { current.scale } else { max(1.0, comfortable / fitted) }
  (top, magnified) = (layout.places[at].top, fitted * scale)
  x = aim(current.x * width, F64(top.x), reach_x, frame_width / magnified, width)
  y = aim(current.y * height, F64(top.y), reach_y, frame_height / magnified, height)
  Zoom(scale: scale, x: x / width, y: y / height)
}

// Along one axis, the middle of a view that's `seen` long and shows all within `reach` of a target.
// It doesn't look past the drawing's edges.
fn aim(middle: F64, target: F64, reach: F64, seen: F64, whole: F64) -> F64 {
  if seen >= whole { return whole / 2.0 }
  if (target - middle).abs() + reach <= sure_part * seen / 2.0 { return middle }
  target.clamp(seen / 2.0, whole - seen / 2.0)
}

// About what app.css, plan_map.css and a scroll bar leave of a window. Measuring the frame instead
// would make every page test need a real browser.
fn rough_frame(window: (Int, Int)) -> (F64, F64) {
  (width, height) = (F64(window.0.clamp(200, 1760)), F64(max(window.1, 200)))
  page = width - (width * 0.04).clamp(24.0, 48.0) - 17.0
  if width > 960.0 { (page - 432.0, max(416.0, height - 144.0)) } else { (page, height * 0.55) }
}

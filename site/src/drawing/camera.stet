// Chooses which part of the drawing is in its frame.
import extra/zoomable/zoom { Zoom }
import ./layout { Layout, card_height, card_width }

// These are screen pixels for each of the drawing's.
const least_legible = 0.55
const comfortable = 0.8

// Moves the view only if a step's card is out of sight or too small to read.
pub fn show_card(current: Zoom, layout: Layout, at: Size, window: (Int, Int)) -> Zoom {
  (frame_width, frame_height) = rough_frame(window)
  (width, height) = (F64(layout.width), F64(layout.height))
  fitted = min(1.0, min(frame_width / width, frame_height / height))
  scale = if fitted * current.scale < least_legible { comfortable / fitted } else { current.scale }
  (top, magnified) = (layout.places[at].top, fitted * scale)
  x = aim(current.x * width, F64(top.x), F64(card_width) / 2.0, frame_width / magnified, width)
  y = aim(current.y * height, F64(top.y), F64(card_height), frame_height / magnified, height)
  Zoom(scale: scale, x: x / width, y: y / height)
}

// Along one axis, the middle of a view that's `seen` long and shows all within `reach` of a target.
// It doesn't look past the drawing's edges.
fn aim(middle: F64, target: F64, reach: F64, seen: F64, whole: F64) -> F64 {
  if seen >= whole { return whole / 2.0 }
  if (target - middle).abs() + reach <= seen / 2.0 { return middle }
  target.clamp(seen / 2.0, whole - seen / 2.0)
}

// About what app.css and plan_map.css leave of a window. Measuring the frame instead would make
// every page test need a real browser.
fn rough_frame(window: (Int, Int)) -> (F64, F64) {
  (width, height) = (F64(window.0.clamp(200, 1760)), F64(max(window.1, 200)))
  if width > 960.0 { (width - 500.0, height - 150.0) } else { (width - 40.0, height * 0.55) }
}

// Chooses which part of the drawing is in its frame.
import extra/zoomable/zoom { Zoom }
import ./layout { Layout, card_height, card_width }

// These are screen pixels for each of the drawing's.
const least_legible = 0.55
const comfortable = 0.8

// Moves the view only if a step's card is out of sight or too small to read.
pub fn show_card(current: Zoom, layout: Layout, at: Size, window: (Int, Int)) -> Zoom {
  (frame_width, frame_height) = rough_frame(window)
  (width, height) = (F64(layout.width), F64(layout.height))
  top = layout.places[at].top
  (x, y) = (F64(top.x) / width, F64(top.y) / height)
  fitted = min(1.0, min(frame_width / width, frame_height / height))
  magnified = fitted * current.scale
  if magnified < least_legible { return Zoom(scale: comfortable / fitted, x: x, y: y) }

  reach_across = ((x - current.x).abs() * width + F64(card_width) / 2.0) * magnified
  reach_down = ((y - current.y).abs() * height + F64(card_height)) * magnified
  if reach_across <= frame_width / 2.0 and reach_down <= frame_height / 2.0 { return current }
  Zoom(scale: current.scale, x: x, y: y)
}

// About what app.css and plan_map.css leave of a window. Measuring the frame instead would make
// every page test need a real browser.
fn rough_frame(window: (Int, Int)) -> (F64, F64) {
  (width, height) = (F64(window.0.clamp(200, 1760)), F64(max(window.1, 200)))
  if width > 960.0 { (width - 500.0, height - 150.0) } else { (width - 40.0, height * 0.55) }
}

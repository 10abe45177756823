// Places a plan's steps as a tree, with the root at the top. Lengths are in the drawing's pixels.
import ../rules/plan { Plan }

pub const card_width = 244
pub const card_height = 58
const column_gap = 24
const pipe_length = 62
const outlet_length = 44
const margin = 28
const inlet_spacing = 52

pub data Point { x: Int, y: Int }

// A step's pipe rises from `top`, the middle of its card's upper edge, to `inlet` on its parent.
pub data Place { top: Point, inlet: Point }

pub data Layout { width: Int, height: Int, places: List<Place> }

pub fn lay_out(plan: Plan) -> Layout {
  offsets = offsets_from_parents(plan)
  var places = List.filled(plan.steps.size, Place {
    top: Point { x: 0, y: outlet_length },
    inlet: Point { x: 0, y: 0 },
  })

  for parent, children in plan.children {
    above = places[parent].top
    for order, child in children {
      inlet = Point { x: above.x + inlet_offset(order, children.size), y: above.y + card_height }
      places[child] = Place {
        top: Point { x: above.x + offsets[child], y: inlet.y + pipe_length },
        inlet,
      }
    }
  }

  centered(places)
}

fn inlet_offset(order: Int, count: Int) -> Int {
  if count == 1 { return 0 }
  spread = min(inlet_spacing * (count - 1), card_width - inlet_spacing - 16)
  spread * order / (count - 1) - spread / 2
}

fn centered(take places: List<Place>) -> Layout {
  var left = 0, right = 0, bottom = 0
  for place in places {
    (left, right) = (min(left, place.top.x), max(right, place.top.x))
    bottom = max(bottom, place.top.y + card_height)
  }

  width = right - left + card_width + 2 * margin
  height = bottom + 2 * margin
  shift = Point { x: (width - left - right) / 2, y: (height - bottom) / 2 }
  for edit place in places {
    place = Place { top: place.top.plus(shift), inlet: place.inlet.plus(shift) }
  }

  Layout { width, height, places }
}

fn Point.plus(self, other: Point) -> Point { Point { x: @x + other.x, y: @y + other.y } }

// The middles of a branch's outermost cards on one level, measured from the middle of its top card.
data Span { left: Int, right: Int }

// Working up from the leaves, this packs sibling branches as closely as their outlines allow, and
// centers their parent over them.
fn offsets_from_parents(plan: Plan) -> List<Int> {
  var offsets = List.filled(plan.steps.size, 0)
  var outlines = List.filled(plan.steps.size, List<Span>())
  for parent, children in reverse plan.children {
    var packed = List<Span>(), last_offset = 0
    for child in children {
      last_offset = pack(edit packed, outlines[child])
      offsets[child] = last_offset
    }

    middle = last_offset / 2
    for child in children { offsets[child] -= middle }
    outlines[parent] =
      packed.map(span => Span { left: span.left - middle, right: span.right - middle })
    outlines[parent].insert(0, Span { left: 0, right: 0 })
  }

  offsets
}

// Adds a branch to the right of those that are packed, and returns how far along it went.
fn pack(edit packed: List<Span>, branch: [Span]) -> Int {
  var offset = 0
  for level in 0..min(packed.size, branch.size) {
    offset = max(offset, packed[level].right + card_width + column_gap - branch[level].left)
  }

  for level, span in branch {
    if level == packed.size { packed.push(Span { left: span.left + offset, right: 0 }) }
    packed[level].right = span.right + offset
  }

  offset
}

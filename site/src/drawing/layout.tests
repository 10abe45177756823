import ../testing/sketch { sketch }

test "a parent is centered over its children, whose pipes enter it side by side" {
  layout = lay_out(sketch("Join: 1 1\n  A: 1 1\n  B: 1 1"))
  expect layout.places.map(place => (place.top.x, place.inlet.x))
    == [(284, 284), (150, 258), (418, 310)]
}

test "no card is covered or cut off, and each pipe reaches its parent" (climbs: List<u8>) {
  var outline = "Root: 1 1", depth = 0
  for climb in climbs {
    depth = max(1, depth + 1 - Int(climb % 3))
    outline.add("\n{"  ".repeat(depth)}Step: 1 1")
  }

  plan = sketch(outline)
  layout = lay_out(plan)
  for at, place in layout.places {
    expect card_width / 2 <= place.top.x <= layout.width - card_width / 2
    expect 0 <= place.inlet.y < place.top.y <= layout.height - card_height
    for other in layout.places[..at] {
      expect (other.top.x - place.top.x).abs() > card_width
        or (other.top.y - place.top.y).abs() > card_height
    }

    above = layout.places[plan.steps[at].parent else continue].top
    expect place.inlet.y == above.y + card_height
      and (place.inlet.x - above.x).abs() < card_width / 2
  }
}

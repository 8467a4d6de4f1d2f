type Percent = Int where 100 <= it <= 400

// A spot that didn't show would send the brush back to the middle of the view.
test "a spot that's followed shows, even at the land's edge" (percent: Percent, x: u16, y: u16) {
  zoom = Zoom.new(scale: F64(percent) / 100.0)
  for spot in [Point(0, 0), Point(11_999, 7999), Point(x % 12_000, y % 8000)] {
    expect shows(following(zoom, spot), spot)
  }
}

test "the view stays still until the spot nears its side, and never passes the land's edge" {
  zoom = Zoom.new(scale: 4.0)
  expect shows(zoom, Point(7450, 3050))
  expect not shows(zoom, Point(7550, 4000)) and not shows(zoom, Point(6000, 2950))
  expect middle(following(zoom, Point(7000, 3400))) == Point(6000, 4000)
  expect middle(following(zoom, Point(7250, 3100))) == Point(6200, 3800)
  expect middle(following(zoom, Point(0, 7999))) == Point(1500, 7000)
}

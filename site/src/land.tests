import ./testing/protractor { Spot, spot_at }

fn crossed(x: Int, y: Int, to_x: Int, to_y: Int) -> List<Plot> {
  plots_crossed(Segment { from: Point(x, y), to: Point(to_x, to_y) })
}

test "a segment crosses plots in its own order, and none that it only touches at a corner" {
  expect crossed(60, 10, 60, 10) == [1]
  expect crossed(120, 10, -300, 10) == [2, 1, 0]
  expect crossed(25, 25, 125, 75) == [0, 1, 241, 242]
  expect crossed(25, 25, 125, 125) == [0, 241, 482]
  expect crossed(25, 125, 125, 25) == [480, 241, 2]
  expect crossed(0, 50, 100, 50) == [240, 241, 242]
  expect crossed(-100, -100, -100, 500) == []
}

test "a segment crosses every plot that it's inside, in order, and no plot that it misses" (
  ends: [(u8, u8); 2],
) {
  [from, to] = ends.map(((x, y)) => Point(5 * Int(x) - 100, 5 * Int(y) - 100)) else panic("two")
  (start, stop, found) = (spot_at(from), spot_at(to), plots_crossed(Segment { from, to }))
  var reached = 0
  for gone in 0..=1000 {
    spot = start.moved(start.meters_to(stop) * F64(gone) / 1000.0, start.bearing_of(stop))
    if [spot.x, spot.y].any(meters => not (0.01 < meters.floor_mod(50.0) < 49.99)) { continue }
    plot =
      plot_at(Point(spot.x.floor().to_int_clamped(), spot.y.floor().to_int_clamped())) else continue
    position = found.find(plot) else panic("a plot was skipped")
    expect position >= reached
    reached = position
  }

  // A plot's corners are just over 35 m from its middle.
  expect found.all(plot => spot_at(middle_of(plot)).meters_to_line(start, stop) < 35.4)
}

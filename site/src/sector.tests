import ./shapes { toward }
import ./testing/protractor { gap_between, gap_to_middle }

const south_half = Sweep { first: 0, count: 12 }
const north_half = Sweep { first: 12, count: 12 }

fn sector_at(x: Int, y: Int, sweep: Sweep = full_turn) -> Sector {
  Sector { center: Point(x, y), arm: :m400, sweep }
}

test "the spokes are 15° apart, to within half a degree" {
  number = each(0..wedges_per_turn)
  degrees = F64(spoke(number).y).atan2(F64(spoke(number).x)).to_degrees().floor_mod(360.0)
  expect degrees.is_near(15.0 * F64(number), 0.5)
}

test "a full turn waters all that's inside its rim" (x: i8, y: i8) {
  circle = Sector { center: Point(0, 0), arm: :m100, sweep: full_turn }
  expect circle.waters(Point(x, y)) == (F64(x).hypot(F64(y)) < 100.0)
}

test "a sweep can run on past the east" {
  slice = sector_at(0, 0, sweep: Sweep { first: 21, count: 6 })
  expect slice.waters(Point(200, -199)) and slice.waters(Point(200, 199))
  expect not slice.waters(Point(200, 201)) and not slice.waters(Point(-200, 0))
}

test "circles may touch, but not overlap" {
  expect are_apart(sector_at(0, 0), sector_at(800, 0))
  expect not are_apart(sector_at(0, 0), sector_at(799, 0))
}

test "half circles can stand back to back, but not face to face" {
  expect are_apart(sector_at(0, 0, sweep: north_half), sector_at(100, 50, sweep: south_half))
  expect not are_apart(sector_at(0, 0, sweep: south_half), sector_at(100, 50, sweep: north_half))
}

test "a small slice inside a large circle isn't apart from it" {
  small = Sector { center: Point(150, 20), arm: :m100, sweep: south_half }
  expect not are_apart(small, sector_at(0, 0)) and not are_apart(sector_at(0, 0), small)
}

test "a half circle can back onto a road that the whole circle would cross" {
  road = Segment { from: Point(-900, -50), to: Point(900, -50) }
  expect sector_at(0, 0, sweep: south_half).clears(road)
  expect not sector_at(0, 0).clears(road)
  expect not sector_at(0, -10, sweep: south_half).clears(road)
}

test "the end of a road counts, and so does one that's wholly inside a circle" {
  expect sector_at(0, 0).clears(Segment { from: Point(460, 0), to: Point(900, 0) })
  expect not sector_at(0, 0).clears(Segment { from: Point(430, 0), to: Point(900, 0) })
  expect not sector_at(0, 0).clears(Segment { from: Point(200, 20), to: Point(200, 20) })
}

// A check that refused too much would let a short arm in where a long one had room.
// proofs/room.stet proves a limit on that by triangles, and the tests from here on measure it from
// the fields themselves.
fn samples_of(area: Sector) -> List<Point> {
  var spots: List<Point> = [area.center]
  for degrees in 15 * area.sweep.first..=15 * area.sweep.end() by 5 {
    for meters in 10..=area.arm.meters by 10 {
      angle = F64(degrees).to_radians()
      (x, y) = (F64(meters) * angle.cos(), F64(meters) * angle.sin())
      spots.push(area.center.plus(Point(x.round().to_int_clamped(), y.round().to_int_clamped())))
    }
  }

  spots
}

test "slices are refused only if they meet, or all but meet" (
  ours: Sweep,
  theirs: Sweep,
  x: i8,
  y: i8,
) {
  a = Sector { center: Point(0, 0), arm: :m100, sweep: ours }
  b = Sector { center: Point(x, y), arm: :m50, sweep: theirs }
  if are_apart(a, b) { return }

  others = samples_of(b)
  expect samples_of(a).any(spot => others.any(other => distance_squared(spot, other) <= 12 * 12))
}

test "a road rules a slice out only if it would be watered, or all but" (
  sweep: Sweep,
  from: (i8, i8),
  to: (i8, i8),
) {
  area = Sector { center: Point(50, 50), arm: :m100, sweep }
  road = Segment { from: Point(from.0, from.1), to: Point(to.0, to.1) }
  expect area.clears(road) or samples_of(area).any(spot => road.passes_within(40 + 12, spot))
}

type Bearing = Int where 0 <= it < 360

// A distance at which something is refused, though it's accepted a meter further off. That's where
// a check errs the most, and a place that's picked at random is seldom near it.
fn last_refused(is_accepted: fn(Int) -> Bool) -> Int {
  var refused = 0, accepted = 1000
  expect is_accepted(accepted) and not is_accepted(refused)
  while accepted - refused > 1 {
    middle = (refused + accepted) / 2
    if is_accepted(middle) { accepted = middle } else { refused = middle }
  }

  refused
}

test "a field of any arm can come within 15 m of a slice of any other" (
  ours: Sweep,
  theirs: Sweep,
  bearing: Bearing,
) {
  angle = F64(bearing).to_radians()
  for our_arm in Arm.all {
    for arm in Arm.all {
      a = Sector { center: Point(0, 0), arm: our_arm, sweep: ours }
      b = Sector { center: Point(0, 0), arm, sweep: theirs }
      meters =
        last_refused(away => are_apart(a, Sector { ..b, center: toward(a.center, away, angle) }))
      expect gap_between(a, Sector { ..b, center: toward(a.center, meters, angle) }) <= 15.0
    }
  }
}

fn road_from(start: Point, way: Point) -> Segment { Segment { from: start, to: start.plus(way) } }

test "a field of any arm can come within 15 m of a road's edge, and no nearer than to touch it" (
  sweep: Sweep,
  bearing: Bearing,
  heading: Bearing,
) {
  angle = F64(bearing).to_radians()
  for arm in Arm.all {
    for length in [0, 2, 40, 300] {
      area = Sector { center: Point(0, 0), arm, sweep }
      way = toward(area.center, length, F64(heading).to_radians())
      meters = last_refused(away => area.clears(road_from(toward(area.center, away, angle), way)))
      expect gap_to_middle(area, road_from(toward(area.center, meters, angle), way)) <= 40.0 + 15.0
      expect gap_to_middle(area, road_from(toward(area.center, meters + 1, angle), way)) >= 40.0
    }
  }
}

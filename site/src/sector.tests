const south_half = Sweep { first: 0, count: 12 }
const north_half = Sweep { first: 12, count: 12 }

fn sector_at(x: Int, y: Int, sweep: Sweep = full_turn) -> Sector {
  Sector { center: Point(x, y), arm: :m400, sweep }
}

test "the spokes are 15° apart, to within half a degree" {
  number = each(0..wedges_per_turn)
  degrees = F64(spoke(number).y).atan2(F64(spoke(number).x)).to_degrees().floor_mod(360.0)
  expect degrees.is_near(15.0 * F64(number), 0.5)
}

test "a full turn waters all that's inside its rim" (x: i8, y: i8) {
  circle = Sector { center: Point(0, 0), arm: :m100, sweep: full_turn }
  expect circle.waters(Point(x, y)) == (F64(x).hypot(F64(y)) < 100.0)
}

test "a sweep can run on past the east" {
  slice = sector_at(0, 0, sweep: Sweep { first: 21, count: 6 })
  expect slice.waters(Point(200, -199)) and slice.waters(Point(200, 199))
  expect not slice.waters(Point(200, 201)) and not slice.waters(Point(-200, 0))
}

test "circles may touch, but not overlap" {
  expect are_apart(sector_at(0, 0), sector_at(800, 0))
  expect not are_apart(sector_at(0, 0), sector_at(799, 0))
}

test "half circles can stand back to back, but not face to face" {
  expect are_apart(sector_at(0, 0, sweep: north_half), sector_at(100, 50, sweep: south_half))
  expect not are_apart(sector_at(0, 0, sweep: south_half), sector_at(100, 50, sweep: north_half))
}

test "a small slice inside a large circle isn't apart from it" {
  small = Sector { center: Point(150, 20), arm: :m100, sweep: south_half }
  expect not are_apart(small, sector_at(0, 0)) and not are_apart(sector_at(0, 0), small)
}

test "a half circle can back onto a road that the whole circle would cross" {
  road = Segment { from: Point(-900, -50), to: Point(900, -50) }
  expect sector_at(0, 0, sweep: south_half).clears(road)
  expect not sector_at(0, 0).clears(road)
  expect not sector_at(0, -10, sweep: south_half).clears(road)
}

test "the end of a road counts, and so does one that's wholly inside a circle" {
  expect sector_at(0, 0).clears(Segment { from: Point(460, 0), to: Point(900, 0) })
  expect not sector_at(0, 0).clears(Segment { from: Point(430, 0), to: Point(900, 0) })
  expect not sector_at(0, 0).clears(Segment { from: Point(200, 20), to: Point(200, 20) })
}

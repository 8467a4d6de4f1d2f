import ./helpers { painted_box }

const north_half = Sector {
  center: Point(1000, 2000),
  arm: :m400,
  sweep: Sweep { first: 12, count: 12 },
}

test "a slice opens clockwise from its first side" {
  expect slice(north_half, 0.0) == ""
  expect slice(north_half, 0.5) == "M600 2000A400 400 0 0 1 1000 1600L1000 2000Z"
  expect slice(north_half, 1.0)
    == "M600 2000A400 400 0 0 1 1000 1600A400 400 0 0 1 1400 2000L1000 2000Z"
}

test "a whole circle has no seam" {
  circle = Sector { center: Point(0, 0), arm: :m100, sweep: sector.full_turn }
  expect slice(circle, 1.0)
    == "M100 0A100 100 0 0 1 -50 87A100 100 0 0 1 -50 -87A100 100 0 0 1 100 0Z"
}

test "a line breaks only where its segments don't meet" {
  segments =
    [(0, 1), (1, 2), (5, 6)].map(((a, b)) => Segment { from: Point(a, 9), to: Point(b, 9) })
  expect lines(segments) == "M0 9L1 9L2 9M5 9L6 9"
}

test "a patch that reaches the east edge is closed there" {
  canvas = painted_box(:flax, 11_850, 100, 12_000, 200)
  expect patches(canvas, :flax) == "M11850 100h150v50h-150zM11850 150h150v50h-150z"
  expect patches(canvas, :chile) == ""
}

test "the arm lies along the leading edge of what it has watered" {
  expect boom(north_half, 0.25) == "M1000 2000l-282.8 -282.8"
  expect boom(north_half, 0.75) == "M1000 2000l282.8 -282.8"
  expect slice(north_half, 0.75).ends_with("1283 1717L1000 2000Z")
}

test "a segment reaches out from its sides and round its ends" {
  segment = Segment { from: Point(0, 0), to: Point(100, 0) }
  expect segment.passes_within(5, Point(50, 5))
  expect not segment.passes_within(5, Point(50, -6))
  expect segment.passes_within(5, Point(103, 4))
  expect not segment.passes_within(5, Point(104, 4))
  expect not segment.passes_within(5, Point(-6, 0))
}

test "a segment of no length is a dot" {
  segment = Segment { from: Point(10, 10), to: Point(10, 10) }
  expect segment.passes_within(5, Point(13, 14))
  expect not segment.passes_within(5, Point(14, 14))
}

test "a strip has to be wider than the gap, and to miss every corner" {
  left = [Point(0, 0), Point(10, 50)]
  right = [Point(30, 0), Point(21, 90)]
  expect separates(Point(3, 0), 10, left, right)
  expect not separates(Point(3, 0), 11, left, right)
  expect not separates(Point(3, 0), 0, right, left)
  expect not separates(Point(0, 0), 0, left, right)
}

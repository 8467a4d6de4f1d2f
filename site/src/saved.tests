import ./samples { Sample }
import ./stroke { Ink, Stroke }
import ./testing/helpers { circle_at, painted_box }

fn read_back(canvas: Painting) -> Painting? {
  (try json.try_decode<SavedPainting>(json.encode(pack(canvas)))).unpack()
}

test "each example reads back as it was" (sample: Sample) {
  expect read_back(sample.paint()) == sample.paint()
}

test "a stroke that runs far off the land reads back as it was" (ink: Ink, path: [(i16, i16); 2]) {
  var canvas = Painting {}
  canvas.apply(Stroke {
    ink,
    radius: 300,
    points: [Point(900, 900)] + path.map(((x, y)) => Point(x, y)),
  })

  expect read_back(canvas) == canvas
}

expect SavedPainting { runs: [Run { paint: :flax, plots: 5 }], roads: [] }.unpack() is none

fn with_two_circles() -> Painting {
  var canvas = painted_box(:flax, 0, 0, 3000, 3000)
  canvas.roads.push(Segment { from: Point(1000, 2325), to: Point(3000, 2325) })
  canvas.plant(circle_at(2025, 2025, :m400), :chile)
  canvas.plant(circle_at(1525, 2025, :m100), :flax)
  canvas
}

test "planted circles read back as they were, even if they touch or a road cuts one" {
  expect with_two_circles().circles.size == 2
  expect read_back(with_two_circles()) == with_two_circles()
}

test "a circle that's off the land, on another, on a road or on bare desert is damage" {
  (x, y) = each((25, 525), (2025, 1625), (1525, 2025), (2825, 2325), (2975, 525))
  var canvas = with_two_circles()
  canvas.circles.push(circle_at(x, y, :m100))
  expect read_back(canvas) is none
}

import ./painting { Ink, Stroke }
import ./samples { Sample }

fn read_back(canvas: Painting) -> Painting? {
  (try json.try_decode<SavedPainting>(json.encode(pack(canvas)))).unpack()
}

test "each example reads back as it was" (sample: Sample) {
  expect read_back(sample.paint()) == sample.paint()
}

test "so does a stroke that runs far off the land" (ink: Ink, path: [(i16, i16); 2]) {
  var canvas = Painting {}
  canvas.apply(Stroke {
    ink,
    radius: 300,
    points: [Point(900, 900)] + path.map(((x, y)) => Point(x, y)),
  })

  expect read_back(canvas) == canvas
}

expect SavedPainting { runs: [Run { paint: :flax, plots: 5 }], roads: [] }.unpack() is none

// Twins, which face each other across the north-south line through the middle of the land.
import ./geometry { Point, Segment }
import ./land { Plot }
import ./proofs/symmetry { roads_match_exactly }

pub fn spot(original: Point) -> Point { Point(land.width - original.x, original.y) }

pub fn segment(original: Segment) -> Segment {
  Segment { from: spot(original.from), to: spot(original.to) }
}

// The twins come after all the rest, so that each side is drawn as one unbroken road. A piece that
// runs down the middle is its own twin.
pub fn with_twins(pieces: [Segment]) -> List<Segment> {
  claim roads_match_exactly(result)

  pieces + pieces.filter(piece => segment(piece) != piece).map(piece => segment(piece))
}

// A spot on a plot's west side is in that plot, but its twin isn't in the twin plot. So anything
// that goes by plots finds its plot first, and mirrors that.
pub fn plot(original: Plot) -> Plot {
  claim land.middle_of(result)
    == Point(12_000 - land.middle_of(original).x, land.middle_of(original).y)

  column = original % land.columns
  original - column + (land.columns - 1 - column)
}

expect spot(Point(2000, 3000)) == Point(10_000, 3000)
expect [0, 119, 120, 241].map(plot) == [239, 120, 119, 478]

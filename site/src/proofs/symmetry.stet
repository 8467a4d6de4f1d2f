// What it is for the two sides of the land to match exactly, as they do if all was done with Mirror
// on. README.md lets roads match more loosely, which is in matching.stet. Nothing in this file
// runs.
import ../circle { Circle }
import ../geometry { Point, Segment }
import ../land { Plot }
import ../mirror
import ../painting { Painting, Plots }

pub spec fn sides_match_exactly(canvas: Painting) -> Bool {
  paint_matches(canvas.plots)
    and roads_match_exactly(canvas.roads)
    and circles_match(canvas.circles)
}

pub spec fn paint_matches(plots: Plots) -> Bool {
  every plot: Plot { plots[mirror.plot(plot)] == plots[plot] }
}

// Each piece has a twin that runs the same way.
pub spec fn roads_match_exactly(roads: [Segment]) -> Bool {
  every road in roads {
    any other in roads {
      are_twins(road.from, other.from) and are_twins(road.to, other.to)
    }
  }
}

pub spec fn circles_match(circles: [Circle]) -> Bool {
  every planted in circles {
    circles.has(Circle { plot: mirror.plot(planted.plot), arm: planted.arm })
  }
}

spec fn are_twins(a: Point, b: Point) -> Bool { a.x + b.x == 12_000 and a.y == b.y }

// A painting in the form that the browser keeps between visits.
import json { Json }
import ./circle { Circle, can_all_stand }
import ./crop { Crop }
import ./geometry { Point, Segment }
import ./land { Plot }
import ./painting { Painting, Plots }
import ./sector { Arm }

type RunLength = Int where 1 <= it <= land.plot_count

// A piece of road may hang a little way over the edge of the land.
type Meters = Int where -1000 <= it <= land.width + 1000

// Neighboring plots that have the same paint.
data Run { paint: Crop?, plots: RunLength }

pub type SavedPainting {
  runs: List<Run>,
  roads: List<(Meters, Meters, Meters, Meters)>,
  circles: List<(Plot, Arm)> = [],
}

pub SavedPainting is Json

pub fn pack(canvas: Painting) -> SavedPainting {
  var runs = List<Run>()
  for paint in canvas.plots {
    if runs.last() is some(last) and last.paint == paint {
      runs[runs.size - 1].plots += 1
    } else {
      runs.push(Run { paint, plots: 1 })
    }
  }

  var packed = SavedPainting { runs, roads: [] }
  for road in canvas.roads {
    packed.roads.push((road.from.x, road.from.y, road.to.x, road.to.y))
  }

  for planted in canvas.circles { packed.circles.push((planted.plot, planted.arm)) }

  packed
}

// This is none if the runs don't cover the land exactly, or a circle couldn't be standing where
// it is.
pub fn SavedPainting.unpack(self) -> Painting? {
  claim if result is some(found) { can_all_stand(found.circles, found.roads) }

  if @runs.sum(run => run.plots) != land.plot_count { return none }

  var canvas = Painting {
    plots: try Plots.of(@runs.flat_map(run => List.filled(run.plots, run.paint))),
    roads: @roads.map(((x, y, to_x, to_y)) => Segment { from: Point(x, y), to: Point(to_x, to_y) }),
  }

  for (plot, arm) in @circles.sorted_by(((plot, _)) => plot) {
    planted = Circle { plot, arm }
    if planted.refusal(canvas.circles, canvas.roads) is not none { return none }
    if not canvas.has_paint_under(planted) { return none }
    canvas.circles.push(planted)
  }

  canvas
}

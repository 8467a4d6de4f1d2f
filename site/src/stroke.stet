// One drag of the pointer, and the plots that it passes over.
import ./crop { Crop }
import ./geometry { Point, Segment, distance }
import ./land { Plot }
import ./sector { Arm }

// A stroke keeps a point about this often, which smooths out the shakes of a hand.
const point_spacing = 150

pub type Ink = crop(Crop) | circles(Crop, Arm) | road | eraser

// `radius` is the brush's, and doesn't apply to circles or a road. A
// mirrored stroke is also made at the twins of its points.
pub data Stroke { ink: Ink, radius: Int, points: List<Point>, is_mirrored: Bool = false }

// The last point follows the pointer, until it's far enough from the one before to be left behind.
pub fn Stroke.extend_to(edit self, spot: Point) {
  count = @points.size
  if count >= 2 and distance(@points[count - 2], @points[count - 1]) < F64(point_spacing) {
    @points.truncate(count - 1)
  }

  @points.push(spot)
}

// A stroke of one point is a dot.
pub fn Stroke.segments(self) -> List<Segment> {
  if @points is [only] { return [Segment { from: only, to: only }] }

  var segments = List<Segment>()
  for i in 1..@points.size {
    segments.push(Segment { from: @points[i - 1], to: @points[i] })
  }

  segments
}

// Where Circle tries to plant: the plots that the stroke's own line runs through, in order. A plot
// comes up again each time that the stroke is back on it.
pub fn Stroke.planting_sites(self) -> List<Plot> {
  @segments().flat_map(segment => land.plots_crossed(segment))
}

// What a brush or an eraser covers. The nine plots where it begins have room for the smallest
// circle, which those under the narrowest brush may not.
pub fn Stroke.covered_plots(self) -> List<Plot> {
  start = @points.first() else return []
  land.nine_plots_at(start) + @segments().flat_map(segment => land.plots_along(segment, @radius))
}

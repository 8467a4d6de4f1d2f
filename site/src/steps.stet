// A piece of road, taken in steps of a meter or less, to find which of it runs near other lines.
import ./geometry { Point, Segment, distance }

// The middles of the steps are kept in centimeters, since whole meters would zigzag about the road.
const scale = 100

pub type Steps { line: Segment, pub readonly count: Int }

pub fn Steps.new(road: Segment) -> Steps {
  Steps { line: scaled(road), count: max(distance(road.from, road.to).ceil().to_int_clamped(), 1) }
}

// Where the road has got to after this many steps, to the nearest meter.
pub fn Steps.spot_after(self, taken: Int) -> Point {
  Point { x, y } = @after_half_steps(2 * taken)
  Point((x + scale / 2).floor_div(scale), (y + scale / 2).floor_div(scale))
}

// For each step, whether its middle is no further than `reach` from one of these lines.
pub fn Steps.within(self, reach: Int, lines: [Segment]) -> List<Bool> {
  middles = List.filled_by(@count, step => @after_half_steps(2 * step + 1))
  var is_near = List.filled(@count, false)
  for line in lines.map(scaled) {
    // A straight road can only pass a straight line once.
    first = middles.find_where(spot => line.passes_within(reach * scale, spot)) else continue
    last = middles.find_last_where(spot => line.passes_within(reach * scale, spot)) else first
    is_near[first..=last].fill(true)
  }

  is_near
}

// This measures from the road's middle, so that it rounds alike whichever way the road was drawn.
fn Steps.after_half_steps(self, taken: Int) -> Point {
  Segment { from: @line.point_at(1, 2), to: @line.to }.point_at(taken - @count, @count)
}

fn scaled(line: Segment) -> Segment {
  Segment { from: line.from.times(scale), to: line.to.times(scale) }
}

// The stretch of desert that's painted on. It's a grid of square plots, numbered row by row.
import ./geometry { Point, Segment, distance_squared }

pub const plot_meters = 50
pub const columns = 240
pub const rows = 160
pub const plot_count: Int = columns * rows
pub const width: Int = columns * plot_meters
pub const height: Int = rows * plot_meters

pub type Plot = Int where 0 <= it < plot_count

pub fn middle_of(plot: Plot) -> Point {
  Point(
    plot % columns * plot_meters + plot_meters / 2,
    plot / columns * plot_meters + plot_meters / 2,
  )
}

pub fn contains(spot: Point) -> Bool { 0 <= spot.x < width and 0 <= spot.y < height }

// A segment that passes over the land, with both its ends off it, has to cross a diagonal.
pub fn is_touched_by(segment: Segment) -> Bool {
  contains(segment.from)
    or contains(segment.to)
    or segment.comes_within(0, Segment { from: Point(0, 0), to: Point(width, height) })
    or segment.comes_within(0, Segment { from: Point(width, 0), to: Point(0, height) })
}

pub fn plot_at(spot: Point) -> Plot? {
  if not contains(spot) { return none }
  spot.y / plot_meters * columns + spot.x / plot_meters
}

// East, south, west and north.
pub const ways = [Point(1, 0), Point(0, 1), Point(-1, 0), Point(0, -1)]

// The plots that share a side with this one.
pub fn neighbors(plot: Plot) -> List<Plot> {
  ways.filter_map(way => plot_at(middle_of(plot).plus(way.times(plot_meters))))
}

// The plot that this spot is in, and the eight round that one, as far as they're on the land.
pub fn nine_plots_at(spot: Point) -> List<Plot> {
  middle = middle_of(plot_at(spot) else return [])
  var plots = List<Plot>()
  for south in -1..=1 {
    for east in -1..=1 {
      plots.push(plot_at(middle.plus(Point(east, south).times(plot_meters))) else continue)
    }
  }

  plots
}

// The plots whose middles are no further than `reach` from the segment.
pub fn plots_along(segment: Segment, reach: Int) -> List<Plot> {
  // A dab's segment has no length.
  if segment.from == segment.to { return plots_in_disc(segment.from, reach) }

  (left, right) = span(segment.from.x, segment.to.x, reach, columns)
  (top, bottom) = span(segment.from.y, segment.to.y, reach, rows)
  var plots = List<Plot>()
  for row in top..bottom {
    for column in left..right {
      plot = row * columns + column
      if segment.passes_within(reach, middle_of(plot)) { plots.push(plot) }
    }
  }

  plots
}

// The plots whose middles are inside the disc, or on its rim.
pub fn plots_in_disc(center: Point, radius: Int) -> List<Plot> {
  require radius >= 0
  claim every plot: Plot { result.has(plot) == is_near(center, radius, plot) }

  (left, right) = span(center.x, center.x, radius, columns)
  (top, bottom) = span(center.y, center.y, radius, rows)
  prove every plot: Plot {
    if is_near(center, radius, plot) {
      left <= plot % columns < right and top <= plot / columns < bottom
    }
  } by {
    near_is_in_its_square(center, radius, plot)
  }

  var plots = List<Plot>()
  for row in top..bottom {
    for column in left..right {
      invariant every plot: Plot {
        plots.has(plot)
          == ((plot / columns < row or (plot / columns == row and plot % columns < column))
            and is_near(center, radius, plot))
      }

      plot = row * columns + column
      if distance_squared(middle_of(plot), center) <= radius * radius { plots.push(plot) }
    }
  }

  plots
}

pub spec fn is_near(spot: Point, reach: Int, plot: Plot) -> Bool {
  (x, y) = (middle_of(plot).x - spot.x, middle_of(plot).y - spot.y)
  x * x + y * y <= reach * reach
}

proof fn near_is_in_its_square(spot: Point, reach: Int, plot: Plot) {
  require reach >= 0 and is_near(spot, reach, plot)
  claim (middle_of(plot).x - spot.x).abs() <= reach and (middle_of(plot).y - spot.y).abs() <= reach

  // The same argument goes for both directions.
  root_is_at_most(middle_of(plot).x - spot.x, middle_of(plot).y - spot.y, reach)
  root_is_at_most(middle_of(plot).y - spot.y, middle_of(plot).x - spot.x, reach)
}

proof fn root_is_at_most(x: Int, y: Int, reach: Int) {
  require reach >= 0 and x * x + y * y <= reach * reach
  claim x.abs() <= reach
}

// The plots that the segment runs through, in order. Where it passes exactly through a corner, it
// goes straight on to the plot across from it.
pub fn plots_crossed(segment: Segment) -> List<Plot> {
  (way, last) = (segment.to.minus(segment.from), middle_near(segment.to))
  step = Point(way.x.clamp(-1, 1), way.y.clamp(-1, 1))
  var here = middle_near(segment.from), plots = List<Plot>()
  loop {
    if plot_at(here) is some(plot) { plots.push(plot) }
    if here == last { return plots }

    // The segment leaves by whichever side it reaches first, on its way to this corner.
    to_corner = here.plus(step.times(plot_meters / 2)).minus(segment.from)
    (across, down) = ((to_corner.x * way.y).abs(), (to_corner.y * way.x).abs())
    goes_across = here.x != last.x and (across <= down or here.y == last.y)
    goes_down = here.y != last.y and (down <= across or here.x == last.x)
    if goes_across { here.x += step.x * plot_meters }
    if goes_down { here.y += step.y * plot_meters }
  }
}

// The middle of this spot's plot, as if the grid went on past the land.
pub fn middle_near(spot: Point) -> Point {
  corner = Point(spot.x.floor_div(plot_meters), spot.y.floor_div(plot_meters)).times(plot_meters)
  corner.plus(Point(plot_meters / 2, plot_meters / 2))
}

// The columns or rows, out of `count`, that come within `reach` of the stretch from `a` to `b`.
fn span(a: Int, b: Int, reach: Int, count: Int) -> (Int, Int) {
  (max((min(a, b) - reach) / plot_meters, 0), min((max(a, b) + reach) / plot_meters + 1, count))
}

test "a plot is found at its own middle" (plot: Plot) { expect plot_at(middle_of(plot)) == plot }

expect middle_of(241) == Point(75, 75)
expect plot_at(Point(-1, 0)) is none and plot_at(Point(0, 8000)) is none
expect nine_plots_at(Point(99, 50)) == [0, 1, 2, 240, 241, 242, 480, 481, 482]
expect nine_plots_at(Point(11_999, 0)) == [238, 239, 478, 479] and nine_plots_at(Point(-1, 0)) == []
expect plots_in_disc(Point(25, 25), 50) == [0, 1, 240]
expect plots_along(Segment { from: Point(25, 25), to: Point(25, 25) }, 50) == [0, 1, 240]
expect plots_along(Segment { from: Point(-900, 25), to: Point(-300, 25) }, 50).is_empty()

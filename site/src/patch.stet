// The patch of one color, or of desert, that Fill floods. Roads hold it back.
import ./geometry { Point, Segment }
import ./land { Plot }
import ./painting { Painting }
import ./sector { road_half_width }

// Beside a road, the ground is searched at spots this many meters apart. So that a sliver can't
// slip between them, the search may stray onto the road's edge by as much as a spot can miss it.
const search_meters = 5
const stray_meters = 4

// This is none if the spot is on a road.
pub fn under(canvas: Painting, spot: Point) -> List<Plot>? {
  start = land.plot_at(spot) else return []
  if comes_near(canvas.roads, road_half_width, spot) { return none }

  paved = Set.of(canvas.roads.flat_map(road => land.plots_along(road, road_half_width)))
  var waiting = if paved.has(start) { way_out(canvas, paved, spot) } else { [start] }
  var found = Set<Plot>()
  while waiting.pop() is some(plot) {
    if canvas.plots[plot] != canvas.plots[start] or found.has(plot) { continue }
    found.add(plot)
    if not paved.has(plot) { waiting.append(land.neighbors(plot)) }
  }

  found.keys()
}

// A flood doesn't spread from a plot whose middle is paved, though some of that plot may be clear.
// This follows the clear ground from `start` to the nearest plot that isn't paved, and gives the
// plots that it has been in. In a strip between two roads, those may be the whole patch.
fn way_out(canvas: Painting, paved: Set<Plot>, start: Point) -> List<Plot> {
  var roads_by = Map<Plot, List<Segment>>()
  for road in canvas.roads {
    for plot in land.plots_along(road, road_half_width + land.plot_meters) {
      roads_by.get_or_insert(plot, []).push(road)
    }
  }

  var waiting = Deque<Point>(), tried = Set<Point>(), reached = Set<Plot>()
  waiting.push_back(start)
  while waiting.pop_front() is some(spot) {
    plot = land.plot_at(spot) else continue
    if tried.has(spot) or canvas.plots[plot] != canvas.crop_at(start) { continue }
    tried.add(spot)

    roads = roads_by.get(plot) else []
    if comes_near(roads, road_half_width - stray_meters, spot) { continue }
    if not paved.has(plot) { return reached.keys() + [plot] }
    if not comes_near(roads, road_half_width, spot) { reached.add(plot) }
    for way in land.ways { waiting.push_back(spot.plus(way.times(search_meters))) }
  }

  reached.keys()
}

fn comes_near(roads: [Segment], meters: Int, spot: Point) -> Bool {
  roads.any(road => road.passes_within(meters, spot))
}

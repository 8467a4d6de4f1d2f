// What a stroke of the Eraser leaves of the roads.
import ./geometry { Point, Segment, dot }
import ./mirror
import ./paving
import ./sector { Sector }
import ./steps { Steps }
import ./symmetry { roads_match_exactly }

// A cut is rounded to the meter, so the same stroke again may just touch it. That takes out
// nothing.
const longest_nick = 2

// The ways that a cut may be moved, from the shortest. With rounding, they're all under 10 m.
const nudges = ways_within(8)

fn ways_within(meters: Int) -> List<Point> {
  var ways = List<Point>()
  for y in -meters..=meters {
    for x in -meters..=meters {
      if x * x + y * y <= meters * meters { ways.push(Point(x, y)) }
    }
  }

  ways.sorted_by(way => dot(way, way))
}

// If it's mirrored, `path` has the twins too. `planted` is what the planted circles water.
pub data Eraser { path: List<Segment>, radius: Int, is_mirrored: Bool, planted: List<Sector> }

pub fn Eraser.rub_out(self, roads: [Segment]) -> List<Segment> {
  claim every area in @planted {
    if every road in roads { area.clears(road) } {
      every road in result { area.clears(road) }
    }
  }

  claim if @is_mirrored and roads_match_exactly(roads) { roads_match_exactly(result) }

  left = roads.flat_map(road => @leavings(road))
  prove every road in roads {
    if @is_mirrored and roads_match_exactly(roads) {
      every stub in @leavings(road) { left.has(mirror.segment(stub)) }
    }
  } by {
    if @is_mirrored and roads_match_exactly(roads) {
      prove roads.has(mirror.segment(road))
      twins_leave_twins(self, road)
    }
  }

  left
}

proof fn twins_leave_twins(eraser: Eraser, road: Segment) {
  require eraser.is_mirrored
  require eraser.leavings(road) returns _ and eraser.leavings(mirror.segment(road)) returns _
  claim every stub in eraser.leavings(road) {
    eraser.leavings(mirror.segment(road)).has(mirror.segment(stub))
  }
}

// Of a piece and its twin, only the western one is ever cut, so that rounding can't tell them
// apart.
fn Eraser.leavings(self, road: Segment) -> List<Segment> {
  claim every stub in result { is_as_clear(@planted, road, stub) }

  if not @is_mirrored { return @cut(road) }

  twin = mirror.segment(road)
  if twin == road { return mirror.with_twins(@cut(road)) }
  if westness(road) > westness(twin) { return @cut(road) }
  @cut(twin).map(stub => mirror.segment(stub))
}

// This goes by where a piece is and how it leans, before which way it was drawn.
fn westness(road: Segment) -> (Int, Int, Int) {
  way = road.to.minus(road.from)
  (-road.from.x - road.to.x, way.x * way.y, way.x)
}

fn Eraser.cut(self, road: Segment) -> List<Segment> {
  claim every stub in result { is_harmless(self, road, stub) }

  near = @path.filter(line => road.comes_within(@radius, line))
  if near.is_empty() { return [road] }

  steps = Steps(road)
  is_gone = steps.within(@radius, near)
  if is_gone.has(false) and is_gone.count(gone => gone) <= longest_nick { return [road] }

  var stubs = List<Segment>(), first = 0
  for end in 0..=steps.count {
    if end < steps.count and not is_gone[end] { continue }
    if first < end { stubs.append(@stubs_of(road, steps, first, end)) }
    first = end + 1
  }

  stubs
}

// The check for roads goes by a piece's ends, so a shorter piece can fail it where the whole one
// passed. That mustn't cost a planted circle its opening, so the cut is moved a little until it
// passes. With a circle on each side there may be no such move, and then each half gets its own.
fn Eraser.stubs_of(self, road: Segment, steps: Steps, first: Int, end: Int) -> List<Segment> {
  claim every stub in result { is_harmless(self, road, stub) }

  for nudge in nudges {
    stub = Segment {
      from: if first == 0 { road.from } else { steps.spot_after(first).plus(nudge) },
      to: if end == steps.count { road.to } else { steps.spot_after(end).plus(nudge) },
    }

    if stub.from == stub.to or not paving.keeps(stub, @is_mirrored) { return [] }
    if @spares_circles(road, stub) { return [stub] }
  }

  if end - first < 2 { return [] }
  middle = (first + end) / 2
  @stubs_of(road, steps, first, middle) + @stubs_of(road, steps, middle, end)
}

fn Eraser.spares_circles(self, road: Segment, stub: Segment) -> Bool {
  claim if result { is_harmless(self, road, stub) }

  spares(@planted, road, stub)
    and (not @is_mirrored or spares(@planted, mirror.segment(road), mirror.segment(stub)))
}

fn spares(planted: [Sector], road: Segment, stub: Segment) -> Bool {
  claim if result { is_as_clear(planted, road, stub) }

  planted.all(area => area.clears(stub) or not area.clears(road))
}

spec fn is_harmless(eraser: Eraser, road: Segment, stub: Segment) -> Bool {
  is_as_clear(eraser.planted, road, stub)
    and (not eraser.is_mirrored
      or is_as_clear(eraser.planted, mirror.segment(road), mirror.segment(stub)))
}

spec fn is_as_clear(planted: [Sector], road: Segment, stub: Segment) -> Bool {
  stub == road or every area in planted {
    if area.clears(road) { area.clears(stub) }
  }
}

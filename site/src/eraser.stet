// What a stroke of the Eraser leaves of the roads. `rub_out` goes through the pieces of road, and
// `cut_like_its_twin` chooses the side to cut each on. `cut_alone` finds the stretches of one piece
// that the Eraser misses, and `place_ends` turns each of those into a *stub*, in whole meters.
import ./geometry { Point, Segment, dot }
import ./land
import ./mirror
import ./paving
import ./proofs/symmetry { roads_match_exactly }
import ./sector { Sector }
import ./steps { Steps }

// A cut is rounded to the meter, so the same stroke again may just touch it. That takes out
// nothing.
const longest_nick = 2

// The ways that a cut may be moved, from the shortest. With rounding, they're all under 10 m.
const nudges = ways_within(8)

fn ways_within(meters: Int) -> List<Point> {
  var ways = List<Point>()
  for y in -meters..=meters {
    for x in -meters..=meters {
      if x * x + y * y <= meters * meters { ways.push(Point(x, y)) }
    }
  }

  ways.sorted_by(way => dot(way, way))
}

// If it's mirrored, `path` has the twins too. `watered` is what the planted circles water.
pub data Eraser { path: List<Segment>, radius: Int, is_mirrored: Bool, watered: List<Sector> }

pub fn Eraser.rub_out(self, roads: [Segment]) -> List<Segment> {
  claim every area in @watered {
    if every road in roads { area.clears(road) } {
      every road in result { area.clears(road) }
    }
  }

  claim if @is_mirrored and roads_match_exactly(roads) { roads_match_exactly(result) }

  left = roads.flat_map(road => @cut_like_its_twin(road))
  prove every road in roads {
    if @is_mirrored and roads_match_exactly(roads) {
      every stub in @cut_like_its_twin(road) { left.has(mirror.segment(stub)) }
    }
  } by {
    if @is_mirrored and roads_match_exactly(roads) {
      prove roads.has(mirror.segment(road))
      twins_leave_twins(self, road)
    }
  }

  left
}

proof fn twins_leave_twins(eraser: Eraser, road: Segment) {
  require eraser.is_mirrored
  require eraser.cut_like_its_twin(road) returns _
    and eraser.cut_like_its_twin(mirror.segment(road)) returns _
  claim every stub in eraser.cut_like_its_twin(road) {
    eraser.cut_like_its_twin(mirror.segment(road)).has(mirror.segment(stub))
  }
}

// Of a piece and its twin, only the western one is ever cut, so that rounding can't tell them
// apart.
fn Eraser.cut_like_its_twin(self, road: Segment) -> List<Segment> {
  claim every stub in result { are_spared(@watered, road, stub) }

  if not @is_mirrored { return @cut_alone(road) }

  twin = mirror.segment(road)
  if twin == road { return mirror.with_twins(@cut_alone(road)) }
  if is_west_of_its_twin(road) { return @cut_alone(road) }
  @cut_alone(twin).map(stub => mirror.segment(stub))
}

// Of two twins, this is true of just one. If they cross at the middle of the land, it's the one
// whose north end is further west. If they lie on each other, it's the one that was drawn from the
// west.
fn is_west_of_its_twin(road: Segment) -> Bool {
  twice_its_middle = road.from.x + road.to.x
  if twice_its_middle != land.width { return twice_its_middle < land.width }

  way = road.to.minus(road.from)
  if way.y < 0 { way.x < 0 } else { way.x > 0 }
}

fn Eraser.cut_alone(self, road: Segment) -> List<Segment> {
  claim every stub in result { are_both_sides_spared(self, road, stub) }

  near = @path.filter(line => road.comes_within(@radius, line))
  if near.is_empty() { return [road] }

  steps = Steps(road)
  is_gone = steps.within(@radius, near)
  if is_gone.has(false) and is_gone.count(gone => gone) <= longest_nick { return [road] }

  var stubs = List<Segment>(), first = 0
  for end in 0..=steps.count {
    if end < steps.count and not is_gone[end] { continue }
    if first < end { stubs.append(@place_ends(road, steps, first, end)) }
    first = end + 1
  }

  stubs
}

// The check for roads goes by a piece's ends, so a shorter piece can fail it where the whole one
// passed. That mustn't cost a planted circle its opening, so the cut is moved a little until it
// passes. With a circle on each side there may be no such move, and then each half gets its own.
fn Eraser.place_ends(self, road: Segment, steps: Steps, first: Int, end: Int) -> List<Segment> {
  claim every stub in result { are_both_sides_spared(self, road, stub) }

  for nudge in nudges {
    stub = Segment {
      from: if first == 0 { road.from } else { steps.spot_after(first).plus(nudge) },
      to: if end == steps.count { road.to } else { steps.spot_after(end).plus(nudge) },
    }

    if stub.from == stub.to or not paving.keeps(stub, @is_mirrored) { return [] }
    if @spares_both_sides(road, stub) { return [stub] }
  }

  if end - first < 2 { return [] }
  middle = (first + end) / 2
  @place_ends(road, steps, first, middle) + @place_ends(road, steps, middle, end)
}

// With Mirror on, the stub's twin will be laid too.
fn Eraser.spares_both_sides(self, road: Segment, stub: Segment) -> Bool {
  claim if result { are_both_sides_spared(self, road, stub) }

  spares(@watered, road, stub)
    and (not @is_mirrored or spares(@watered, mirror.segment(road), mirror.segment(stub)))
}

spec fn are_both_sides_spared(eraser: Eraser, road: Segment, stub: Segment) -> Bool {
  are_spared(eraser.watered, road, stub)
    and (not eraser.is_mirrored
      or are_spared(eraser.watered, mirror.segment(road), mirror.segment(stub)))
}

// Whether the stub is clear of each of these areas that the whole road was clear of.
fn spares(watered: [Sector], road: Segment, stub: Segment) -> Bool {
  claim if result { are_spared(watered, road, stub) }

  watered.all(area => area.clears(stub) or not area.clears(road))
}

spec fn are_spared(watered: [Sector], road: Segment, stub: Segment) -> Bool {
  stub == road or every area in watered {
    if area.clears(road) { area.clears(stub) }
  }
}

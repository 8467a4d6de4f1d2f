// Measures fields by angles and square roots, and so shares none of the code's whole-meter checks.
import ../geometry { Point, Segment }
import ../sector { Sector, spoke }

pub data Spot { x: F64, y: F64 }

pub fn spot_at(point: Point) -> Spot { Spot { x: F64(point.x), y: F64(point.y) } }

pub fn Spot.meters_to(self, other: Spot) -> F64 { (other.x - @x).hypot(other.y - @y) }

// In degrees, clockwise from the east.
pub fn Spot.bearing_of(self, other: Spot) -> F64 { (other.y - @y).atan2(other.x - @x).to_degrees() }

pub fn Spot.moved(self, meters: F64, bearing: F64) -> Spot {
  Spot { x: @x + meters * bearing.to_radians().cos(), y: @y + meters * bearing.to_radians().sin() }
}

pub fn Spot.meters_to_line(self, from: Spot, to: Spot) -> F64 {
  (east, south) = (to.x - from.x, to.y - from.y)
  if east == 0.0 and south == 0.0 { return @meters_to(from) }

  share =
    (((@x - from.x) * east + (@y - from.y) * south) / (east * east + south * south)).clamp(0.0, 1.0)
  @meters_to(Spot { x: from.x + share * east, y: from.y + share * south })
}

// With no lines, this is further than the land is wide.
pub fn meters_to_nearest(spot: Spot, lines: [Segment]) -> F64 {
  least([1e6] + lines.map(line => spot.meters_to_line(spot_at(line.from), spot_at(line.to))))
}

// A circle or a slice, which opens clockwise from `start`. Both angles are in degrees.
pub data Fan { center: Spot, radius: F64, start: F64, turn: F64 }

pub fn fan_of(area: Sector) -> Fan {
  start = spoke_degrees(area.sweep.first)
  turn = spoke_degrees(area.sweep.first + area.sweep.count) - start
  Fan { center: spot_at(area.center), radius: F64(area.arm.meters), start, turn }
}

// A spoke is up to half a degree off its multiple of 15°.
fn spoke_degrees(number: Int) -> F64 {
  bearing = Spot { x: 0.0, y: 0.0 }.bearing_of(spot_at(spoke(number)))
  bearing + 360.0 * ((15.0 * F64(number) - bearing) / 360.0).round()
}

// The part between two shares of the turn.
pub fn Fan.part(self, from: F64, to: F64) -> Fan {
  Fan { ..self, start: @start + @turn * from, turn: @turn * (to - from) }
}

pub fn Fan.tip(self, share: F64) -> Spot { @center.moved(@radius, @start + @turn * share) }

// This is 0 for a spot that's inside.
pub fn Fan.meters_to(self, spot: Spot) -> F64 {
  if (@center.bearing_of(spot) - @start).floor_mod(360.0) <= @turn {
    return max(@center.meters_to(spot) - @radius, 0.0)
  }

  min(spot.meters_to_line(@center, @tip(0.0)), spot.meters_to_line(@center, @tip(1.0)))
}

// Spots along the rim and both straight sides, about 5 m apart.
pub fn Fan.outline(self) -> List<Spot> {
  steps = (@radius * @turn.to_radians() / 5.0).to_int_clamped() + 1
  var spots = List.filled_by(steps + 1, step => @tip(F64(step) / F64(steps)))
  for meters in 0..@radius.to_int_clamped() by 5 {
    spots.push(@center.moved(F64(meters), @start))
    spots.push(@center.moved(F64(meters), @start + @turn))
  }

  spots
}

// These two go by outlines, so they may be a little more than the true gap, but are never less.
pub fn gap_between(a: Sector, b: Sector) -> F64 {
  (ours, theirs) = (fan_of(a), fan_of(b))
  least(
    ours.outline().map(spot => theirs.meters_to(spot))
      + theirs.outline().map(spot => ours.meters_to(spot))
  )
}

pub fn gap_to_middle(area: Sector, road: Segment) -> F64 {
  (fan, from, to) = (fan_of(area), spot_at(road.from), spot_at(road.to))
  least(
    fan.outline().map(spot => spot.meters_to_line(from, to))
      + [fan.meters_to(from), fan.meters_to(to)]
  )
}

fn least(gaps: [F64]) -> F64 {
  var found = gaps[0]
  for gap in gaps { found = min(found, gap) }
  found
}

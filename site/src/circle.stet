// A round field that's planted by hand, and where one may stand.
import ./geometry { Point, Segment }
import ./land { Plot }
import ./mirror
import ./proofs/reach { is_left_by, is_widest_left, sector_at }
import ./sector { Arm, Sector, Sweep, circles_are_apart, full_turn }
import ./survey

// Its center is the middle of `plot`.
pub data Circle { plot: Plot, arm: Arm }

pub table Refusal     | would: Str {
  off_the_land        | "reach off the land"
  overlap             | "overlap another planted circle"
  no_opening          | "be too near a road to have an opening of its least sweep"
  on_its_twin         | "overlap its own twin"
  twin_overlaps       | "have its twin overlap another planted circle"
  twin_has_no_opening | "have its twin too near a road to have an opening of its least sweep"
}

pub fn Circle.twin(self) -> Circle { Circle { plot: mirror.plot(@plot), arm: @arm } }

// The circle as it would be with no roads.
pub fn Circle.whole(self) -> Sector {
  Sector { center: land.middle_of(@plot), arm: @arm, sweep: full_turn }
}

// The plots whose middles are inside its whole rim, or on it.
pub fn Circle.plots(self) -> List<Plot> {
  claim every plot: Plot { result.has(plot) == is_under(self, plot) }

  land.plots_in_disc(land.middle_of(@plot), @arm.meters)
}

// What it waters among these roads, or none if they leave it no opening of its least sweep.
pub fn Circle.area_among(self, roads: [Segment]) -> Sector? {
  claim (result is not none) == has_an_opening(self, roads)
  claim if result is some(area) {
    area == sector_at(@plot, @arm, area.sweep) and is_widest_left(roads, @plot, @arm, area.sweep)
  }

  Sector { ..@whole(), sweep: try survey.widest_among(roads, @plot, @arm) }
}

// Those of the circles that these roads leave standing.
pub fn with_openings(circles: [Circle], roads: [Segment]) -> List<Circle> {
  circles.filter(planted => planted.area_among(roads) is not none)
}

pub spec fn is_under(planted: Circle, plot: Plot) -> Bool {
  land.is_near(land.middle_of(planted.plot), planted.arm.meters, plot)
}

pub spec fn has_an_opening(planted: Circle, roads: [Segment]) -> Bool {
  any sweep: Sweep { is_left_by(roads, planted.plot, planted.arm, sweep) }
}

pub spec fn is_on_the_land(planted: Circle) -> Bool {
  (center, meters) = (land.middle_of(planted.plot), planted.arm.meters)
  meters <= center.x <= 12_000 - meters and meters <= center.y <= 8000 - meters
}

pub spec fn overlap(a: Circle, b: Circle) -> Bool {
  (ours, theirs) = (land.middle_of(a.plot), land.middle_of(b.plot))
  (x, y, reach) = (ours.x - theirs.x, ours.y - theirs.y, a.arm.meters + b.arm.meters)
  x * x + y * y < reach * reach
}

// None of these would be refused, if it were the last to be planted.
pub spec fn can_all_stand(circles: [Circle], roads: [Segment]) -> Bool {
  every planted in circles {
    is_on_the_land(planted)
      and has_an_opening(planted, roads)
      and every other in circles { other == planted or not overlap(other, planted) }
  }
}

// Thousands may be planted, so this first rules out those that are too many rows away for even the
// longest arms to meet.
fn Circle.overlaps(self, other: Circle) -> Bool {
  claim result == overlap(self, other)

  (@plot - other.plot).abs() < 16 * land.columns and not circles_are_apart(@whole(), other.whole())
}

// Why it can't be planted beside these others and among these roads, or none if it can.
pub fn Circle.refusal(self, others: [Circle], roads: [Segment]) -> Refusal? {
  claim result
    == if not is_on_the_land(self) {
      some(Refusal.off_the_land)
    } else if any other in others { overlap(other, self) } {
      some(Refusal.overlap)
    } else if not has_an_opening(self, roads) {
      some(Refusal.no_opening)
    } else {
      none
    }

  Point { x, y } = land.middle_of(@plot)
  if min(min(x, land.width - x), min(y, land.height - y)) < @arm.meters { return :off_the_land }
  if others.any(other => other.overlaps(self)) { return :overlap }
  if @area_among(roads) is none { return :no_opening }
  none
}

// Why it and its twin can't both be planted, or none if they can.
pub fn Circle.refusal_with_twin(self, others: [Circle], roads: [Segment]) -> Refusal? {
  claim (result is none)
    == (@refusal(others, roads) is none
      and @twin().refusal(others, roads) is none
      and not overlap(self, @twin()))

  if @refusal(others, roads) is some(why) { return why }
  if @overlaps(@twin()) { return :on_its_twin }

  // The twin is as far from the land's edges as this is.
  why = try @twin().refusal(others, roads)
  if why == :overlap { :twin_overlaps } else { :twin_has_no_opening }
}

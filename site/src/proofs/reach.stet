// How far an arm may turn, in README.md's words. ../survey.stet is proved to work this out, and
// nothing in this file runs.
import ../geometry { Point, Segment }
import ../land { Plot }
import ../sector { Arm, Sector, Sweep, full_turn, spoke }
import ../survey { Survey }
import ./room { gives_berth }

// The other claims take these figures from the code, so this holds them to README.md's.
claim every arm: Arm { arm.meters is 400 | 300 | 200 | 150 | 100 | 50 }
claim 2 * sector.road_half_width == 80

pub spec fn sector_at(plot: Plot, arm: Arm, sweep: Sweep) -> Sector {
  Sector { center: land.middle_of(plot), arm, sweep }
}

// An unbroken sweep that roads and the paint's edges leave this arm, taken as wide as it goes. A
// full turn has no ends, and counts as starting from the east.
pub spec fn is_opening(ground: Survey, plot: Plot, arm: Arm, sweep: Sweep) -> Bool {
  if not is_free(ground, plot, arm, sweep) { return false }
  if sweep.count == 24 { return sweep.first == 0 }

  not is_free(ground, plot, arm, starting_sooner(sweep))
    and not is_free(ground, plot, arm, stopping_later(sweep))
}

pub spec fn starting_sooner(sweep: Sweep) -> Sweep {
  require sweep.count < 24

  Sweep { first: (sweep.first + 23) % 24, count: sweep.count + 1 }
}

pub spec fn stopping_later(sweep: Sweep) -> Sweep {
  require sweep.count < 24

  Sweep { first: sweep.first, count: sweep.count + 1 }
}

// An opening that's the arm's least sweep or more.
pub spec fn may_take(ground: Survey, plot: Plot, arm: Arm, sweep: Sweep) -> Bool {
  opaque

  is_opening(ground, plot, arm, sweep) and 15 * sweep.count >= least_degrees(arm)
}

pub spec fn least_degrees(arm: Arm) -> Int {
  if arm.meters >= 300 { 90 } else if arm.meters >= 150 { 180 } else { 360 }
}

// An arm prefers the wider of two openings. Of two as wide, it prefers the one that starts sooner,
// clockwise from the east.
pub spec fn outranks(a: Sweep, b: Sweep) -> Bool {
  a.count > b.count or (a.count == b.count and a.first < b.first)
}

pub spec fn is_free(ground: Survey, plot: Plot, arm: Arm, sweep: Sweep) -> Bool {
  (every number in sweep.first..=sweep.end() { is_over_paint(ground, plot, arm, spoke(number)) })
    and every road in ground.painting.roads { sector_at(plot, arm, sweep).clears(road) }
}

// Whether the arm is over its own painted area when it points along this spoke. That's judged at
// the pivot, and at every 50 m from there to the tip.
pub spec fn is_over_paint(ground: Survey, plot: Plot, arm: Arm, way: Point) -> Bool {
  every step in 0..=arm.meters / 50 { is_at_home(ground, plot, way, step) }
}

pub spec fn is_at_home(ground: Survey, plot: Plot, way: Point, step: Int) -> Bool {
  (x, y) = (land.middle_of(plot).x + way.x * step, land.middle_of(plot).y + way.y * step)
  if not (0 <= x < land.width and 0 <= y < land.height) { return false }

  paint = ground.painting.plots[y / 50 * land.columns + x / 50]
  paint is not none and (paint == ground.painting.plots[plot] or not ground.stops_at_colors)
}

// A planted circle's rim is its only paint edge, so any sweep will do that's wide enough and off
// the roads.
pub spec fn is_left_by(roads: [Segment], plot: Plot, arm: Arm, sweep: Sweep) -> Bool {
  opaque

  15 * sweep.count >= least_degrees(arm)
    and every road in roads { sector_at(plot, arm, sweep).clears(road) }
}

// The best of those is as wide as it goes, and so is an opening.
pub spec fn is_widest_left(roads: [Segment], plot: Plot, arm: Arm, sweep: Sweep) -> Bool {
  is_left_by(roads, plot, arm, sweep) and every other: Sweep {
    if is_left_by(roads, plot, arm, other) { not outranks(other, sweep) }
  }
}

// If a sweep is wide enough, over the paint and well off the roads, it's part of an opening that
// the arm may take. So the check for roads can't cut a sweep short for no reason.
pub proof fn open_ground_is_an_opening(ground: Survey, plot: Plot, arm: Arm, sweep: Sweep) {
  require 15 * sweep.count >= least_degrees(arm)
  require every number in sweep.first..=sweep.end() {
    is_over_paint(ground, plot, arm, spoke(number))
  }

  require every road in ground.painting.roads { gives_berth(sector_at(plot, arm, sweep), road) }

  // This leaves out only a road that's so far off the land that the arithmetic would overflow.
  require every road in ground.painting.roads { sector_at(plot, arm, sweep).clears(road) returns _ }
  claim any opening: Sweep {
    may_take(ground, plot, arm, opening) and holds(opening, sweep)
  }

  prove every road in ground.painting.roads { sector_at(plot, arm, sweep).clears(road) } by {
    room.berth_is_accepted(sector_at(plot, arm, sweep), road)
  }

  widens_to_an_opening(ground, plot, arm, sweep)
}

spec fn holds(outer: Sweep, inner: Sweep) -> Bool {
  outer.count == 24 or (inner.first - outer.first + 24) % 24 + inner.count <= outer.count
}

proof fn widens_to_an_opening(ground: Survey, plot: Plot, arm: Arm, sweep: Sweep) {
  require is_free(ground, plot, arm, sweep) and 15 * sweep.count >= least_degrees(arm)
  claim any opening: Sweep {
    may_take(ground, plot, arm, opening) and holds(opening, sweep)
  }

  decreases 24 - sweep.count

  if sweep.count == 24 {
    full_turns_are_alike(ground, plot, arm, sweep)
  } else if is_free(ground, plot, arm, starting_sooner(sweep)) {
    widens_to_an_opening(ground, plot, arm, starting_sooner(sweep))
  } else if is_free(ground, plot, arm, stopping_later(sweep)) {
    widens_to_an_opening(ground, plot, arm, stopping_later(sweep))
  }
}

proof fn full_turns_are_alike(ground: Survey, plot: Plot, arm: Arm, sweep: Sweep) {
  require sweep.count == 24 and is_free(ground, plot, arm, sweep)
  claim is_free(ground, plot, arm, full_turn)

  prove every number in 0..=24 { is_over_paint(ground, plot, arm, spoke(number)) } by {
    later = if number < sweep.first { number + 24 } else { number }
    prove spoke(number) == spoke(later) and is_over_paint(ground, plot, arm, spoke(later))
  }

  prove every wedge in 0..24 {
    sector_at(plot, arm, full_turn).triangle(wedge)
      == sector_at(plot, arm, sweep).triangle(if wedge < sweep.first { wedge + 24 } else { wedge })
  }
}

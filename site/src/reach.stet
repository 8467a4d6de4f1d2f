// How far an arm may turn, in README.md's words. survey.stet is proved to work this out, and
// nothing in this file runs.
import ./geometry { Point }
import ./land { Plot }
import ./room { gives_berth }
import ./sector { Arm, Sector, Sweep, spoke }
import ./survey { Survey }

// The other claims take these figures from the code, so this holds them to README.md's.
claim every arm: Arm { arm.meters is 400 | 300 | 200 | 150 | 100 | 50 }
claim 2 * sector.road_half_width == 80

pub spec fn sector_at(plot: Plot, arm: Arm, sweep: Sweep) -> Sector {
  Sector { center: land.middle_of(plot), arm, sweep }
}

// The sweep that this arm takes from this plot: the widest that roads and the paint's edges leave
// it, if that's wide enough.
pub spec fn takes(ground: Survey, plot: Plot, arm: Arm, sweep: Sweep) -> Bool {
  opaque

  15 * sweep.count >= least_degrees(arm)
    and is_free(ground, plot, arm, sweep)
    and every other: Sweep {
      if outranks(other, sweep) { not is_free(ground, plot, arm, other) }
    }
}

// An unbroken sweep that roads and the paint's edges leave this arm, taken as wide as it goes. A
// full turn has no ends, and counts as starting from the east.
pub spec fn is_opening(ground: Survey, plot: Plot, arm: Arm, sweep: Sweep) -> Bool {
  if not is_free(ground, plot, arm, sweep) { return false }
  if sweep.count == 24 { return sweep.first == 0 }

  stops_later = Sweep { first: sweep.first, count: sweep.count + 1 }
  starts_sooner = Sweep { first: (sweep.first + 23) % 24, count: sweep.count + 1 }
  not is_free(ground, plot, arm, stops_later) and not is_free(ground, plot, arm, starts_sooner)
}

// An opening that's the arm's least sweep or more.
pub spec fn may_take(ground: Survey, plot: Plot, arm: Arm, sweep: Sweep) -> Bool {
  opaque

  is_opening(ground, plot, arm, sweep) and 15 * sweep.count >= least_degrees(arm)
}

pub spec fn least_degrees(arm: Arm) -> Int {
  if arm.meters >= 300 { 90 } else if arm.meters >= 150 { 180 } else { 360 }
}

// Of two sweeps that are as wide, the arm takes the one that starts sooner, clockwise from the
// east.
pub spec fn outranks(a: Sweep, b: Sweep) -> Bool {
  a.count > b.count or (a.count == b.count and a.first < b.first)
}

pub spec fn is_free(ground: Survey, plot: Plot, arm: Arm, sweep: Sweep) -> Bool {
  (every number in sweep.first..=sweep.end() { is_over_paint(ground, plot, arm, spoke(number)) })
    and every road in ground.painting.roads { sector_at(plot, arm, sweep).clears(road) }
}

// Whether the arm is over its own painted area when it points along this spoke. That's judged at
// the pivot, and at every 50 m from there to the tip.
pub spec fn is_over_paint(ground: Survey, plot: Plot, arm: Arm, way: Point) -> Bool {
  every step in 0..=arm.meters / 50 { is_at_home(ground, plot, way, step) }
}

pub spec fn is_at_home(ground: Survey, plot: Plot, way: Point, step: Int) -> Bool {
  (x, y) = (land.middle_of(plot).x + way.x * step, land.middle_of(plot).y + way.y * step)
  if not (0 <= x < land.width and 0 <= y < land.height) { return false }

  paint = ground.painting.plots[y / 50 * land.columns + x / 50]
  paint is not none and (paint == ground.painting.plots[plot] or not ground.stops_at_colors)
}

// If a sweep is wide enough, over the paint and well off the roads, the arm takes one that's at
// least as wide. So the check for roads can't cut a sweep short for no reason.
pub proof fn open_ground_is_taken(ground: Survey, plot: Plot, arm: Arm, sweep: Sweep) {
  require 15 * sweep.count >= least_degrees(arm)
  require every number in sweep.first..=sweep.end() {
    is_over_paint(ground, plot, arm, spoke(number))
  }

  require every road in ground.painting.roads { gives_berth(sector_at(plot, arm, sweep), road) }

  // This leaves out only a road that's so far off the land that the arithmetic would overflow.
  require every road in ground.painting.roads { sector_at(plot, arm, sweep).clears(road) returns _ }
  claim any taken: Sweep {
    takes(ground, plot, arm, taken) and taken.count >= sweep.count
  }

  prove every road in ground.painting.roads { sector_at(plot, arm, sweep).clears(road) } by {
    room.berth_is_accepted(sector_at(plot, arm, sweep), road)
  }

  some_sweep_is_taken(ground, plot, arm, sweep)
}

proof fn some_sweep_is_taken(ground: Survey, plot: Plot, arm: Arm, sweep: Sweep) {
  require is_free(ground, plot, arm, sweep) and 15 * sweep.count >= least_degrees(arm)
  claim any taken: Sweep {
    takes(ground, plot, arm, taken) and taken.count >= sweep.count
  }

  decreases 24 * (24 - sweep.count) + sweep.first

  if not takes(ground, plot, arm, sweep) {
    prove every other: Sweep {
      if outranks(other, sweep) and is_free(ground, plot, arm, other) {
        any taken: Sweep {
          takes(ground, plot, arm, taken) and taken.count >= sweep.count
        }
      }
    } by {
      some_sweep_is_taken(ground, plot, arm, other)
    }
  }
}

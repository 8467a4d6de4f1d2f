// How far an arm could turn at a given center, before it meets a road or the edge of the paint.
import ./crop { Crop }
import ./geometry { Point, Segment }
import ./land { Plot }
import ./painting { Painting }
import ./reach { is_at_home, is_free, is_over_paint, outranks, sector_at, takes }
import ./sector { Arm, Sector, Sweep, Wedge, full_turn, spoke, triangle_clears, wedges_per_turn }

part proofs/survey

// All that a farm is laid out from. `arms` lists the lengths that may be used. If
// `stops_at_colors`, each color is a painted area of its own, and otherwise only the desert bounds
// one.
pub data Survey { painting: Painting, arms: List<Arm> = Arm.all, stops_at_colors: Bool = true }

// The circle, or else the widest slice, that this arm could water from the middle of this plot if
// it had no neighbors.
pub fn Survey.widest_sector(self, plot: Plot, arm: Arm) -> Sector? {
  claim if result is some(found) { found.center == land.middle_of(plot) and found.arm == arm }
  claim if result is some(found) { takes(self, plot, arm, found.sweep) }

  // It's never none, or narrower, when the roads and the paint leave more.
  claim every sweep: Sweep {
    if takes(self, plot, arm, sweep) { result == sector_at(plot, arm, sweep) }
  }

  home = try @painting.plots[plot]
  open = @open_wedges(plot, arm, home)
  prove every run: Sweep {
    is_run(open, run.first, run.end()) == is_free(self, plot, arm, run)
  } by {
    runs_are_free_sweeps(self, plot, arm, open, run)
  }

  sweep = try widest_run(open)
  if sweep.count < arm.fewest_wedges { return none }
  Sector { center: land.middle_of(plot), arm, sweep }
}

// A wedge is open if the arm lies on the paint at both its sides, and no road runs through it.
fn Survey.open_wedges(self, plot: Plot, arm: Arm, home: Crop) -> [Bool; wedges_per_turn] {
  proved require @painting.plots[plot] == home
  claim every wedge in 0..wedges_per_turn { result[wedge] == is_open(self, plot, arm, wedge) }

  var open = @painted_wedges(plot, arm, home)
  spec painted = open
  circle = Sector { center: land.middle_of(plot), arm, sweep: full_turn }
  for done, road in @painting.roads {
    invariant every wedge in 0..wedges_per_turn {
      open[wedge]
        == (painted[wedge]
          and every earlier in @painting.roads[..done] { wedge_clears(circle, wedge, earlier) })
    }

    close_for_road(edit open, circle, road)
  }

  open
}

fn close_for_road(edit open: [Bool; wedges_per_turn], circle: Sector, road: Segment) {
  claim every wedge in 0..wedges_per_turn {
    open[wedge] == ((old open)[wedge] and wedge_clears(circle, wedge, road))
  }

  if circle.is_far_from(road) { return }
  for wedge in 0..wedges_per_turn {
    open[wedge] = open[wedge] and triangle_clears(circle.triangle(wedge), road)
  }
}

fn Survey.painted_wedges(self, plot: Plot, arm: Arm, home: Crop) -> [Bool; wedges_per_turn] {
  proved require @painting.plots[plot] == home
  claim every wedge in 0..wedges_per_turn { result[wedge] == is_painted(self, plot, arm, wedge) }

  var sides = [false; wedges_per_turn], painted = [false; wedges_per_turn]
  for number in 0..wedges_per_turn {
    sides[number] = @lies_on_paint(plot, arm, spoke(number), home)
  }

  for wedge in 0..wedges_per_turn {
    painted[wedge] = sides[wedge] and sides[(wedge + 1) % wedges_per_turn]
  }

  painted
}

// A spoke is as long as a plot is wide, so this looks under the arm once for each plot, from its
// tip inward.
fn Survey.lies_on_paint(self, plot: Plot, arm: Arm, direction: Point, home: Crop) -> Bool {
  proved require @painting.plots[plot] == home
  claim result == is_over_paint(self, plot, arm, direction)

  center = land.middle_of(plot)
  steps = arm.meters / land.plot_meters
  for step in reverse 1..steps + 1 {
    invariant every outer in step..=steps { is_at_home(self, plot, direction, outer) }

    paint = @painting.crop_at(center.plus(direction.times(step))) else return false
    if @stops_at_colors and paint != home { return false }
  }

  true
}

fn widest_run(open: [Bool; wedges_per_turn]) -> Sweep? {
  claim if result is some(run) { is_run(open, run.first, run.end()) }
  claim every other: Sweep {
    if is_run(open, other.first, other.end()) { result is some(run) and not outranks(other, run) }
  }

  var length = 0, best_length = 0, best_end = 0

  // Going round twice finds a run that goes on past the east.
  for wedge in 0..2 * wedges_per_turn {
    invariant 0 <= length <= best_length <= best_end <= wedge and best_length < wedges_per_turn

    // The current run goes back to a closed wedge, and none that has ended beats the best.
    invariant is_run(open, wedge - length, wedge) and is_run(open, best_end - best_length, best_end)
    invariant length == wedge or not open[(wedge - length - 1) % wedges_per_turn]
    invariant every other: Sweep {
      if other.end() <= wedge and is_run(open, other.first, other.end()) {
        other.count < best_length or (other.count == best_length and other.end() >= best_end)
      }
    }

    length = if open[wedge % wedges_per_turn] { length + 1 } else { 0 }
    proof no_run_spans(open, wedge - length)
    if length >= wedges_per_turn { return full_turn }
    if length > best_length { (best_length, best_end) = (length, wedge + 1) }
  }

  if best_length == 0 { return none }
  Sweep { first: (best_end - best_length) % wedges_per_turn, count: best_length }
}

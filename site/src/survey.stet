// How far an arm could turn at a given center, before it meets a road or the edge of the paint.
import ./crop { Crop }
import ./geometry { Point }
import ./land { Plot }
import ./painting { Painting }
import ./sector { Arm, Sector, Sweep, full_turn, spoke, triangle_clears, wedges_per_turn }

// All that a farm is laid out from. `arms` lists the lengths that may be used. If
// `stops_at_colors`, each color is a painted area of its own, and otherwise only the desert bounds
// one.
pub data Survey { painting: Painting, arms: List<Arm> = Arm.all, stops_at_colors: Bool = true }

// The circle, or else the widest slice, that this arm could water from the middle of this plot if
// it had no neighbors.
pub fn Survey.widest_sector(self, plot: Plot, arm: Arm) -> Sector? {
  claim if result is some(found) { found.center == land.middle_of(plot) and found.arm == arm }

  home = try @painting.plots[plot]
  circle = Sector { center: land.middle_of(plot), arm, sweep: full_turn }
  sweep = try widest_run(@open_wedges(circle, home))
  if sweep.count < arm.fewest_wedges { return none }
  Sector { ..circle, sweep }
}

// A wedge is open if the arm lies on the paint at both its sides, and no road runs through it.
fn Survey.open_wedges(self, circle: Sector, home: Crop) -> [Bool; wedges_per_turn] {
  var open = [true; wedges_per_turn]
  for wedge in 0..wedges_per_turn {
    if not @lies_on_paint(circle, spoke(wedge), home) {
      open[wedge] = false
      open[(wedge - 1).floor_mod(wedges_per_turn)] = false
    }
  }

  for road in @painting.roads {
    if circle.is_far_from(road) { continue }
    for wedge in 0..wedges_per_turn {
      open[wedge] = open[wedge] and triangle_clears(circle.triangle(wedge), road)
    }
  }

  open
}

// A spoke is as long as a plot is wide, so this looks under the arm once for each plot, from its
// tip inward.
fn Survey.lies_on_paint(self, circle: Sector, direction: Point, home: Crop) -> Bool {
  for step in reverse 1..=circle.arm.meters / land.plot_meters {
    paint = @painting.crop_at(circle.center.plus(direction.times(step))) else return false
    if @stops_at_colors and paint != home { return false }
  }

  true
}

fn widest_run(open: [Bool; wedges_per_turn]) -> Sweep? {
  var length = 0, best_length = 0, best_end = 0

  // Going round twice finds a run that goes on past the east.
  for wedge in 0..2 * wedges_per_turn {
    length = if open[wedge % wedges_per_turn] { length + 1 } else { 0 }
    if length >= wedges_per_turn { return full_turn }
    if length > best_length { (best_length, best_end) = (length, wedge + 1) }
  }

  if best_length == 0 { return none }
  Sweep { first: (best_end - best_length) % wedges_per_turn, count: best_length }
}

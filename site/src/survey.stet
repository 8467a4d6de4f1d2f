// How far an arm could turn at a given center, before it meets a road or the edge of the paint.
import ./crop { Crop }
import ./geometry { Point, Segment }
import ./land { Plot }
import ./painting { Painting }
import ./proofs/reach {
  is_at_home, is_free, is_left_by, is_over_paint, is_widest_left, may_take, outranks, sector_at,
  starting_sooner, stopping_later,
}
import ./sector {
  Arm, Sector, Sweep, Wedge, WedgeCount, full_turn, spoke, triangle_clears, wedges_per_turn,
}

part proofs/survey

// All that a farm is laid out from. `arms` lists the lengths that may be used. If
// `stops_at_colors`, each color is a painted area of its own, and otherwise only the desert bounds
// one.
pub data Survey { painting: Painting, arms: List<Arm> = Arm.all, stops_at_colors: Bool = true }

// The circle, or else the slices, that this arm could water from the middle of this plot if it had
// no neighbors. They're in the order that it prefers them.
pub fn Survey.openings(self, plot: Plot, arm: Arm) -> List<Sweep> {
  claim every sweep: Sweep { result.has(sweep) == may_take(self, plot, arm, sweep) }
  claim every later in 0..result.size {
    every earlier in 0..later { not outranks(result[later], result[earlier]) }
  }

  home = @painting.plots[plot] else return []
  open = @open_wedges(plot, arm, home)
  prove every run: Sweep {
    may_take(self, plot, arm, run) == (is_whole_run(open, run) and run.count >= arm.fewest_wedges)
  } by {
    whole_runs_are_openings(self, plot, arm, open, run)
  }

  var sweeps = whole_runs(open, arm.fewest_wedges)
  sweeps.sort_by(sweep => (-sweep.count, sweep.first))
  sweeps
}

// The opening that a planted circle takes, where only roads can stop its arm.
pub fn widest_among(roads: [Segment], plot: Plot, arm: Arm) -> Sweep? {
  claim if result is some(widest) {
    is_widest_left(roads, plot, arm, widest)
  } else {
    every sweep: Sweep { not is_left_by(roads, plot, arm, sweep) }
  }

  var open = [true; wedges_per_turn]
  close_for_roads(edit open, Sector { center: land.middle_of(plot), arm, sweep: full_turn }, roads)
  prove every sweep: Sweep {
    is_left_by(roads, plot, arm, sweep)
      == (is_run(open, sweep.first, sweep.end()) and sweep.count >= arm.fewest_wedges)
  } by {
    runs_are_left_by_roads(roads, plot, arm, open, sweep)
  }

  prove every sweep: Sweep {
    if is_left_by(roads, plot, arm, sweep) {
      any run: Sweep { is_whole_run(open, run) and not outranks(sweep, run) }
    }
  } by {
    widens_to_a_whole_run(open, sweep)
  }

  whole_runs(open, arm.fewest_wedges).min_by(sweep => (-sweep.count, sweep.first))
}

// A wedge is open if the arm lies on the paint at both its sides, and no road runs through it.
fn Survey.open_wedges(self, plot: Plot, arm: Arm, home: Crop) -> [Bool; wedges_per_turn] {
  proved require @painting.plots[plot] == home
  claim every wedge in 0..wedges_per_turn { result[wedge] == is_open(self, plot, arm, wedge) }

  var open = @painted_wedges(plot, arm, home)
  circle = Sector { center: land.middle_of(plot), arm, sweep: full_turn }
  close_for_roads(edit open, circle, @painting.roads)
  open
}

fn close_for_roads(edit open: [Bool; wedges_per_turn], circle: Sector, roads: [Segment]) {
  claim every wedge in 0..wedges_per_turn {
    open[wedge] == ((old open)[wedge] and every road in roads { wedge_clears(circle, wedge, road) })
  }

  for done, road in roads {
    invariant every wedge in 0..wedges_per_turn {
      open[wedge]
        == ((old open)[wedge]
          and every earlier in roads[..done] { wedge_clears(circle, wedge, earlier) })
    }

    close_for_road(edit open, circle, road)
  }
}

fn close_for_road(edit open: [Bool; wedges_per_turn], circle: Sector, road: Segment) {
  claim every wedge in 0..wedges_per_turn {
    open[wedge] == ((old open)[wedge] and wedge_clears(circle, wedge, road))
  }

  if circle.is_far_from(road) { return }
  for wedge in 0..wedges_per_turn {
    open[wedge] = open[wedge] and triangle_clears(circle.triangle(wedge), road)
  }
}

fn Survey.painted_wedges(self, plot: Plot, arm: Arm, home: Crop) -> [Bool; wedges_per_turn] {
  proved require @painting.plots[plot] == home
  claim every wedge in 0..wedges_per_turn { result[wedge] == is_painted(self, plot, arm, wedge) }

  var sides = [false; wedges_per_turn], painted = [false; wedges_per_turn]
  for number in 0..wedges_per_turn {
    sides[number] = @lies_on_paint(plot, arm, spoke(number), home)
  }

  for wedge in 0..wedges_per_turn {
    painted[wedge] = sides[wedge] and sides[(wedge + 1) % wedges_per_turn]
  }

  painted
}

// A spoke is as long as a plot is wide, so this looks under the arm once for each plot, from its
// tip inward.
fn Survey.lies_on_paint(self, plot: Plot, arm: Arm, direction: Point, home: Crop) -> Bool {
  proved require @painting.plots[plot] == home
  claim result == is_over_paint(self, plot, arm, direction)

  center = land.middle_of(plot)
  steps = arm.meters / land.plot_meters
  for step in reverse 1..steps + 1 {
    invariant every outer in step..=steps { is_at_home(self, plot, direction, outer) }

    paint = @painting.crop_at(center.plus(direction.times(step))) else return false
    if @stops_at_colors and paint != home { return false }
  }

  true
}

// The runs of at least `fewest` open wedges, each taken as far as it goes.
fn whole_runs(open: [Bool; wedges_per_turn], fewest: WedgeCount) -> List<Sweep> {
  claim every run: Sweep {
    result.has(run) == (is_whole_run(open, run) and run.count >= fewest)
  }

  if not open.has(false) { return [full_turn] }

  var runs = List<Sweep>()
  for first in 0..wedges_per_turn {
    invariant every run: Sweep {
      runs.has(run) == (run.first < first and is_whole_run(open, run) and run.count >= fewest)
    }

    if open[(first + wedges_per_turn - 1) % wedges_per_turn] { continue }

    var count = 0
    while open[(first + count) % wedges_per_turn] {
      invariant 0 <= count < wedges_per_turn and is_run(open, first, first + count)

      count += 1
    }

    proof one_run_starts_at(open, first, count)
    if count >= fewest { runs.push(Sweep { first, count }) }
  }

  runs
}

// Proves that a run of open wedges is the same thing as a free sweep. Nothing in this file runs.
part of survey

spec fn is_run(open: [Bool; wedges_per_turn], first: Int, end: Int) -> Bool {
  every wedge in first..end { open[wedge.floor_mod(wedges_per_turn)] }
}

spec fn is_whole_run(open: [Bool; wedges_per_turn], run: Sweep) -> Bool {
  is_run(open, run.first, run.end())
    and if run.is_full() {
      run.first == 0
    } else {
      not open[(run.first - 1).floor_mod(wedges_per_turn)]
        and not open[run.end().floor_mod(wedges_per_turn)]
    }
}

spec fn is_open(ground: Survey, plot: Plot, arm: Arm, wedge: Wedge) -> Bool {
  is_painted(ground, plot, arm, wedge) and every road in ground.painting.roads {
    wedge_clears(sector_at(plot, arm, full_turn), wedge, road)
  }
}

spec fn is_painted(ground: Survey, plot: Plot, arm: Arm, wedge: Wedge) -> Bool {
  is_over_paint(ground, plot, arm, spoke(wedge))
    and is_over_paint(ground, plot, arm, spoke(wedge + 1))
}

spec fn wedge_clears(circle: Sector, wedge: Wedge, road: Segment) -> Bool {
  circle.is_far_from(road) or triangle_clears(circle.triangle(wedge), road)
}

proof fn one_run_starts_at(open: [Bool; wedges_per_turn], first: Wedge, count: Int) {
  require 0 <= count < wedges_per_turn and is_run(open, first, first + count)
  require not open[(first + 23) % 24] and not open[(first + count) % 24]
  claim every run: Sweep {
    if run.first == first { is_whole_run(open, run) == (run.count == count) }
  }

  // The run stops at the wedge after it, which is also the one before it if it goes right round.
  prove not open[(first + count).floor_mod(24)] and not open[(first + 23).floor_mod(24)]
}

proof fn whole_runs_are_openings(
  ground: Survey,
  plot: Plot,
  arm: Arm,
  open: [Bool; wedges_per_turn],
  sweep: Sweep,
) {
  require every wedge in 0..wedges_per_turn { open[wedge] == is_open(ground, plot, arm, wedge) }
  claim may_take(ground, plot, arm, sweep)
    == (is_whole_run(open, sweep) and sweep.count >= arm.fewest_wedges)

  runs_are_free_sweeps(ground, plot, arm, open, sweep)
  if not sweep.is_full() {
    runs_are_free_sweeps(ground, plot, arm, open, stopping_later(sweep))
    runs_are_free_sweeps(ground, plot, arm, open, starting_sooner(sweep))
    if is_run(open, sweep.first, sweep.end()) { run_widens(open, sweep) }
  }
}

proof fn run_widens(open: [Bool; wedges_per_turn], run: Sweep) {
  require not run.is_full() and is_run(open, run.first, run.end())
  claim is_run(open, run.first, run.end() + 1) == open[run.end().floor_mod(24)]
  claim is_run(open, starting_sooner(run).first, starting_sooner(run).end())
    == open[(run.first - 1).floor_mod(24)]

  if run.first == 0 {
    prove every wedge in 24..24 + run.count { open[(wedge - 24).floor_mod(24)] }
  }
}

proof fn runs_are_free_sweeps(
  ground: Survey,
  plot: Plot,
  arm: Arm,
  open: [Bool; wedges_per_turn],
  sweep: Sweep,
) {
  require every wedge in 0..wedges_per_turn { open[wedge] == is_open(ground, plot, arm, wedge) }
  claim is_run(open, sweep.first, sweep.end()) == is_free(ground, plot, arm, sweep)

  prove every wedge in sweep.first..sweep.end() {
    sector_at(plot, arm, sweep).triangle(wedge)
      == sector_at(plot, arm, full_turn).triangle(wedge.floor_mod(wedges_per_turn))
  }

  prove every road in ground.painting.roads {
    sector_at(plot, arm, sweep).clears(road) == every wedge in sweep.first..sweep.end() {
      wedge_clears(sector_at(plot, arm, full_turn), wedge.floor_mod(wedges_per_turn), road)
    }
  }

  painted_between(ground, plot, arm, sweep.first, sweep.end())
}

proof fn painted_between(ground: Survey, plot: Plot, arm: Arm, first: Wedge, end: Int) {
  require first < end < 48
  claim (every number in first..=end { is_over_paint(ground, plot, arm, spoke(number)) })
    == every wedge in first..end {
      is_painted(ground, plot, arm, wedge.floor_mod(wedges_per_turn))
    }

  if first < end - 1 { painted_between(ground, plot, arm, first, end - 1) }
}

proof fn runs_are_left_by_roads(
  roads: [Segment],
  plot: Plot,
  arm: Arm,
  open: [Bool; wedges_per_turn],
  sweep: Sweep,
) {
  require every wedge in 0..wedges_per_turn {
    open[wedge]
      == every road in roads { wedge_clears(sector_at(plot, arm, full_turn), wedge, road) }
  }

  claim is_left_by(roads, plot, arm, sweep)
    == (is_run(open, sweep.first, sweep.end()) and sweep.count >= arm.fewest_wedges)

  prove every wedge in sweep.first..sweep.end() {
    sector_at(plot, arm, sweep).triangle(wedge)
      == sector_at(plot, arm, full_turn).triangle(wedge.floor_mod(wedges_per_turn))
  }

  prove every road in roads {
    sector_at(plot, arm, sweep).clears(road) == every wedge in sweep.first..sweep.end() {
      wedge_clears(sector_at(plot, arm, full_turn), wedge.floor_mod(wedges_per_turn), road)
    }
  }
}

proof fn widens_to_a_whole_run(open: [Bool; wedges_per_turn], sweep: Sweep) {
  require is_run(open, sweep.first, sweep.end())
  claim any run: Sweep { is_whole_run(open, run) and not outranks(sweep, run) }
  decreases 24 - sweep.count

  if sweep.is_full() {
    prove every wedge in 0..24 { open[wedge] } by {
      prove open[(if wedge < sweep.first { wedge + 24 } else { wedge }).floor_mod(24)]
    }

    prove is_whole_run(open, full_turn)
  } else {
    run_widens(open, sweep)
    if open[sweep.end().floor_mod(24)] {
      widens_to_a_whole_run(open, stopping_later(sweep))
    } else if open[(sweep.first - 1).floor_mod(24)] {
      widens_to_a_whole_run(open, starting_sooner(sweep))
    }
  }
}

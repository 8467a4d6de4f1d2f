// Proves that a run of open wedges is the same thing as a free sweep. Nothing in this file runs.
part of survey

spec fn is_run(open: [Bool; wedges_per_turn], first: Int, end: Int) -> Bool {
  every wedge in first..end { open[wedge.floor_mod(wedges_per_turn)] }
}

spec fn is_open(ground: Survey, plot: Plot, arm: Arm, wedge: Wedge) -> Bool {
  is_painted(ground, plot, arm, wedge) and every road in ground.painting.roads {
    wedge_clears(sector_at(plot, arm, full_turn), wedge, road)
  }
}

spec fn is_painted(ground: Survey, plot: Plot, arm: Arm, wedge: Wedge) -> Bool {
  is_over_paint(ground, plot, arm, spoke(wedge))
    and is_over_paint(ground, plot, arm, spoke(wedge + 1))
}

spec fn wedge_clears(circle: Sector, wedge: Wedge, road: Segment) -> Bool {
  circle.is_far_from(road) or triangle_clears(circle.triangle(wedge), road)
}

proof fn runs_are_free_sweeps(
  ground: Survey,
  plot: Plot,
  arm: Arm,
  open: [Bool; wedges_per_turn],
  sweep: Sweep,
) {
  require every wedge in 0..wedges_per_turn { open[wedge] == is_open(ground, plot, arm, wedge) }
  claim is_run(open, sweep.first, sweep.end()) == is_free(ground, plot, arm, sweep)

  prove every wedge in sweep.first..sweep.end() {
    sector_at(plot, arm, sweep).triangle(wedge)
      == sector_at(plot, arm, full_turn).triangle(wedge.floor_mod(wedges_per_turn))
  }

  prove every road in ground.painting.roads {
    sector_at(plot, arm, sweep).clears(road) == every wedge in sweep.first..sweep.end() {
      wedge_clears(sector_at(plot, arm, full_turn), wedge.floor_mod(wedges_per_turn), road)
    }
  }

  painted_between(ground, plot, arm, sweep.first, sweep.end())
}

proof fn painted_between(ground: Survey, plot: Plot, arm: Arm, first: Wedge, end: Int) {
  require first < end < 48
  claim (every number in first..=end { is_over_paint(ground, plot, arm, spoke(number)) })
    == every wedge in first..end {
      is_painted(ground, plot, arm, wedge.floor_mod(wedges_per_turn))
    }

  if first < end - 1 { painted_between(ground, plot, arm, first, end - 1) }
}

proof fn no_run_spans(open: [Bool; wedges_per_turn], closed: Int) {
  require closed < 0 or not open[closed.floor_mod(wedges_per_turn)]
  claim every run: Sweep {
    if run.first <= closed < run.end() { not is_run(open, run.first, run.end()) }
  }
}

// Which crop is painted most beneath a sector.
import ./crop { Crop }
import ./geometry { Point }
import ./land { Plot }
import ./painting { Painting }
import ./sector { Sector, is_watered }

// A plot may be only partly beneath a sector, so it's measured at a grid of spots, about 5 m apart.
// These are their distances from its middle, each way.
const offsets = [-22, -18, -12, -8, -2, 2, 8, 12, 18, 22]
const spots_per_plot = 100

fn spot_in(plot: Plot, number: Int) -> Point {
  land.middle_of(plot).plus(Point(offsets[number % 10], offsets[number / 10]))
}

// How many spots of the whole land have this paint, and are in the sector.
pub spec fn amount_beneath(canvas: Painting, area: Sector, paint: Crop) -> Int {
  amount_before(land.plot_count, canvas, area, paint)
}

spec fn amount_before(end: Int, canvas: Painting, area: Sector, paint: Crop) -> Int {
  range_list(0, end).sum(plot => amount_on(plot, canvas, area, paint))
}

spec fn amount_on(plot: Int, canvas: Painting, area: Sector, paint: Crop) -> Int {
  if 0 <= plot < land.plot_count and canvas.plots[plot] == paint {
    spots_beneath(area, plot)
  } else {
    0
  }
}

spec fn spots_beneath(area: Sector, plot: Plot) -> Int {
  range_list(0, spots_per_plot).count(number => is_watered(area, spot_in(plot, number)))
}

// No crop is painted beneath the sector more than this one, and a tie goes to the first in the
// palette.
pub spec fn is_most_painted(canvas: Painting, area: Sector, paint: Crop) -> Bool {
  every other: Crop {
    if Int(other) < Int(paint) {
      amount_beneath(canvas, area, other) < amount_beneath(canvas, area, paint)
    } else {
      amount_beneath(canvas, area, other) <= amount_beneath(canvas, area, paint)
    }
  }
}

pub fn most_painted(canvas: Painting, area: Sector) -> Crop {
  claim is_most_painted(canvas, area, result)

  if only_crop_beneath(canvas, area) is some(only) { return only }

  amounts = tally(canvas, area)
  Crop.all.max_by(paint => amounts[Int(paint)]) else panic("there are no crops")
}

// Most fields lie on one crop, and measuring all of those would double the time that a plan takes.
fn only_crop_beneath(canvas: Painting, area: Sector) -> Crop? {
  claim if result is some(only) { is_most_painted(canvas, area, only) }

  (first, end) = rows_across(area)
  proof dry_plots_add_nothing(canvas, area, 0, first)
  proof dry_plots_add_nothing(canvas, area, end, land.plot_count)

  var only: Crop? = none
  for plot in first..end {
    invariant every paint: Crop {
      amount = amount_before(plot, canvas, area, paint)
      if only == paint { amount > 0 } else { amount == 0 }
    }

    found = canvas.plots[plot] else continue
    if found == only or watered_spots(area, plot) == 0 { continue }
    if only is not none { return none }
    only = found
  }

  only
}

fn tally(canvas: Painting, area: Sector) -> List<Int> {
  claim result.size == Crop.all.size
  claim every paint: Crop { result[Int(paint)] == amount_beneath(canvas, area, paint) }

  (first, end) = rows_across(area)

  // The rows above and below are dry, so counting these is counting the whole land.
  proof dry_plots_add_nothing(canvas, area, 0, first)
  proof dry_plots_add_nothing(canvas, area, end, land.plot_count)

  var amounts = List.filled(Crop.all.size, 0)
  for plot in first..end {
    invariant every paint: Crop {
      amounts[Int(paint)] == amount_before(plot, canvas, area, paint)
    }

    if canvas.plots[plot] is some(found) { amounts[Int(found)] += watered_spots(area, plot) }
  }

  amounts
}

fn watered_spots(area: Sector, plot: Plot) -> Int {
  claim result == spots_beneath(area, plot)

  if is_out_of_reach(area, plot) {
    proof far_plots_are_dry(area, plot)
    return 0
  }

  var count = 0
  for number in 0..spots_per_plot {
    if area.waters(spot_in(plot, number)) { count += 1 }
  }

  count
}

fn is_out_of_reach(area: Sector, plot: Plot) -> Bool {
  way = land.middle_of(plot).minus(area.center)
  max(way.x.abs(), way.y.abs()) >= area.arm.meters + land.plot_meters / 2
}

// The first plot of the rows that the sector's circle crosses, and the plot after their last.
fn rows_across(area: Sector) -> (Int, Int) {
  claim 0 <= result.0 <= result.1 <= land.plot_count
  claim every plot in 0..land.plot_count {
    result.0 <= plot < result.1 or is_out_of_reach(area, plot)
  }

  top = ((area.center.y - area.arm.meters) / land.plot_meters).clamp(0, land.rows)
  bottom = ((area.center.y + area.arm.meters) / land.plot_meters + 1).clamp(0, land.rows)
  (top * land.columns, bottom * land.columns)
}

proof fn dry_plots_add_nothing(canvas: Painting, area: Sector, from: Int, to: Int) {
  require 0 <= from <= to <= land.plot_count
  require every plot in from..to { is_out_of_reach(area, plot) }
  claim every paint: Crop {
    amount_before(to, canvas, area, paint) == amount_before(from, canvas, area, paint)
  }

  if from < to {
    far_plots_are_dry(area, to - 1)
    dry_plots_add_nothing(canvas, area, from, to - 1)
  }
}

proof fn far_plots_are_dry(area: Sector, plot: Plot) {
  require is_out_of_reach(area, plot)
  claim spots_beneath(area, plot) == 0

  prove every number in 0..spots_per_plot { not is_watered(area, spot_in(plot, number)) } by {
    if sector.is_in_circle(area, spot_in(plot, number)) {
      sector.circle_is_in_its_square(area, spot_in(plot, number))
    }
  }
}

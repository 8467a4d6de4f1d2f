import random
import ./geometry { Point }
import ./planner { plan }
import ./sector { Arm, Sweep, full_turn }
import ./stroke { Stroke }
import ./survey { Survey }
import ./testing/helpers { paint_box, painted_box }
import ./testing/protractor { fan_of }

const circle = Sector { center: Point(1025, 1025), arm: :m400, sweep: full_turn }

test "the paint at the center can be outvoted" {
  var canvas = painted_box(:flax, 0, 0, 2000, 2000)
  paint_box(edit canvas, :alfalfa, 0, 900, 2000, 1150)
  expect most_painted(canvas, circle) == :flax
  paint_box(edit canvas, :alfalfa, 0, 800, 2000, 1250)
  expect most_painted(canvas, circle) == :alfalfa
}

test "paint outside a slice has no say" {
  var canvas = painted_box(:flax, 0, 0, 2000, 2000)
  paint_box(edit canvas, :cotton, 1000, 1000, 2000, 2000)
  expect most_painted(canvas, Sector { ..circle, sweep: Sweep { first: 0, count: 6 } }) == :cotton
}

test "a tie goes to the crop that's listed first" {
  var canvas = painted_box(:cotton, 0, 0, 2000, 1000)
  paint_box(edit canvas, :chile, 0, 1050, 2000, 2000)
  expect most_painted(canvas, circle) == :chile
}

test "any two crops tie in the palette's order, and one more plot settles it" {
  for north in Crop.all {
    for south in Crop.all {
      (earlier, later) = if Int(north) < Int(south) { (north, south) } else { (south, north) }
      var canvas = painted_box(north, 0, 0, 2000, 1000)
      paint_box(edit canvas, south, 0, 1050, 2000, 2000)
      expect most_painted(canvas, circle) == earlier
      paint_box(edit canvas, later, 1350, 1000, 1400, 1050)
      expect most_painted(canvas, circle) == later
    }
  }
}

// Alfalfa lies along both straight sides of this slice, in plots that are half outside it. It
// covers 40% of the slice, and lettuce covers 59%.
test "a plot that's only partly beneath a field doesn't count in full" {
  var canvas = Painting {}
  for (paint, radius, from, to) in [
    (Crop.alfalfa, 300, Point(1900, 1900), Point(1300, 2900)),
    (Crop.lettuce, 450, Point(1400, 2100), Point(2600, 1200)),
    (Crop.lettuce, 100, Point(1400, 1800), Point(1200, 2800)),
    (Crop.lettuce, 150, Point(2700, 1900), Point(2100, 2900)),
  ] {
    canvas.apply(Stroke { ink: :crop(paint), radius, points: [from, to] })
  }

  fields = plan(Survey { painting: canvas, stops_at_colors: false }).fields
  slice = fields.first_where(field => field.area.center == Point(1975, 2275))
  expect slice?.crop == :lettuce
}

// The plot is 2,500 m² of the circle's 7,854.
test "the smallest circle isn't decided by the one plot that it stands on" {
  var canvas = painted_box(:flax, 0, 0, 2000, 2000)
  paint_box(edit canvas, :chile, 1000, 1000, 1050, 1050)
  expect most_painted(canvas, Sector { ..circle, arm: :m50 }) == :flax
}

// The share of the sector's area that each crop covers. This goes round it ring by ring, and so
// knows nothing of how the code weighs a plot.
fn shares_beneath(canvas: Painting, area: Sector) -> List<F64> {
  fan = fan_of(area)
  var shares = List.filled(Crop.all.size, 0.0)
  for ring in 0..100 {
    // The rings have equal areas.
    meters = fan.radius * ((F64(ring) + 0.5) / 100.0).sqrt()
    for step in 0..200 {
      spot = fan.center.moved(meters, fan.start + fan.turn * (F64(step) + 0.5) / 200.0)
      paint = canvas.crop_at(Point(spot.x.to_int_clamped(), spot.y.to_int_clamped())) else continue
      shares[Int(paint)] += 1.0 / 20_000.0
    }
  }

  shares
}

// Paint that's scattered evenly makes for close contests.
test "by protractor, no crop covers 3% more of a field than its own" (
  arm: Arm,
  sweep: Sweep,
  paints: [Crop?; 3],
  seed: u64,
) {
  set_time_limit(2m)
  var canvas = Painting {}, chance = random.new(seed)
  for plot in land.plots_in_disc(circle.center, 500) {
    canvas.plots[plot] = paints[chance.below(3)]
  }

  area = Sector {
    ..circle,
    arm,
    sweep: Sweep { ..sweep, count: max(sweep.count, arm.fewest_wedges) },
  }

  shares = shares_beneath(canvas, area)
  own = shares[Int(most_painted(canvas, area))]
  expect shares.all(share => share < own + 0.03)
}

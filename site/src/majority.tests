import ./geometry { Point }
import ./helpers { paint_box, painted_box }
import ./painting { Stroke }
import ./planner { plan }
import ./sector { Sweep, full_turn }
import ./survey { Survey }

const circle = Sector { center: Point(1025, 1025), arm: :m400, sweep: full_turn }

test "the paint at the center can be outvoted" {
  var canvas = painted_box(:flax, 0, 0, 2000, 2000)
  paint_box(edit canvas, :alfalfa, 0, 900, 2000, 1150)
  expect most_painted(canvas, circle) == :flax
  paint_box(edit canvas, :alfalfa, 0, 800, 2000, 1250)
  expect most_painted(canvas, circle) == :alfalfa
}

test "paint outside a slice has no say" {
  var canvas = painted_box(:flax, 0, 0, 2000, 2000)
  paint_box(edit canvas, :cotton, 1000, 1000, 2000, 2000)
  expect most_painted(canvas, Sector { ..circle, sweep: Sweep { first: 0, count: 6 } }) == :cotton
}

test "a tie goes to the crop that's listed first" {
  var canvas = painted_box(:cotton, 0, 0, 2000, 1000)
  paint_box(edit canvas, :chile, 0, 1050, 2000, 2000)
  expect most_painted(canvas, circle) == :chile
}

test "any two crops tie in the palette's order, and one more plot settles it" {
  for north in Crop.all {
    for south in Crop.all {
      (earlier, later) = if Int(north) < Int(south) { (north, south) } else { (south, north) }
      var canvas = painted_box(north, 0, 0, 2000, 1000)
      paint_box(edit canvas, south, 0, 1050, 2000, 2000)
      expect most_painted(canvas, circle) == earlier
      paint_box(edit canvas, later, 1350, 1000, 1400, 1050)
      expect most_painted(canvas, circle) == later
    }
  }
}

// Alfalfa lies along both straight sides of this slice, in plots that are half outside it. It
// covers 40% of the slice, and lettuce covers 59%.
test "a plot that's only partly beneath a field doesn't count in full" {
  var canvas = Painting {}
  for (paint, radius, from, to) in [
    (Crop.alfalfa, 300, Point(1900, 1900), Point(1300, 2900)),
    (Crop.lettuce, 450, Point(1400, 2100), Point(2600, 1200)),
    (Crop.lettuce, 100, Point(1400, 1800), Point(1200, 2800)),
    (Crop.lettuce, 150, Point(2700, 1900), Point(2100, 2900)),
  ] {
    canvas.apply(Stroke { ink: :crop(paint), radius, points: [from, to] })
  }

  fields = plan(Survey { painting: canvas, stops_at_colors: false }).fields
  slice = fields.first_where(field => field.area.center == Point(1975, 2275))
  expect slice?.crop == :lettuce
}

// The plot is 2,500 m² of the circle's 7,854.
test "the smallest circle isn't decided by the one plot that it stands on" {
  var canvas = painted_box(:flax, 0, 0, 2000, 2000)
  paint_box(edit canvas, :chile, 1000, 1000, 1050, 1050)
  expect most_painted(canvas, Sector { ..circle, arm: :m50 }) == :flax
}

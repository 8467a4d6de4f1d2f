import ./geometry { Point }
import ./helpers { paint_box, painted_box }
import ./sector { Sweep, full_turn }

const circle = Sector { center: Point(1025, 1025), arm: :m400, sweep: full_turn }

test "the paint at the center can be outvoted" {
  var canvas = painted_box(:flax, 0, 0, 2000, 2000)
  paint_box(edit canvas, :alfalfa, 0, 900, 2000, 1150)
  expect most_painted(canvas, circle) == :flax
  paint_box(edit canvas, :alfalfa, 0, 800, 2000, 1250)
  expect most_painted(canvas, circle) == :alfalfa
}

test "paint outside a slice has no say" {
  var canvas = painted_box(:flax, 0, 0, 2000, 2000)
  paint_box(edit canvas, :cotton, 1000, 1000, 2000, 2000)
  expect most_painted(canvas, Sector { ..circle, sweep: Sweep { first: 0, count: 6 } }) == :cotton
}

test "a tie goes to the crop that's listed first" {
  var canvas = painted_box(:cotton, 0, 0, 2000, 1000)
  paint_box(edit canvas, :chile, 0, 1050, 2000, 2000)
  expect most_painted(canvas, circle) == :chile
}

test "any two crops tie in the palette's order, and one more plot settles it" {
  for north in Crop.all {
    for south in Crop.all {
      (earlier, later) = if Int(north) < Int(south) { (north, south) } else { (south, north) }
      var canvas = painted_box(north, 0, 0, 2000, 1000)
      paint_box(edit canvas, south, 0, 1050, 2000, 2000)
      expect most_painted(canvas, circle) == earlier
      paint_box(edit canvas, later, 1350, 1000, 1400, 1050)
      expect most_painted(canvas, circle) == later
    }
  }
}

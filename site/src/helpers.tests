import ./crop { Crop }
import ./geometry { Point }
import ./land
import ./painting { Painting }

// Paints a rectangle, whose sides are given in meters.
pub fn paint_box(edit canvas: Painting, paint: Crop, left: Int, top: Int, right: Int, bottom: Int) {
  for y in top..bottom by land.plot_meters {
    for x in left..right by land.plot_meters {
      canvas.plots[land.plot_at(Point(x, y)) else panic("the box is off the land")] = paint
    }
  }
}

pub fn painted_box(paint: Crop, left: Int, top: Int, right: Int, bottom: Int) -> Painting {
  var canvas = Painting {}
  paint_box(edit canvas, paint, left, top, right, bottom)
  canvas
}

pub fn plot_under(spot: Point) -> land.Plot { land.plot_at(spot) else panic("that's off the land") }

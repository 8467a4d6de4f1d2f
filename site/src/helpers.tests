import colors { Color }
import ./circle { Circle }
import ./crop { Crop }
import ./geometry { Point }
import ./land
import ./painting { Painting }
import ./seasons { TimeOfYear }
import ./sector { Arm }

// Paints a rectangle, whose sides are given in meters.
pub fn paint_box(edit canvas: Painting, paint: Crop, left: Int, top: Int, right: Int, bottom: Int) {
  for y in top..bottom by land.plot_meters {
    for x in left..right by land.plot_meters {
      canvas.plots[land.plot_at(Point(x, y)) else panic("the box is off the land")] = paint
    }
  }
}

pub fn painted_box(paint: Crop, left: Int, top: Int, right: Int, bottom: Int) -> Painting {
  var canvas = Painting {}
  paint_box(edit canvas, paint, left, top, right, bottom)
  canvas
}

pub fn plot_under(spot: Point) -> land.Plot { land.plot_at(spot) else panic("that's off the land") }

pub fn circle_at(x: Int, y: Int, arm: Arm) -> Circle {
  Circle { plot: plot_under(Point(x, y)), arm }
}

// The crop that this color would be taken for, at that time of year.
pub fn crop_most_like(color: Color, now: TimeOfYear) -> Crop? {
  (lightness, a, b) = color.to_oklab()
  Crop.all.min_by(grown => {
    usual = now.color_of(grown).to_oklab()
    (usual.0 - lightness).hypot(usual.1 - a).hypot(usual.2 - b)
  })
}

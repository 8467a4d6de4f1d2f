// Builds paintings and reads them, for any test. What a test does on the page is in visitor.tests.
import colors { Color }
import ../circle { Circle }
import ../crop { Crop }
import ../geometry { Point }
import ../land
import ../painting { Painting }
import ../seasons { TimeOfYear }
import ../sector { Arm }
import ../stroke { Ink, Stroke }

// Paints a rectangle, whose sides are given in meters.
pub fn paint_box(edit canvas: Painting, paint: Crop, left: Int, top: Int, right: Int, bottom: Int) {
  for y in top..bottom by land.plot_meters {
    for x in left..right by land.plot_meters {
      canvas.plots[land.plot_at(Point(x, y)) else panic("the box is off the land")] = paint
    }
  }
}

pub fn painted_box(paint: Crop, left: Int, top: Int, right: Int, bottom: Int) -> Painting {
  var canvas = Painting {}
  paint_box(edit canvas, paint, left, top, right, bottom)
  canvas
}

// The path is given in meters.
pub fn stroke_along(ink: Ink, radius: Int, path: [(Int, Int)]) -> Stroke {
  Stroke { ink, radius, points: path.map(((x, y)) => Point(x, y)) }
}

pub fn road_along(path: [(Int, Int)]) -> Stroke { stroke_along(:road, 0, path) }

pub fn line(ink: Ink, radius: Int, from: Point, to: Point) -> Stroke {
  Stroke { ink, radius, points: [from, to] }
}

// The painting that these strokes make, on bare desert or `over` another.
pub fn made_by(strokes: [Stroke], over: Painting = Painting {}) -> Painting {
  var canvas = copy over
  for stroke in strokes { canvas.apply(stroke) }

  canvas
}

pub fn painted_plots(canvas: Painting) -> Int { canvas.plots.count(paint => paint is not none) }

// How far east each planted circle's center is.
pub fn eastings(canvas: Painting) -> List<Int> {
  canvas.circles.map(planted => planted.whole().center.x)
}

pub fn plot_under(spot: Point) -> land.Plot { land.plot_at(spot) else panic("that's off the land") }

pub fn circle_at(x: Int, y: Int, arm: Arm) -> Circle {
  Circle { plot: plot_under(Point(x, y)), arm }
}

// The crop that this color would be taken for, at that time of year.
pub fn crop_most_like(color: Color, now: TimeOfYear) -> Crop? {
  (lightness, a, b) = color.to_oklab()
  Crop.all.min_by(grown => {
    usual = now.color_of(grown).to_oklab()
    (usual.0 - lightness).hypot(usual.1 - a).hypot(usual.2 - b)
  })
}

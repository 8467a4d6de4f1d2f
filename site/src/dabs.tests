// The least that a stroke of the Brush or the Eraser covers.
import test_tabs
import ./geometry { Point }
import ./land
import ./mirror
import ./painting { Painting }
import ./stroke { Stroke }
import ./survey { Survey }
import ./testing/helpers { painted_plots, plot_under }
import ./testing/protractor { meters_to_nearest, spot_at }
import ./testing/visitor {
  dab_at, field_count, in_hand, outlines, painted_area, still_desert, whole_circles,
}

test "the narrowest dab grows a field, and the narrowest Eraser clears it" with test_tabs {
  set_time_limit(2m)
  tab = still_desert()
  dab_at(tab, "Brush", 200, 600, 500)
  expect in_hand(tab).map(painted_plots) == 13
    and in_hand(tab)?.crop_at(Point(675, 575)) == :alfalfa
  expect field_count(tab) == 1 and whole_circles(tab, "alfalfa", 50) == 1

  // It's watered from due north of its center.
  expect outlines(tab, ".field").starts_with("M625 475A")
  dab_at(tab, "Eraser", 200, 600, 500)
  expect in_hand(tab) == Painting {}
  dab_at(tab, "Brush", 1200, 2000, 3000)
  expect in_hand(tab).map(painted_plots) == 448
}

test "the narrowest dab in the land's corner paints four plots, and grows nothing" with test_tabs {
  set_time_limit(2m)
  tab = still_desert()
  dab_at(tab, "Brush", 200, 10, 10)
  expect in_hand(tab).map(painted_plots) == 4
    and painted_area(tab) == "1.0 ha"
    and field_count(tab) == 0
}

type Easting = Int where 0 <= it < land.width
type Southing = Int where 0 <= it < land.height

fn is_covered(plot: land.Plot, stroke: Stroke) -> Bool {
  (middle, start) = (land.middle_of(plot), stroke.points[0])
  meters_to_nearest(spot_at(middle), stroke.segments()) <= F64(stroke.radius) + 1e-9
    or ((middle.x / 50 - start.x / 50).abs() <= 1 and (middle.y / 50 - start.y / 50).abs() <= 1)
}

test "a stroke covers just the plots under it and the nine where it begins" (
  x: Easting,
  y: Southing,
  way: (i8, i8),
  is_mirrored: Bool,
  is_eraser: Bool,
) {
  set_time_limit(2m)
  points = [Point(x, y), Point(x + way.0, y + way.1)]
  stroke = Stroke {
    ink: if is_eraser { :eraser } else { :crop(:chile) },
    radius: 100,
    points,
    is_mirrored,
  }

  var canvas = Painting { plots: List.filled(land.plot_count, :flax) }
  canvas.apply(stroke)
  for plot, paint in canvas.plots {
    if (land.middle_of(plot).y - y).abs() > 300 { continue }
    expect (paint != :flax)
      == (is_covered(plot, stroke) or (is_mirrored and is_covered(mirror.plot(plot), stroke)))
  }
}

test "a dab anywhere in its plot leaves room for a field there" {
  for y in 500..550 {
    for x in 600..650 {
      var canvas = Painting {}
      canvas.apply(Stroke { ink: :crop(:flax), radius: 100, points: [Point(x, y)] })
      expect not Survey { painting: canvas }.openings(plot_under(Point(x, y)), :m50).is_empty()
    }
  }
}

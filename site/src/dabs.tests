// The least that a stroke of the Brush or the Eraser covers.
import test_tabs
import ./geometry { Point }
import ./painting { Painting }
import ./visitor { dab, field_count, in_hand, outlines, rim, still_desert }

fn painted(canvas: Painting) -> Int { canvas.plots.count(paint => paint is not none) }

test "the narrowest dab grows a field, and the narrowest Eraser clears it" with test_tabs {
  set_time_limit(2m)
  tab = still_desert()
  dab(tab, "Brush", 200, 600, 500)
  expect in_hand(tab).map(painted) == 13 and in_hand(tab)?.crop_at(Point(675, 575)) == :alfalfa
  expect field_count(tab) == 1 and outlines(tab, ".field") == rim(625, 525, :m50)
  dab(tab, "Eraser", 200, 600, 500)
  expect in_hand(tab) == Painting {}
  dab(tab, "Brush", 1200, 2000, 3000)
  expect in_hand(tab).map(painted) == 448
}

// Fill, clicked on a road or close beside one.
import random
import test_tabs { BrowserTab, css }
import ./geometry { Point }
import ./painting { Painting }
import ./stroke { Stroke }
import ./testing/helpers { made_by, paint_box, painted_box, road_along }
import ./testing/protractor { Spot, meters_to_nearest, spot_at }
import ./testing/visitor { click, drag, expect_told, in_hand, lay_road, painted_area, still_desert }

fn fill_at(tab: BrowserTab, x: Int, y: Int) {
  tab.click("Fill")
  drag(tab, [(x, y)])
}

test "a click just clear of a road floods the half on its own side" with test_tabs {
  set_time_limit(3m)
  (road, clicked, top) = each((4010, 3955, 0), (3990, 4045, 4000))
  tab = still_desert()
  lay_road(tab, [(10, road), (12_100, road)])
  fill_at(tab, 3000, clicked)
  expect painted_area(tab) == "4,800.0 ha"
  expect in_hand(tab)?.plots == painted_box(:alfalfa, 0, top, 12_000, top + 4000).plots
}

test "a click on a road floods nothing, says why once, and is no step for Undo" with test_tabs {
  set_time_limit(2m)
  tab = still_desert()
  lay_road(tab, [(10, 4010), (12_100, 4010)])
  if each(false, true) { tab.click("Mirror") }
  fill_at(tab, 3000, 4010)
  expect painted_area(tab) == "0.0 ha"
  expect_told(tab, "That spot is on a road, so nothing was flooded there.")
  click(tab, "Undo")
  expect in_hand(tab) == Painting {}
}

fn flooded(canvas: Painting, spot: Point) -> Painting {
  var after = copy canvas
  _ = after.flood(spot, :chile)
  after
}

// The road runs right across a patch of flax, at any slant.
test "a click by a road floods what one far out on that side does, unless it's on the road" (
  seed: u64,
) {
  set_time_limit(2m)
  var chance = random.new(seed), canvas = painted_box(:flax, 1000, 1000, 2000, 2000)
  (middle, bearing) = (spot_at(Point(1450 + chance.below(100), 1500)), 360.0 * chance.float())
  points = [-900.0, 900.0].map(meters => nearest(middle.moved(meters, bearing)))
  canvas.apply(Stroke { ink: :road, radius: 0, points })
  from_afar = flooded(canvas, nearest(middle.moved(300.0, bearing + 90.0)))
  expect 100 < from_afar.plots.count(paint => paint == :chile) < 300

  for _ in 0..8 {
    on_the_line = middle.moved(600.0 * chance.float() - 300.0, bearing)
    spot = nearest(on_the_line.moved(20.0 + 60.0 * chance.float(), bearing + 90.0))
    is_clear = meters_to_nearest(spot_at(spot), canvas.roads) > 40.0 + 1e-9
    expect flooded(canvas, spot) == if is_clear { from_afar } else { canvas }
  }
}

fn nearest(spot: Spot) -> Point {
  Point(spot.x.round().to_int_clamped(), spot.y.round().to_int_clamped())
}

test "a click in the corner of two roads floods that corner, however sharp it is" {
  (end, spot) = each(((3010, 0), Point(2965, 3965)), ((0, 3610), Point(2380, 3968)))
  canvas = made_by([road_along([(0, 4010), (3010, 4010)]), road_along([(3010, 4010), end])])
  (from_afar, after) = (flooded(canvas, Point(25, 3825)), flooded(canvas, spot))
  expect after.crop_at(spot) == :chile and after.crop_at(Point(6000, 6000)) is none
  for plot, paint in from_afar.plots {
    if paint == :chile { expect after.plots[plot] == :chile }
  }
}

test "a strip that's narrower than a plot is flooded from end to end, and no further" {
  canvas = made_by([3955, 4045, 55].map(y => road_along([(0, y), (12_000, y)])))
  expect flooded(canvas, Point(3000, 4002)).plots
    == painted_box(:chile, 0, 3950, 12_000, 4050).plots
  expect flooded(canvas, Point(3000, 5)).plots == painted_box(:chile, 0, 0, 12_000, 50).plots
}

test "the flood doesn't get out where a road stops a little short of another" {
  canvas = made_by([road_along([(0, 4010), (12_000, 4010)]), road_along([(3010, 0), (3010, 3950)])])
  after = flooded(canvas, Point(2965, 3965))
  expect after.crop_at(Point(25, 25)) == :chile and after.crop_at(Point(3075, 3925)) is none
}

test "with Mirror on, the click and its twin each go by their own roads" with test_tabs {
  set_time_limit(3m)
  (x, subject) = each((3000, "That spot"), (9000, "That spot's twin"))
  var canvas = painted_box(:flax, 2000, 3000, 4000, 5000)
  paint_box(edit canvas, :flax, 8000, 3000, 10_000, 5000)
  roads = [road_along([(1000, 3960), (5000, 3960)]), road_along([(7000, 4010), (11_000, 4010)])]
  tab = visitor.open_painting(made_by(roads, over: canvas))
  for control in ["Pause", "Mirror"] { tab.click(control) }
  fill_at(tab, x, 3955)
  expect_told(tab, "{subject} is on a road, so nothing was flooded there.")
  paint_box(edit canvas, :alfalfa, 8000, 3000, 10_000, 4000)
  expect in_hand(tab)?.plots == canvas.plots
}

test "with Mirror on, Fill on twin roads says so once, and beside them floods" with test_tabs {
  set_time_limit(3m)
  tab = still_desert()
  tab.click("Mirror")
  lay_road(tab, [(1000, 2000), (5000, 2000)])
  fill_at(tab, 9000, 2000)
  expect painted_area(tab) == "0.0 ha"
  expect_told(tab, "That spot is on a road, so nothing was flooded there.")
  fill_at(tab, 9000, 2045)
  expect painted_area(tab) == "9,600.0 ha" and tab.count(css(".toast")) == 0
}

// Fill, clicked on a road or close beside one.
import random
import test_tabs { BrowserTab }
import ./geometry { Point }
import ./helpers { painted_box, plot_under }
import ./painting { Painting, Stroke }
import ./protractor { Spot, meters_to_nearest, spot_at }
import ./visitor { click, drag, expect_told, in_hand, lay_road, still_desert, totals }

fn fill_at(tab: BrowserTab, x: Int, y: Int) {
  tab.click("Fill")
  drag(tab, [(x, y)])
}

test "a click just clear of a road floods the half on its own side" with test_tabs {
  set_time_limit(3m)
  (road, clicked, top) = each((4010, 3955, 0), (3990, 4045, 4000))
  tab = still_desert()
  lay_road(tab, [(10, road), (12_100, road)])
  fill_at(tab, 3000, clicked)
  expect totals(tab)[1] == "4,800.0 ha"
  expect in_hand(tab)?.plots == painted_box(:alfalfa, 0, top, 12_000, top + 4000).plots
}

test "a click on a road floods nothing, says why once, and is no step for Undo" with test_tabs {
  set_time_limit(2m)
  tab = still_desert()
  lay_road(tab, [(10, 4010), (12_100, 4010)])
  if each(false, true) { tab.click("Mirror") }
  fill_at(tab, 3000, 4010)
  expect totals(tab)[1] == "0.0 ha"
  expect_told(tab, "That spot is on a road, so nothing was flooded there.")
  click(tab, "Undo")
  expect in_hand(tab) == Painting {}
}

fn flooded(canvas: Painting, spot: Point) -> Painting {
  var after = copy canvas
  after.flood(plot_under(spot), :chile)
  after
}

// The road runs right across a patch of flax, at any slant.
test "a click by a road floods what one far out on that side does, unless it's on the road" (
  seed: u64,
) {
  set_time_limit(2m)
  var chance = random.new(seed), canvas = painted_box(:flax, 1000, 1000, 2000, 2000)
  (middle, bearing) = (spot_at(Point(1450 + chance.below(100), 1500)), 360.0 * chance.float())
  points = [-900.0, 900.0].map(meters => nearest(middle.moved(meters, bearing)))
  canvas.apply(Stroke { ink: :road, radius: 0, points })
  from_afar = flooded(canvas, nearest(middle.moved(300.0, bearing + 90.0)))
  expect 100 < from_afar.plots.count(paint => paint == :chile) < 300

  for _ in 0..8 {
    on_the_line = middle.moved(600.0 * chance.float() - 300.0, bearing)
    spot = nearest(on_the_line.moved(20.0 + 60.0 * chance.float(), bearing + 90.0))
    is_clear = meters_to_nearest(spot_at(spot), canvas.roads) > 40.0 + 1e-9
    expect flooded(canvas, spot) == if is_clear { from_afar } else { canvas }
  }
}

fn nearest(spot: Spot) -> Point {
  Point(spot.x.round().to_int_clamped(), spot.y.round().to_int_clamped())
}

// Page tests of painting both sides at once.
import test_tabs { BrowserTab, css, wait }
import ./geometry { Segment }
import ./mirror
import ./painting { Painting }
import ./samples { Sample }
import ./testing/helpers { circle_at, painted_plots }
import ./testing/picture
import ./testing/visitor {
  click, dab_at, drag, expect_told, in_hand, lay_road, let_it_plan, open_page, outlines,
  pick_circle, pixels, plant, point_at, press_all, rim, still_desert, stored_eastings, the_land,
  totals, whole_circles,
}

with test_tabs

fn mirrored_desert() -> BrowserTab {
  tab = still_desert()
  tab.click("Mirror")
  tab
}

fn expect_one_undo_to_clear(tab: BrowserTab) {
  click(tab, "Undo")
  expect in_hand(tab) == Painting {} and tab.is_disabled("Undo")
}

test "a dab and its twin are one change, and the same from either side" {
  set_time_limit(2m)
  tab = mirrored_desert()
  tab.click("Flax")
  drag(tab, [(2000, 3000)])
  both = in_hand(tab)
  expect in_hand(tab).map(painted_plots) == 2 * 448 and totals(tab).has("224.0 ha")
  expect_one_undo_to_clear(tab)
  click(tab, "Redo")
  expect in_hand(tab) == both
  click(tab, "Undo")
  drag(tab, [(10_000, 3000)])
  expect in_hand(tab) == both
}

test "a drag across the middle paints an X, but only with Mirror on" {
  set_time_limit(2m)
  tab = mirrored_desert()
  tab.type("Brush width", "400")
  drag(tab, [(5000, 2000), (7000, 4000)])
  expect in_hand(tab).map(painted_plots) == 924 and totals(tab).has("231.0 ha")
  expect_one_undo_to_clear(tab)
  tab.click("Mirror")
  drag(tab, [(5000, 2000), (7000, 4000)])
  expect in_hand(tab).map(painted_plots) == 492
}

test "a circle gets a twin, and the Eraser unplants both" {
  set_time_limit(2m)
  tab = mirrored_desert()
  tab.click("Chile")
  plant(tab, :m300, 2000, 2000)
  expect in_hand(tab)?.circles == [circle_at(2025, 2025, :m300), circle_at(9975, 2025, :m300)]
  expect whole_circles(tab, "chile", 300) == 2 and in_hand(tab).map(painted_plots) == 226
  dab_at(tab, "Eraser", 200, 9975, 2025)
  expect stored_eastings(tab) == [] and in_hand(tab).map(painted_plots) == 200
}

test "a string of circles and its twin are one change" {
  set_time_limit(2m)
  tab = mirrored_desert()
  pick_circle(tab, :m200)
  drag(tab, [(1025, 1025), (3025, 1025)])
  expect stored_eastings(tab)
    == [1025, 1425, 1825, 2225, 2625, 3025, 8975, 9375, 9775, 10_175, 10_575, 10_975]
  expect_one_undo_to_clear(tab)
}

test "a road cuts both twins, and one that unplants them says so once" {
  set_time_limit(2m)
  tab = mirrored_desert()
  plant(tab, :m400, 3025, 4025)
  lay_road(tab, [(2000, 4325), (4000, 4325)])
  [_, west, east] =
    outlines(tab, ".roads").split('M').list() else panic("there should be two roads")
  expect west.starts_with("2000 4325L") and west.ends_with("L4000 4325")
  expect east.starts_with("10000 4325L") and east.ends_with("L8000 4325")
  for x in [3025, 8975] {
    // From 150°, clockwise to 30°.
    cut = ".field[d^='M{x - 348} 4223A400 400'][d$='{x + 348} 4223L{x} 4025Z']"
    expect tab.count(css(cut)) == 1
  }

  lay_road(tab, [(3025, 3000), (3025, 5000)])
  expect_told(tab, "That road unplanted 2 circles, by leaving no opening of the least sweep.")
  expect stored_eastings(tab) == []
}

// These match, but their pieces' ends are rounded differently.
fn desert_with_roads_drawn_alike() -> BrowserTab {
  tab = still_desert()
  lay_road(tab, [(3600, 2400), (2000, 2700)])
  lay_road(tab, [(10_000, 2700), (8400, 2400)])
  tab.click("Mirror")
  tab
}

fn stored_roads(tab: BrowserTab) -> List<Segment> {
  (in_hand(tab) else panic("nothing is kept")).roads
}

test "a mirrored road leaves roads that were drawn alike by hand just as they were" {
  set_time_limit(2m)
  tab = desert_with_roads_drawn_alike()
  by_hand = stored_roads(tab)
  expect by_hand.size == 12 and not by_hand.all(road => by_hand.has(mirror.segment(road)))
  lay_road(tab, [(2900, 1000), (2900, 5000)])
  expect stored_roads(tab)[..12] == by_hand and stored_roads(tab).size == 12 + 2 * 14
}

test "a road that would unplant one twin makes the east roads the twins of the west's" {
  set_time_limit(2m)
  tab = desert_with_roads_drawn_alike()
  west = stored_roads(tab).filter(road => road.from.x < 6000)
  plant(tab, :m400, 2775, 2675)
  lay_road(tab, [(2900, 1000), (2900, 5000)])
  expect_told(tab, "That road unplanted 2 circles, by leaving no opening of the least sweep.")
  slanting = stored_roads(tab).filter(road => road.from.x != road.to.x)
  expect slanting == west + west.map(mirror.segment) and stored_eastings(tab) == []
}

test "Fill floods each side's patch to its own edges, as one change" {
  set_time_limit(2m)
  tab = still_desert()
  tab.click("Flax")
  dab_at(tab, "Brush", 1200, 2000, 3000)
  tab.click("Cotton")
  dab_at(tab, "Brush", 2000, 10_000, 3000)
  before = in_hand(tab)
  for control in ["Mirror", "Fill", "Chile"] { tab.click(control) }
  drag(tab, [(2000, 3000)])
  expect in_hand(tab).map(painted_plots) == 448 + 1264
  expect in_hand(tab)?.plots.count(paint => paint == :chile) == 448 + 1264
  click(tab, "Undo")
  expect in_hand(tab) == before
}

test "a circle that's refused for its twin's sake says so" {
  set_time_limit(2m)
  tab = still_desert()
  plant(tab, :m200, 9975, 2025)
  lay_road(tab, [(9000, 4025), (11_000, 4025)])
  before = in_hand(tab)
  tab.click("Mirror")
  for (x, y, reason) in [
    (5825, 2025, "overlap its own twin"),
    (2025, 2025, "have its twin overlap another planted circle"),
    (2025, 4025, "have its twin too near a road to have an opening of its least sweep"),
  ] {
    plant(tab, :m200, x, y)
    expect_told(tab, "Nothing was planted. A circle there would {reason}.")
  }

  expect in_hand(tab) == before
}

test "the switch counts as it stands when the stroke is let go" {
  (tab, ends_on) = (still_desert(), each(true, false))
  if not ends_on { tab.press("m") }
  press_all(tab, ["left", "left", "left", "left", "space", "m", "space"])

  expect tab.is_checked("Mirror") == ends_on
  expect in_hand(tab).map(painted_plots) == if ends_on { 2 * 448 } else { 448 }
}

test "M works while the switch has the focus, and is in the list of keys" {
  tab = mirrored_desert()
  expect tab.is_checked("Mirror") and tab.is_focused("Mirror")
  tab.press("m")
  expect not tab.is_checked("Mirror")
  tab.press("?")
  expect tab.is_visible("Mirror on or off")
}

test "on a phone, a finger can turn Mirror on and paint both sides" {
  set_time_limit(2m)
  tab = still_desert()
  tab.resize(360, 740)
  tab.tap("Mirror")
  tab.finger_down(the_land(), pixels(tab, 2000), pixels(tab, 3000))
  tab.finger_up()
  let_it_plan()
  expect in_hand(tab).map(painted_plots) == 2 * 448 and not tab.overflows_horizontally(css("html"))
}

test "Clear and the examples take no notice of Mirror, and leave it on" {
  tab = mirrored_desert()
  tab.click("Examples")
  click(tab, "Saguaro")
  expect in_hand(tab) == Sample.cactus.paint()
  click(tab, "Clear")
  expect in_hand(tab) == Painting {} and tab.is_checked("Mirror")
}

fn has_ring_at(tab: BrowserTab, x: Int) -> Bool {
  tab.count(css(".brush[cx='{x}'][cy='4000']")) == 1
}

test "the ring and the stroke in hand show on both sides, for as long as Mirror is on" {
  tab = mirrored_desert()
  press_all(tab, [each("b", "r", "e"), "left", "space", "left"])
  expect outlines(tab, ".wet-stroke") == "M5800 4000L5600 4000M6200 4000L6400 4000"
  expect has_ring_at(tab, 5600) and has_ring_at(tab, 6400)
  tab.press("m")
  expect outlines(tab, ".wet-stroke") == "M5800 4000L5600 4000"
  expect has_ring_at(tab, 5600) and not has_ring_at(tab, 6400)
}

test "paint that's still wet stays as it was let go, whatever the switch does" {
  tab = mirrored_desert()
  press_all(tab, ["left", "space", "space", "m"])
  expect outlines(tab, ".wet-stroke") == "M5800 4000L5800 4000M6200 4000L6200 4000"
}

test "Fill has a ring on both sides, but Look points at one place" {
  tab = mirrored_desert()
  press_all(tab, ["f", "left"])
  expect has_ring_at(tab, 5800) and has_ring_at(tab, 6200)
  tab.press("l")
  expect has_ring_at(tab, 5800) and not has_ring_at(tab, 6200)
}

test "the circle's outline shows on both sides, and so does a refusal" {
  set_time_limit(2m)
  tab = mirrored_desert()
  pick_circle(tab, :m200)
  point_at(tab, 2000, 2000)
  expect outlines(tab, ".preview") == rim(2025, 2025, :m200) + rim(9975, 2025, :m200)
  point_at(tab, 5850, 2000)
  expect outlines(tab, ".preview") == "" and tab.count(css(".refused")) == 2
  for x in [5875, 6125] {
    expect tab.count(css(".refused[d^='{rim(x, 2025, :m200)}']")) == 1
  }
}

test "M shows the dashed line and changes nothing else, and a reload turns it off" {
  set_time_limit(3m)
  tab = open_page()
  wait(9s)
  tab.click("Pause")
  (stored, saved_picture) = (tab.stored(:local, "painting"), picture.save(tab))
  expect outlines(tab, ".middle") == ""
  tab.press("m")
  let_it_plan()
  expect outlines(tab, ".middle") == "M6000 0V8000" and tab.is_checked("Mirror")
  expect tab.stored(:local, "painting") == stored and tab.is_disabled("Undo")
  tab.press_in(the_land(), "left")
  expect tab.count(css(".brush")) == 2 and picture.save(tab) == saved_picture

  // With time running, a field that was watered afresh would start dry.
  tab.click("Play")
  for _ in 0..2 {
    click(tab, "Mirror")
    expect tab.count(css(".field[d='']")) == 0
  }

  tab.reload()
  expect not tab.is_checked("Mirror") and outlines(tab, ".middle") == ""
}

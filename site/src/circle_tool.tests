// Page tests of planting circles by hand.
import test_tabs { BrowserTab, css }
import ./testing/helpers { circle_at, painted_box, painted_plots }
import ./testing/picture
import ./testing/visitor {
  click, dab_at, drag, expect_told, field_count, in_hand, lay_road, let_it_plan, open_desert,
  open_painting, outlines, pick_circle, pixels, plant, point_at, press_all, rim, still_desert,
  stored_eastings, the_land, totals, whole_circles,
}

with test_tabs

test "Circle has a choice of lengths in place of Brush width, and stays in hand for a new crop" {
  tab = open_desert()
  expect tab.is_visible("Brush width") and not tab.is_visible("Arm length")
  tab.press("c")
  tab.click("Chile")
  expect tab.attribute("Circle", "aria-pressed") == "true" and not tab.is_visible("Brush width")
  expect tab.texts(css(".lengths button")) == ["400 m", "300 m", "200 m", "150 m", "100 m", "50 m"]
  chosen = css(".lengths [aria-pressed=true]")
  expect tab.texts(chosen) == ["200 m"]
  tab.press("[")
  expect tab.texts(chosen) == ["150 m"]
  for _ in 0..4 { tab.press("]") }
  expect tab.texts(chosen) == ["400 m"]
  tab.click("Brush")
  expect tab.texts(css("output")) == ["1,200 m"]
}

type Hand = mouse | keys | finger

test "a click, the keys or a tap plants one whole circle" {
  set_time_limit(2m)
  tab = still_desert()
  pick_circle(tab, :m300)
  tab.click("Chile")
  match each(Hand.all) {
    :mouse => drag(tab, [(6010, 4040)])
    :keys => press_all(tab, ["b", "c", "left", "right", "space", "space"])
    :finger => {
      tab.finger_down(the_land(), pixels(tab, 6010), pixels(tab, 4040))
      tab.finger_up()
    }
  }

  let_it_plan()
  expect in_hand(tab)?.circles == [circle_at(6025, 4025, :m300)]
  expect in_hand(tab)?.plots.count(paint => paint == :chile) == 113
  expect totals(tab) == ["1", "28.3 ha", "28.3 ha", "0.0 km"]
  expect whole_circles(tab, "chile", 300) == 1
  tab.click("Look")
  point_at(tab, 6100, 4100)
  expect tab.texts(css(".hint"))
    == ["Chile, 28.3 ha. Its 300 m arm turns a full circle. Planted by hand."]
}

test "a straight drag plants a string, which is one change, and passes over a circle in its way" {
  set_time_limit(2m)
  tab = still_desert()
  tab.click("Circle")
  tab.key_down("shift")
  path = [(1025, 1025), (2025, 2025), (3025, 1025)]
  drag(tab, path)
  expect stored_eastings(tab) == [1025, 1425, 1825, 2225, 2625, 3025]
  expect whole_circles(tab, "alfalfa", 200) == 6
  click(tab, "Undo")
  expect field_count(tab) == 0 and tab.is_disabled("Undo")

  plant(tab, :m100, 2025, 1025)
  pick_circle(tab, :m200)
  drag(tab, path)
  expect stored_eastings(tab) == [1025, 1425, 2025, 2325, 2725]
}

test "a string shows as it's dragged, and Escape drops it" {
  tab = still_desert()
  press_all(tab, ["c", "space", "right", "right"])
  expect outlines(tab, ".preview") == rim(6025, 4025, :m200) + rim(6425, 4025, :m200)
  tab.press("escape")
  expect outlines(tab, ".preview") == rim(6425, 4025, :m200)
  expect tab.is_disabled("Undo")
}

test "paint can change a planted circle's crop, and only erasing one of its plots unplants it" {
  set_time_limit(2m)
  tab = still_desert()
  tab.click("Sunflower")
  plant(tab, :m400, 6025, 4025)
  tab.click("Chile")
  dab_at(tab, "Brush", 200, 6025, 4025)
  expect field_count(tab) == 1 and whole_circles(tab, "sunflower", 400) == 1
  dab_at(tab, "Brush", 700, 6025, 4025)
  expect field_count(tab) == 1 and whole_circles(tab, "chile", 400) == 1
  dab_at(tab, "Eraser", 200, 6625, 4025)
  expect stored_eastings(tab) == [6025]
  dab_at(tab, "Eraser", 200, 6475, 4025)
  expect stored_eastings(tab) == []
    and whole_circles(tab, "chile", 400) == 0
    and field_count(tab) > 0
  expect in_hand(tab).map(painted_plots) == 195
}

test "a refusal gives its reason, paints nothing, and leaves Undo as it was" {
  set_time_limit(2m)
  tab = still_desert()
  plant(tab, :m200, 2025, 2025)
  before = in_hand(tab)
  tab.click("Flax")
  drag(tab, [(2375, 2025)])
  expect_told(tab, "Nothing was planted. A circle there would overlap another planted circle.")
  drag(tab, [(175, 4025)])
  expect_told(tab, "Nothing was planted. A circle there would reach off the land.")
  expect in_hand(tab) == before
  click(tab, "Undo")
  expect field_count(tab) == 0 and tab.is_disabled("Undo")
  click(tab, "Redo")

  drag(tab, [(2425, 2025)])
  drag(tab, [(225, 4025)])
  expect stored_eastings(tab) == [2025, 2425, 225] and tab.count(css(".toast")) == 0
}

test "a drag that plants nothing gives both its reasons in one message" {
  set_time_limit(2m)
  tab = still_desert()
  plant(tab, :m200, 425, 1025)
  drag(tab, [(25, 1025), (425, 1025)])
  expect_told(
    tab,
    "Nothing was planted. A circle there would reach off the land, or overlap another planted circle.",
  )
}

// From 150°, clockwise to 30°.
fn cut_circles(tab: BrowserTab) -> Int {
  tab.count(css(".field[d^='M5677 4223A400 400'][d$='6373 4223L6025 4025Z']"))
}

test "a road cuts a planted circle, and one that leaves no opening unplants it and says so" {
  set_time_limit(2m)
  (tab, is_road_first) = (still_desert(), each(false, true))
  if not is_road_first { plant(tab, :m400, 6025, 4025) }
  lay_road(tab, [(5000, 4325), (7000, 4325)])
  if is_road_first { plant(tab, :m400, 6025, 4025) }
  expect cut_circles(tab) == 1 and tab.count(css(".toast")) == 0

  lay_road(tab, [(6025, 3000), (6025, 5000)])
  expect_told(tab, "That road unplanted 1 circle, by leaving no opening of the least sweep.")
  expect stored_eastings(tab) == [] and cut_circles(tab) == 0 and field_count(tab) > 1
  plant(tab, :m400, 6025, 4025)
  expect_told(
    tab,
    "Nothing was planted. A circle there would be too near a road to have an opening of its least sweep.",
  )
  click(tab, "Undo")
  expect stored_eastings(tab) == [6025] and cut_circles(tab) == 1
}

fn look_at(tab: BrowserTab, x: Int, y: Int) -> List<Text> {
  tab.click("Look")
  point_at(tab, x, y)
  tab.texts(css(".hint"))
}

test "erasing the road that cuts a planted circle makes it whole again" {
  set_time_limit(2m)
  tab = still_desert()
  plant(tab, :m400, 6025, 4025)
  lay_road(tab, [(5000, 4455), (7000, 4455)])
  expect look_at(tab, 6025, 3900)
    == ["Alfalfa, 41.9 ha. Its 400 m arm sweeps 300°. Planted by hand."]
  tab.click("Eraser")
  tab.type("Brush width", "200")
  drag(tab, [(5000, 4550), (7000, 4550)])
  expect in_hand(tab)?.roads.size == 0
  expect look_at(tab, 6025, 3900)
    == ["Alfalfa, 50.3 ha. Its 400 m arm turns a full circle. Planted by hand."]
}

test "the outline at the pointer is of what a click would plant, or else is crossed out" {
  set_time_limit(2m)
  tab = still_desert()
  lay_road(tab, [(5000, 4325), (7000, 4325)])
  pick_circle(tab, :m400)
  point_at(tab, 2010, 2040)
  expect outlines(tab, ".preview") == rim(2025, 2025, :m400) and outlines(tab, ".refused") == ""
  point_at(tab, 6025, 4025)
  promised = outlines(tab, ".preview")
  drag(tab, [(6025, 4025)])
  expect cut_circles(tab) == 1 and tab.count(css(".field[d='{promised}']")) == 1
  for (x, y) in [(6025, 3425), (375, 2025), (5125, 4325)] {
    point_at(tab, x, y)
    expect outlines(tab, ".refused").starts_with(rim(x, y, :m400))
      and outlines(tab, ".preview") == ""
  }

  tab.hover("Flax")
  expect tab.count(css(".preview, .refused")) == 0
}

test "planted circles are marked with Circle or Eraser in hand, but not in the saved picture" {
  set_time_limit(2m)
  tab = still_desert()
  plant(tab, :m300, 2025, 2025)
  tab.click("Brush")
  unmarked = picture.save(tab)
  expect unmarked.count(mark => mark.has_class("field")) == 1
  for tool in ["Circle", "Fill", "Road", "Eraser", "Look", "Brush"] {
    tab.click(tool)
    expect outlines(tab, ".planted")
      == if tool is "Circle" | "Eraser" { rim(2025, 2025, :m300) } else { "" }
    tab.press_in(the_land(), "right")
    expect picture.save(tab) == unmarked
  }
}

// The planted fields are drawn first.
fn first_two_outlines(tab: BrowserTab) -> List<Text?> {
  [1, 2].map(number => tab.attribute(css("path:nth-child({number} of .field)"), "d"))
}

test "amid packed fields, planted circles outlast a stroke and both settings, and stay watered" {
  set_time_limit(5m)
  tab = open_painting(painted_box(:lettuce, 0, 0, 12_000, 8000))
  tab.click("Pause")
  tab.click("Lettuce")
  plant(tab, :m100, 6025, 4025)
  tab.click("Flax")
  plant(tab, :m400, 3025, 3025)
  expect whole_circles(tab, "flax", 400) == 1 and field_count(tab) > 500
  grown = first_two_outlines(tab)
  expect grown[0]?.contains("A400 400") == true and grown[1]?.contains("A100 100") == true
  expect grown.all(outline => outline?.has('L') == false)

  // With time running, a field that was watered afresh would start dry.
  tab.click("Play")
  tab.click("Chile")
  dab_at(tab, "Brush", 200, 600, 500)
  expect first_two_outlines(tab) == grown
  for setting in ["Stop at color edges", "150 m"] {
    click(tab, setting)
    expect first_two_outlines(tab) == grown
  }

  expect tab.count(css(".field[d='']")) > 500
  rows = tab.texts(css(".by-arm tbody :is(td, th)")).chunks(4).map(row => row.join(" "))
  expect rows[0] == "400 m 90° 1 0"
  expect rows.map(row => row.cut(' ').0) == ["400", "150", "100", "50"]
}

test "Fill changes a planted circle's crop, and not its shape" {
  tab = still_desert()
  press_all(tab, ["c", "space", "space", "f"])
  tab.click("Cotton")
  tab.press_in(the_land(), "space")
  let_it_plan()
  expect stored_eastings(tab) == [6025]
    and field_count(tab) == 1
    and whole_circles(tab, "cotton", 200) == 1
}

test "a string passes over a circle that another tab plants while it's being dragged" {
  (tab, other_tab) = (still_desert(), visitor.open_page())
  press_all(tab, ["c", "space", "right", "right", "right", "right"])
  press_all(other_tab, ["c", "right", "space", "space"])
  let_it_plan()
  tab.press("space")
  let_it_plan()
  expect stored_eastings(tab) == [6225, 6625]
    and field_count(tab) == 2
    and field_count(other_tab) == 2
}

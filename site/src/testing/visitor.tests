// What the page tests do as a visitor. Places on the land are in meters.
import json
import test_tabs { BrowserTab, css, open_blank_tab, wait }
import ../crop { Crop }
import ../painting { Painting }
import ../saved { SavedPainting }
import ../sector { Arm }
import ../shapes
import ./helpers { circle_at, eastings }

pub fn open_page() -> BrowserTab { load(open_blank_tab()) }

pub fn open_desert() -> BrowserTab { open_painting(Painting {}) }

pub fn open_painting(canvas: Painting) -> BrowserTab { open_saved(json.encode(saved.pack(canvas))) }

pub fn open_saved(text: Str) -> BrowserTab {
  tab = open_blank_tab()
  tab.store(:local, "painting", text)
  load(tab)
}

fn load(tab: BrowserTab) -> BrowserTab {
  tab.visit("/")
  tab.set_frame_rate(4)
  let_it_plan()
  tab
}

pub fn let_it_plan() { wait(50ms) }

pub fn click(tab: BrowserTab, target: Str) {
  tab.click(target)
  let_it_plan()
}

pub fn the_land() -> Text { css(".easel") }

pub fn pixels(tab: BrowserTab, meters: Int) -> F64 {
  F64(meters) * tab.bounding_box(the_land()).width / 12_000.0
}

pub fn point_at(tab: BrowserTab, x: Int, y: Int) {
  tab.point_at(the_land(), pixels(tab, x), pixels(tab, y))
}

pub fn drag(tab: BrowserTab, path: [(Int, Int)]) {
  for i, (x, y) in path {
    point_at(tab, x, y)
    if i == 0 { tab.pointer_down() }
  }

  tab.pointer_up()
  let_it_plan()
}

// Presses each key with the focus on the land. Unlike `drag`, this doesn't wait for the planner.
pub fn press_all(tab: BrowserTab, keys: [Str]) {
  for key in keys { tab.press_in(the_land(), key) }
}

pub fn press_and_plan(tab: BrowserTab, keys: [Str]) {
  press_all(tab, keys)
  let_it_plan()
}

pub fn field_count(tab: BrowserTab) -> Int { tab.count(css(".field")) }

pub fn in_hand(tab: BrowserTab) -> Painting? {
  (try json.try_decode<SavedPainting>(try tab.stored(:local, "painting"))).unpack()
}

pub fn pick_circle(tab: BrowserTab, arm: Arm) {
  tab.click("Circle")
  tab.click("{arm.meters} m circle")
}

pub fn plant(tab: BrowserTab, arm: Arm, x: Int, y: Int) {
  pick_circle(tab, arm)
  drag(tab, [(x, y)])
}

// With time stopped, fields arrive ready grown.
pub fn still_desert() -> BrowserTab {
  tab = open_desert()
  tab.click("Pause")
  tab
}

// The pivots, the painted area, the watered area and the tracks' length, as the page shows them.
pub fn totals(tab: BrowserTab) -> List<Text> { tab.texts(css(".stats dd")) }

pub fn painted_area(tab: BrowserTab) -> Text { totals(tab)[1] }

// The names of the earlier paintings, from the newest.
pub fn listed_names(tab: BrowserTab) -> List<Text> { read_menu(tab, ".earlier .name") }

pub fn listed_with_areas(tab: BrowserTab) -> List<Text> { read_menu(tab, ".earlier .words") }

fn read_menu(tab: BrowserTab, selector: Str) -> List<Text> {
  tab.click("Examples")
  found = tab.texts(css(selector))
  tab.press("escape")
  found
}

// The outline of a whole circle has no straight side.
pub fn whole_circles(tab: BrowserTab, crop: Str, meters: Int) -> Int {
  tab.count(css(".field.{crop}[d*='A{meters} {meters}']:not([d*=L])"))
}

pub fn stored_eastings(tab: BrowserTab) -> List<Int> {
  eastings(in_hand(tab) else panic("nothing is kept"))
}

pub fn outlines(tab: BrowserTab, selector: Str) -> Text {
  if tab.count(css(selector)) == 0 { "" } else { tab.attribute(css(selector), "d") else "" }
}

pub fn rim(x: Int, y: Int, arm: Arm) -> Text { shapes.slice(circle_at(x, y, arm).whole(), 1.0) }

pub fn dab_at(tab: BrowserTab, tool: Str, meters: Int, x: Int, y: Int) {
  tab.click(tool)
  tab.type("Brush width", "{meters}")
  drag(tab, [(x, y)])
}

// By keyboard, where the brush is. That's the middle of the land, until something moves it.
pub fn dab_by_space(tab: BrowserTab, paint: Crop) {
  tab.click(paint.label)
  press_all(tab, ["space", "space"])
}

pub fn expect_told(tab: BrowserTab, notice: Str) {
  expect tab.count(css(".toast")) == 1 and tab.is_visible(notice)
  wait(6s)
}

pub fn lay_road(tab: BrowserTab, path: [(Int, Int)]) {
  tab.click("Road")
  drag(tab, path)
}

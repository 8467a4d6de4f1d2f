// What the page tests do as a visitor. Places on the land are in meters.
import json
import test_tabs { BrowserTab, css, open_blank_tab, wait }
import ./painting { Painting }
import ./saved { SavedPainting }
import ./sector { Arm }

pub fn open_page() -> BrowserTab { load(open_blank_tab()) }

pub fn open_desert() -> BrowserTab { open_painting(Painting {}) }

pub fn open_painting(canvas: Painting) -> BrowserTab { open_saved(json.encode(saved.pack(canvas))) }

pub fn open_saved(text: Str) -> BrowserTab {
  tab = open_blank_tab()
  tab.store(:local, "painting", text)
  load(tab)
}

fn load(tab: BrowserTab) -> BrowserTab {
  tab.visit("/")
  tab.set_frame_rate(4)
  let_it_plan()
  tab
}

pub fn let_it_plan() { wait(50ms) }

pub fn click(tab: BrowserTab, target: Str) {
  tab.click(target)
  let_it_plan()
}

pub fn the_land() -> Text { css(".easel") }

pub fn pixels(tab: BrowserTab, meters: Int) -> F64 {
  F64(meters) * tab.bounding_box(the_land()).width / 12_000.0
}

pub fn point_at(tab: BrowserTab, x: Int, y: Int) {
  tab.point_at(the_land(), pixels(tab, x), pixels(tab, y))
}

pub fn drag(tab: BrowserTab, path: [(Int, Int)]) {
  for i, (x, y) in path {
    point_at(tab, x, y)
    if i == 0 { tab.pointer_down() }
  }

  tab.pointer_up()
  let_it_plan()
}

pub fn field_count(tab: BrowserTab) -> Int { tab.count(css(".field")) }

pub fn in_hand(tab: BrowserTab) -> Painting? {
  (try json.try_decode<SavedPainting>(try tab.stored(:local, "painting"))).unpack()
}

pub fn pick_circle(tab: BrowserTab, arm: Arm) {
  tab.click("Circle")
  tab.click("{arm.meters} m circle")
}

pub fn plant(tab: BrowserTab, arm: Arm, x: Int, y: Int) {
  pick_circle(tab, arm)
  drag(tab, [(x, y)])
}

// What the page tests do as a visitor. Places on the land are in meters.
import test_tabs { BrowserTab, css, open_tab, role, wait }

pub fn open_page() -> BrowserTab {
  tab = open_tab("/")
  tab.set_frame_rate(4)
  let_it_plan()
  tab
}

pub fn open_desert() -> BrowserTab {
  tab = open_page()
  click(tab, "Clear")
  tab
}

pub fn let_it_plan() { wait(50ms) }

pub fn click(tab: BrowserTab, target: Str) {
  tab.click(target)
  let_it_plan()
}

pub fn the_land() -> Text { css(".easel") }

pub fn pixels(tab: BrowserTab, meters: Int) -> F64 {
  F64(meters) * tab.bounding_box(the_land()).width / 12_000.0
}

pub fn point_at(tab: BrowserTab, x: Int, y: Int) {
  tab.point_at(the_land(), pixels(tab, x), pixels(tab, y))
}

pub fn drag(tab: BrowserTab, path: [(Int, Int)]) {
  for i, (x, y) in path {
    point_at(tab, x, y)
    if i == 0 { tab.pointer_down() }
  }

  tab.pointer_up()
  let_it_plan()
}

pub fn field_count(tab: BrowserTab) -> Int { tab.count(css(".field")) }

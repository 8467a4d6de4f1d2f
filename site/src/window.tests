// Page tests of how the page fits its window, and of scrolling it by touch.
import test_tabs { BoundingBox, BrowserTab, css, open_blank_tab }
import ./testing/visitor { let_it_plan, painted_area, the_land }

with test_tabs

data Window { width: F64, height: F64 }

fn Window.shows(self, box: BoundingBox) -> Bool {
  box.x >= 0.0 and box.x + box.width <= @width and box.y >= 0.0 and box.y + box.height <= @height
}

fn open_phone() -> BrowserTab {
  tab = open_blank_tab()
  tab.add_touch_screen()
  tab.set_reduced_motion(true)
  tab.visit("/")
  let_it_plan()
  tab
}

fn expect_to_fit(tab: BrowserTab, window: Window) {
  land = tab.bounding_box(the_land())
  expect window.shows(BoundingBox { ..land, y: 0.0 })
  expect not tab.overflows_horizontally(css("html"))
}

// Swipes in the widest band that the land leaves, 44 pixels in from the window's edge.
fn swipe(tab: BrowserTab, window: Window, pixels_down: F64) {
  (page, land) = (tab.bounding_box(css("main")), tab.bounding_box(the_land()))
  (x, y) = if land.x >= 44.0 {
    (43.0, window.height / 2.0)
  } else if land.y > window.height - land.y - land.height {
    (window.width / 2.0, 43.0)
  } else {
    (window.width / 2.0, window.height - 43.0)
  }

  tab.finger_down(css("main"), x - page.x, y - page.y)
  tab.finger_move(css("main"), x - page.x, y - page.y + pixels_down)
  tab.finger_up()
}

fn swipe_to(tab: BrowserTab, window: Window, control: Str) {
  for _ in 0..20 {
    box = tab.bounding_box(control)
    if window.shows(box) { return }
    swipe(tab, window, if box.y < 0.0 { 70.0 } else { -70.0 })
  }

  expect window.shows(tab.bounding_box(control))
}

test "on a phone the land fits, and swipes get to the Eraser and back without painting" {
  set_time_limit(3m)
  (width, height) = each((740, 360), (800, 360), (667, 375), (740, 280), (320, 640))
  (tab, window) = (open_phone(), Window { width: F64(width), height: F64(height) })
  tab.resize(width, height)
  expect_to_fit(tab, window)
  swipe_to(tab, window, "Eraser")
  swipe_to(tab, window, "Undo")
  let_it_plan()
  expect painted_area(tab) == "6,306.0 ha" and tab.is_disabled("Undo")
}

test "where there's room, the land is as large as the page lets it be" {
  set_time_limit(2m)
  tab = visitor.open_desert()
  for (width, height, across) in [(1440, 900, 1098.0), (390, 844, 371.0)] {
    tab.resize(width, height)
    expect tab.bounding_box(the_land()).width.round() == across
  }
}

// Most of these are at a width where the layout changes, since that's where it's tightest.
const widths = [320, 367, 368, 400, 480, 607, 608, 724, 831, 832, 900, 1112]

// A band down the side is there at any scroll. One above or below is narrowest when the land is in
// the middle. A browser gives the land a touch that only just misses it, so this asks for more than
// 44 pixels.
test "in any window, the whole land fits beside a band to scroll by, and nothing is cut off" {
  set_time_limit(5m)
  tab = if each(true, false) { open_phone() } else { visitor.open_page() }
  if tab.is_visible("Pause") { tab.click("Pause") }
  tab.click("Circle")
  for width in widths {
    for height in [280, 340, 400, 500, 640] {
      window = Window { width: F64(width), height: F64(height) }
      tab.resize(width, height)
      expect_to_fit(tab, window)

      // The frame round the land takes swipes too.
      frame = tab.bounding_box(css(".zoomable-frame"))
      expect max(frame.x, (window.height - frame.height) / 2.0) >= 59.0
      expect (frame.width - tab.bounding_box(the_land()).width).abs() < 1.0
    }

    expect not tab.overflows_horizontally(css("aside button, .timebar button, .stats dd"))
    for section in [".by-crop", ".by-arm"] {
      expect tab.bounding_box(css("{section} table")).width <= tab.bounding_box(css(section)).width
    }

    for box in tab.bounding_boxes(css("main :is(button, input, p, li, dd, td, th)")) {
      expect box.x >= 0.0 and box.x + box.width <= F64(width)
    }
  }
}

import colors
import test_tabs { css }
import ./painting { Painting }
import ./testing/helpers { made_by, stroke_along }
import ./testing/visitor { drag, open_desert, open_painting, point_at }

with test_tabs

// Each dab is just large enough for one field. The north edge of the land cuts the first in half.
fn three_dabs() -> Painting {
  made_by([
    stroke_along(:crop(:flax), 430, [(1025, 25)]),
    stroke_along(:crop(:flax), 430, [(4025, 4025)]),
    stroke_along(:crop(:chile), 75, [(6025, 4025)]),
  ])
}

test "the figures for a circle, a half circle and a speck are those worked out by hand" {
  tab = open_painting(three_dabs())

  // The dabs cover 125, 233 and 9 plots, of a quarter hectare each. The fields are 8π, 16π and π/4
  // hectares, and the tracks between them are 5 km and 2 km.
  expect tab.texts(css(".stats dd")) == ["3", "91.8 ha", "76.2 ha", "7.0 km"]
  expect tab.texts(css(".by-crop tbody :is(td, th)")) == ["Flax", "2", "75.4", "Chile", "1", "0.8"]
  expect tab.texts(css(".by-arm tbody :is(td, th)")).chunks(4).map(row => row.join(" ")) == [
    "400 m 90° 1 1", "300 m 90° 0 0", "200 m 180° 0 0", "150 m 180° 0 0", "100 m 360° 0 0",
    "50 m 360° 1 0",
  ]
}

test "the map draws those fields and tracks where they belong" {
  tab = open_painting(three_dabs())
  test_tabs.wait(9s)
  expect tab.attribute(css(".tracks"), "d") == "M4025 4025L6025 4025M4025 4025L1025 25"
  expect tab.attribute(css(".field.flax[d*=L]"), "d")
    == "M1425 25A400 400 0 0 1 1025 425A400 400 0 0 1 625 25L1025 25Z"
  expect tab.count(css(".field.chile[d*='A50 50']")) == 1
}

test "bare desert has nothing to count, and says what to do" {
  tab = open_desert()
  expect tab.texts(css(".stats dd")) == ["0", "0.0 ha", "0.0 ha", "0.0 km"]
  expect tab.is_visible("Nothing grows here yet. Pick a crop, and paint a broad stroke.")
}

test "the rules say that any of an arm's openings will do" {
  rules = open_desert().texts(css(".almanac li")).join(" ")
  expect rules.contains("An arm fits if any of its openings is its least sweep or more")
}

test "the rules explain planted circles" {
  rules = open_desert().texts(css(".almanac li")).join(" ")
  expect rules.contains("A circle planted by hand is built first")
}

test "Look tells of the field under the pointer, and paints nothing" {
  tab = open_painting(three_dabs())
  tab.click("Look")
  drag(tab, [(3000, 3000), (4000, 4000)])
  point_at(tab, 4200, 4100)
  expect tab.texts(css(".hint")) == ["Flax, 50.3 ha. Its 400 m arm turns a full circle."]
  point_at(tab, 1100, 200)
  expect tab.texts(css(".hint")) == ["Flax, 25.1 ha. Its 400 m arm sweeps 180°."]
  point_at(tab, 2000, 2000)
  expect tab.has_text(css(".hint"), "Point at a field") and tab.is_disabled("Undo")
  tab.finger_down(visitor.the_land(), visitor.pixels(tab, 4200), visitor.pixels(tab, 4100))
  tab.finger_up()
  expect tab.has_text(css(".hint"), "Flax, 50.3 ha.")
}

test "a flax field is drawn blue and a chile field red, in every season" {
  tab = open_painting(three_dabs())
  for season in ["Spring", "Summer", "Autumn", "Winter"] {
    tab.click(season)
    (flax, chile) = (fill_of(tab, ".field.flax:first-child"), fill_of(tab, ".field.chile"))
    expect flax.blue() > flax.green() > flax.red()
    expect chile.red() > max(chile.green(), chile.blue())
  }
}

fn fill_of(tab: test_tabs.BrowserTab, selector: Str) -> colors.Color {
  colors.parse(tab.attribute(css(selector), "fill") else "") else panic("the field has no color")
}

test "on a phone, each row of the tables is one line, and all of it shows" {
  set_time_limit(2m)
  tab = visitor.open_page()
  tab.click("Pause")
  tab.resize(390, 800)
  for section in [".by-crop", ".by-arm"] {
    rows = tab.count(css("{section} tbody tr"))
    expect rows == 6
    for row in ["thead tr"] + List.filled_by(rows, i => "tbody tr:nth-child({i + 1})") {
      line = tab.bounding_box(css("{section} {row}"))
      [first, last] = ["first", "last"].map(
        end => tab.bounding_box(css("{section} {row} > :{end}-child"))
      ) else panic("there are two")
      expect line.height < 48.0 and first.y == last.y
      expect first.x >= 0.0 and last.x + last.width <= 390.0
    }
  }

  expect not tab.overflows_horizontally(css("html"))
}

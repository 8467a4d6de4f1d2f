import test_tabs { css }
import ./crop { Crop }
import ./geometry { Point }
import ./painting { Painting, Stroke }
import ./visitor { open_desert, open_painting }

with test_tabs

fn dab(edit canvas: Painting, paint: Crop, radius: Int, x: Int, y: Int) {
  canvas.apply(Stroke { ink: :crop(paint), radius, points: [Point(x, y)] })
}

// Each dab is just large enough for one field. The north edge of the land cuts the first in half.
fn three_dabs() -> Painting {
  var canvas = Painting {}
  dab(edit canvas, :flax, 430, 1025, 25)
  dab(edit canvas, :flax, 430, 4025, 4025)
  dab(edit canvas, :chile, 75, 6025, 4025)
  canvas
}

test "the figures for a circle, a half circle and a speck are those worked out by hand" {
  tab = open_painting(three_dabs())

  // The dabs cover 125, 233 and 9 plots, of a quarter hectare each. The fields are 8π, 16π and π/4
  // hectares, and the tracks between them are 5 km and 2 km.
  expect tab.texts(css(".stats dd")) == ["3", "91.8 ha", "76.2 ha", "7.0 km"]
  expect tab.texts(css(".by-crop tbody :is(td, th)")) == ["Flax", "2", "75.4", "Chile", "1", "0.8"]
  expect tab.texts(css(".by-arm tbody :is(td, th)")).chunks(4).map(row => row.join(" ")) == [
    "400 m 90° 1 1", "300 m 90° 0 0", "200 m 180° 0 0", "150 m 180° 0 0", "100 m 360° 0 0",
    "50 m 360° 1 0",
  ]
}

test "the map draws those fields and tracks where they belong" {
  tab = open_painting(three_dabs())
  test_tabs.wait(9s)
  expect tab.attribute(css(".tracks"), "d") == "M4025 4025L6025 4025M4025 4025L1025 25"
  expect tab.attribute(css(".field.flax[d*=L]"), "d")
    == "M1425 25A400 400 0 0 1 1025 425A400 400 0 0 1 625 25L1025 25Z"
  expect tab.count(css(".field.chile[d*='A50 50']")) == 1
}

test "bare desert has nothing to count, and says what to do" {
  tab = open_desert()
  expect tab.texts(css(".stats dd")) == ["0", "0.0 ha", "0.0 ha", "0.0 km"]
  expect tab.is_visible("Nothing grows here yet. Pick a crop, and paint a broad stroke.")
}

import test_tabs { css }
import ./testing/helpers { paint_box, painted_box }
import ./testing/visitor { click, let_it_plan, open_painting }

with test_tabs

test "a shorter longest arm shortens the list, and is remembered" {
  tab = open_painting(painted_box(:flax, 1000, 1000, 1850, 1850))
  tab.click("Pause")
  click(tab, "200 m")
  expect tab.count(css(".field[d*='A200 200']")) > 0
  expect tab.count(css(".field[d*='A400 400'], .field[d*='A300 300']")) == 0
  tab.reload()
  let_it_plan()
  expect tab.is_visible("Lengths: 200, 150, 100, 50 m")
}

test "a circle that spans colors takes the one that's painted most, not the one at its center" {
  var canvas = painted_box(:flax, 1000, 1000, 1850, 1850)
  paint_box(edit canvas, :chile, 1000, 1300, 1850, 1550)
  tab = open_painting(canvas)
  expect tab.count(css(".field.chile")) > 0
  tab.click("Pause")
  click(tab, "Stop at color edges")
  expect tab.attribute(css(".field[d*='A400 400']"), "class") == "field flax"
}

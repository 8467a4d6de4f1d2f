import test_tabs { css, wait }
import ./testing/helpers
import ./testing/visitor {
  click, drag, field_count, let_it_plan, open_desert, open_page, pixels, point_at, the_land,
}

with test_tabs

test "the page opens on a farm, which can be cleared or swapped for another example" {
  tab = open_page()
  expect tab.count(css(".field.sunflower")) > 10 and tab.count(css(".field.lavender")) == 0
  click(tab, "Clear")
  expect field_count(tab) == 0 and tab.is_disabled("Clear")
  tab.click("Examples")
  click(tab, "Butterfly")
  expect tab.count(css(".field.lavender")) > 10
}

test "a stroke shows as wet paint, and turns into fields of its crop when it's let go" {
  tab = open_desert()
  tab.click("Eraser")
  tab.click("Flax")
  point_at(tab, 2000, 2000)
  tab.pointer_down()
  point_at(tab, 6000, 2000)
  expect tab.count(css(".wet-stroke")) == 1 and field_count(tab) == 0
  tab.pointer_up()
  let_it_plan()
  expect tab.count(css(".wet-stroke")) == 0 and field_count(tab) > 5
  expect tab.count(css(".field.flax")) == field_count(tab)
}

test "a road can be laid past the edge of the land, and erased along with the crops" {
  tab = open_desert()
  drag(tab, [(1000, 2000)])
  tab.click("Road")
  drag(tab, [(2000, 2000), (-200, 2000)])
  expect tab.attribute(css(".roads"), "d") != ""
  tab.click("Eraser")
  tab.type("Brush width", "3000")
  drag(tab, [(1000, 2000)])
  expect tab.count(css(".roads[d='']")) == 1 and tab.is_disabled("Clear")
}

test "Shift takes the bends out of a stroke" {
  tab = open_desert()
  tab.key_down("shift")
  point_at(tab, 2000, 2000)
  tab.pointer_down()
  point_at(tab, 4000, 5000)
  point_at(tab, 6000, 3000)
  expect tab.attribute(css(".wet-stroke"), "d")?.bytes.count(letter => letter == 'L') == 1
}

test "a second finger neither bends a stroke nor ends it, and a canceled touch paints nothing" {
  tab = open_desert()
  tab.finger_down(the_land(), pixels(tab, 2000), pixels(tab, 2000))
  tab.finger_move(the_land(), pixels(tab, 4000), pixels(tab, 3000))
  drawn = tab.attribute(css(".wet-stroke"), "d")
  tab.finger_down(the_land(), pixels(tab, 8000), pixels(tab, 6000), finger: 2)
  tab.finger_move(the_land(), pixels(tab, 9000), pixels(tab, 6000), finger: 2)
  tab.finger_up(finger: 2)
  expect tab.attribute(css(".wet-stroke"), "d") == drawn
  tab.cancel_touch()
  expect tab.count(css(".wet-stroke")) == 0 and tab.is_disabled("Clear")
}

test "a service track leads to every pivot but the first" {
  tab = open_page()
  route = tab.attribute(css(".tracks"), "d") else ""
  expect route.bytes.count(letter => letter == 'L') == field_count(tab) - 1
}

test "the arms water the picture into view, and can do it again" {
  tab = open_page()
  dry = css(".field[d='']")
  expect tab.count(dry) == field_count(tab)
  wait(2s)
  expect 0 < tab.count(dry) < field_count(tab)
  wait(7s)
  expect tab.count(dry) == 0
  tab.click("Pause")
  tab.click("Water again")
  expect tab.count(dry) == field_count(tab)
  wait(9s)
  expect tab.count(dry) == 0
}

test "Pause holds the arms still, and what's planted meanwhile shows at once" {
  tab = open_page()
  tab.click("Pause")
  tab.click("Examples")
  click(tab, "Butterfly")
  expect tab.count(css(".field[d='']")) == 0
  held = tab.attribute(css(".arms"), "d")
  wait(2s)
  expect tab.attribute(css(".arms"), "d") == held
  tab.click("Play")
  wait(1s)
  expect tab.attribute(css(".arms"), "d") != held
}

test "the year turns by itself, and a season's button skips to it" {
  tab = open_page()
  current = css("[aria-label=Season] [aria-pressed=true]")
  expect tab.texts(current) == ["Spring"]
  young = tab.attribute(css(".field:first-child"), "fill")
  wait(16s)
  expect tab.texts(current) == ["Summer"]
  expect tab.attribute(css(".field:first-child"), "fill") != young
  tab.click("Winter")
  tab.click("Pause")
  wait(1m)
  expect tab.texts(current) == ["Winter"] and tab.attribute(css(".snow"), "fill-opacity") == "0.72"
}

test "Fill stays in hand when a crop is picked, and floods the patch that's clicked" {
  tab = visitor.open_painting(helpers.painted_box(:flax, 1000, 1000, 3000, 3000))
  before = field_count(tab)
  tab.click("Fill")
  tab.click("Cotton")
  drag(tab, [(2000, 2000)])
  expect tab.count(css(".field.cotton")) == before and field_count(tab) == before
}

test "zoomed in, the brush paints under the pointer, and only Look moves the view" {
  tab = open_desert()
  tab.click("Look")
  tab.click("Zoom in")
  tab.click("Brush")
  expect not tab.is_visible("Zoom in")
  wait(1s)
  zoomed = tab.bounding_box(the_land())
  drag(tab, [(4000, 3000), (5000, 3000)])
  expect tab.bounding_box(the_land()) == zoomed
  expect 4980 < (tab.attribute(css(".brush"), "cx")?.to_int() else 0) < 5020
  tab.double_click(the_land())
  wait(1s)
  expect tab.bounding_box(the_land()).width == zoomed.width
  tab.click("Look")
  drag(tab, [(4000, 3000), (5000, 3000)])
  expect tab.bounding_box(the_land()).x > zoomed.x
}

test "Save gives a picture of every field, without the brush" {
  tab = visitor.open_painting(helpers.painted_box(:flax, 1000, 1000, 3000, 3000))
  tab.press_in(the_land(), "left")
  expect tab.count(css(".brush")) == 1
  tab.click("Save")
  [file] = tab.downloads() else panic("there should be one download")
  expect file.name == "irrigation-circles.svg" and not file.text().contains("brush")
  expect file.text().split_text(`class="field flax"`).list().size - 1 == field_count(tab)
}

test "on a phone the page fits, and the land's far corner can be painted" {
  tab = open_desert()
  tab.resize(360, 740)
  drag(tab, [(11_200, 7300)])
  expect field_count(tab) > 0 and not tab.overflows_horizontally(css("html"))
}

test "someone who asks for less motion gets a still farm that's already ripe" {
  tab = visitor.open_painting(helpers.painted_box(:flax, 1000, 1000, 3000, 3000))
  tab.set_reduced_motion(true)
  tab.reload()
  let_it_plan()
  expect tab.is_visible("Play") and tab.attribute("Autumn", "aria-pressed") == "true"
  expect field_count(tab) > 0 and tab.count(css(".field[d='']")) == 0
}

test "pressing things at random breaks nothing" {
  set_time_limit(2m)
  open_desert().run_random_steps(40)
}

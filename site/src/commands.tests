import test_tabs { BrowserTab, css }
import ./testing/helpers
import ./testing/visitor { field_count, let_it_plan, open_desert, press_and_plan, the_land }

with test_tabs

test "a road can be laid by keyboard, and the fields make way for it" {
  tab = open_desert()
  press_and_plan(tab, ["p", "space", "space"])
  great_circles = css(".field[d*='A400 400']:not([d*=L])")
  expect tab.count(great_circles) == 1
  press_and_plan(tab, ["r", "left", "space", "right", "right", "down", "space"])
  expect tab.attribute(css(".roads"), "d") == "M5800 4000L6000 4000L6200 4000L6200 4200"
  expect tab.count(great_circles) == 0 and field_count(tab) > 0
  press_and_plan(tab, ["ctrl+z"])
  expect tab.count(great_circles) == 1
  press_and_plan(tab, ["ctrl+shift+z"])
  expect tab.count(great_circles) == 0
}

test "a road isn't drawn over the fields while they're being moved" {
  tab = open_desert()
  press_and_plan(tab, ["space", "space", "r", "space", "right"])
  tab.press("space")
  expect tab.count(css(".roads[d='']")) == 1
  let_it_plan()
  expect tab.count(css(".roads[d='']")) == 0
}

test "Escape or Undo drops the stroke in hand, and no other" {
  tab = open_desert()
  press_and_plan(tab, ["space", "space"])
  before = field_count(tab)
  press_and_plan(tab, ["e", "space", "right", each("escape", "ctrl+z")])
  expect field_count(tab) == before and before > 0 and tab.count(css(".wet-stroke")) == 0
}

test "a stroke keeps its ink if the tool changes, and ends when the focus leaves" {
  tab = open_desert()
  press_and_plan(tab, ["space", "e", "right", "tab"])
  expect field_count(tab) > 0 and tab.count(css(".wet-stroke")) == 0
}

test "the brush can't be made narrower than the slider allows" {
  tab = open_desert()
  press_and_plan(tab, ["]"])
  expect tab.texts(css("output")) == ["1,400 m"]
  press_and_plan(tab, ["["; 9])
  expect tab.texts(css("output")) == ["200 m"]
}

test "a question mark lists the keys" {
  tab = open_desert()
  tab.press("?")
  expect tab.is_visible("Wider brush")
  tab.click("Close")
  expect not tab.is_visible("Wider brush")
}

test "a stroke by keyboard carries on from where it was when the mouse leaves the land" {
  tab = open_desert()
  tab.hover(the_land())
  press_and_plan(tab, ["r", "left", "left", "space", "down"])
  tab.hover("Flax")
  press_and_plan(tab, ["down", "space"])
  expect tab.attribute(css(".roads"), "d") == "M5600 4000L5600 4200L5600 4400"
}

test "Shift draws a straight line by keyboard too" {
  tab = open_desert()
  press_and_plan(tab, ["r", "space", "shift+right", "shift+down", "space"])
  expect tab.attribute(css(".roads"), "d") == "M6000 4000L6200 4200"
}

test "with Look in hand, the arrows point at a field and it's told of" {
  tab = visitor.open_painting(helpers.painted_box(:flax, 5600, 3600, 6450, 4450))
  press_and_plan(tab, ["l", "right"])
  expect tab.texts(css(".hint")) == ["Flax, 50.3 ha. Its 400 m arm turns a full circle."]
}

test "Space lifts the brush even if Look was picked in the middle of the stroke" {
  tab = open_desert()
  press_and_plan(tab, ["space", "right", "l", "space"])
  expect field_count(tab) > 0 and tab.count(css(".wet-stroke")) == 0
}

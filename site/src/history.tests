// Page tests of Undo, and of keeping the painting between visits.
import test_tabs { css }
import ./testing/helpers { painted_box }
import ./testing/visitor {
  click, dab_by_space, drag, field_count, let_it_plan, open_desert, open_page, open_painting,
  open_saved, still_desert,
}

with test_tabs

test "Undo brings back a painting that was cleared, and Redo clears it again" {
  tab = open_painting(painted_box(:flax, 1000, 1000, 3000, 3000))
  before = tab.attribute(css(".tracks"), "d")
  expect tab.is_disabled("Undo") and tab.is_disabled("Redo")
  click(tab, "Clear")
  click(tab, "Undo")
  expect tab.attribute(css(".tracks"), "d") == before and tab.is_disabled("Undo")
  click(tab, "Redo")
  expect field_count(tab) == 0 and tab.is_disabled("Redo")
}

test "a stroke is one step, and one that changes nothing is none" {
  tab = open_desert()
  path = [(2000, 2000), (3000, 3000), (4000, 2000)]
  drag(tab, path)
  drag(tab, path)
  expect field_count(tab) > 0 and tab.count(css(".wet-stroke")) == 0
  click(tab, "Undo")
  expect field_count(tab) == 0 and tab.is_disabled("Undo")
}

test "Undo takes back the last 200 changes, and no more" {
  set_time_limit(5m)
  tab = still_desert()
  tab.type("Brush width", "200")
  for number in 0..201 {
    dab_by_space(tab, if number % 2 == 0 { :flax } else { :chile })
  }

  for _ in 0..200 {
    expect not tab.is_disabled("Undo")
    tab.click("Undo")
  }

  let_it_plan()
  expect tab.is_disabled("Undo") and field_count(tab) == 1 and tab.count(css(".field.flax")) == 1
}

test "a change that's undone before it has been planned never shows" {
  tab = open_desert()
  tab.click("Examples")
  tab.click("Saguaro")
  click(tab, "Undo")
  expect field_count(tab) == 0
}

test "the same farm is there after a reload" {
  tab = open_desert()
  tab.click("Examples")
  click(tab, "Butterfly")
  before = [".tracks", ".roads"].map(part => tab.attribute(css(part), "d"))
  tab.reload()
  let_it_plan()
  expect [".tracks", ".roads"].map(part => tab.attribute(css(part), "d")) == before
}

test "a tab follows another's painting, and can't undo it" {
  first = open_painting(painted_box(:flax, 1000, 1000, 3000, 3000))
  click(first, "Clear")
  second = open_page()
  second.click("Examples")
  click(second, "Saguaro")
  expect field_count(first) == field_count(second) and field_count(first) > 0
  expect first.is_disabled("Undo")
}

test "a damaged save gives way to the first example" {
  tab = open_saved(each("not JSON", `{"runs":[{"plots":3}],"roads":[]}`))
  expect tab.count(css(".field.sunflower")) > 10
}

test "painting goes on when the browser's storage is full" {
  tab = open_desert()
  tab.set_storage_full(true)
  tab.click("Examples")
  click(tab, "Saguaro")
  expect field_count(tab) > 0
}

// Page tests of the paintings that Clear and the Examples menu set aside.
import json
import test_tabs { BrowserTab, css }
import ./helpers { painted_box }
import ./painting { Painting }
import ./saved { SavedPainting }
import ./visitor { click, open_painting }

with test_tabs

fn in_hand(tab: BrowserTab) -> Painting? {
  (try json.try_decode<SavedPainting>(try tab.stored(:local, "painting"))).unpack()
}

fn choose(tab: BrowserTab, example: Str) {
  tab.click("Examples")
  tab.click(example)
}

// The newest is at position 0.
fn bring_back(tab: BrowserTab, position: Int) {
  tab.click("Examples")
  tab.click(css(".earlier [role=menuitem]:nth-of-type({position + 1})"))
}

test "a painting outlasts a look at an example, and a reload" {
  mine = painted_box(:flax, 1000, 1000, 3000, 3000)
  tab = open_painting(mine)
  choose(tab, "Butterfly")
  tab.reload()
  bring_back(tab, 0)
  expect in_hand(tab) == mine
}

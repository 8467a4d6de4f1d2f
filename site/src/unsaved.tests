// Page tests of a tab whose changes couldn't be saved, while another tab goes on painting.
import test_tabs { BrowserTab, css }
import ./painting { Painting }
import ./visitor { click, drag, in_hand, let_it_plan, open_page, still_desert, totals }

with test_tabs

fn says_unsaved(tab: BrowserTab) -> Bool {
  tab.has_text(css("body"), "Your changes couldn't be saved on this device.")
}

fn painted(tab: BrowserTab) -> Text { totals(tab)[1] }

fn listed(tab: BrowserTab) -> List<Text> {
  tab.click("Examples")
  entries = tab.texts(css(".earlier .words"))
  tab.press("escape")
  entries
}

// The first tab has two flax dabs, but only saved one. The second has saved a chile dab beside
// that.
fn parted_tabs() -> (BrowserTab, BrowserTab) {
  first = still_desert()
  first.click("Flax")
  drag(first, [(2000, 3000)])
  first.set_storage_full(true)
  drag(first, [(8000, 3000)])
  expect says_unsaved(first)
  first.set_storage_full(false)

  second = open_page()
  for control in ["Pause", "Chile"] { second.click(control) }
  drag(second, [(5000, 6000)])
  expect first.count(css(".field.chile")) == 0 and painted(first) == "224.0 ha"
  (first, second)
}

const with_chile = "Chile and more 224.0 ha"

test "Clear after a failed save sets aside both tabs' paintings, and asks nothing" {
  set_time_limit(2m)
  (first, second) = parted_tabs()
  click(first, "Clear")
  expect in_hand(first) == Painting {} and not says_unsaved(first)
  for tab in [first, second] {
    expect painted(tab) == "0.0 ha" and listed(tab) == [with_chile, "Flax 224.0 ha"]
  }
}

test "a stroke or Undo after a failed save sets aside the other tab's painting" {
  set_time_limit(2m)
  (is_undo, area) = each((false, "336.0 ha"), (true, "112.0 ha"))
  (first, second) = parted_tabs()
  if is_undo { click(first, "Undo") } else { drag(first, [(10_000, 7000)]) }
  for tab in [first, second] {
    expect painted(tab) == area and tab.count(css(".field.chile")) == 0
    expect listed(tab) == [with_chile] and not says_unsaved(tab)
  }
}

test "with the storage full again, the other tab's painting stays stored" {
  set_time_limit(2m)
  (first, second) = parted_tabs()
  first.set_storage_full(true)
  drag(first, [(10_000, 7000)])
  expect says_unsaved(first) and painted(first) == "336.0 ha"
  second.reload()
  let_it_plan()
  expect painted(second) == "224.0 ha" and second.count(css(".field.chile")) > 0
}

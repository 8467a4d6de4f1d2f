// Fill, clicked on a road or close beside one.
import test_tabs { BrowserTab }
import ./helpers { painted_box }
import ./painting { Painting }
import ./visitor { click, drag, expect_told, in_hand, lay_road, still_desert, totals }

fn fill_at(tab: BrowserTab, x: Int, y: Int) {
  tab.click("Fill")
  drag(tab, [(x, y)])
}

test "a click just clear of a road floods the half on its own side" with test_tabs {
  set_time_limit(3m)
  (road, clicked, top) = each((4010, 3955, 0), (3990, 4045, 4000))
  tab = still_desert()
  lay_road(tab, [(10, road), (12_100, road)])
  fill_at(tab, 3000, clicked)
  expect totals(tab)[1] == "4,800.0 ha"
  expect in_hand(tab)?.plots == painted_box(:alfalfa, 0, top, 12_000, top + 4000).plots
}

test "a click on a road floods nothing, says why once, and is no step for Undo" with test_tabs {
  set_time_limit(2m)
  tab = still_desert()
  lay_road(tab, [(10, 4010), (12_100, 4010)])
  if each(false, true) { tab.click("Mirror") }
  fill_at(tab, 3000, 4010)
  expect totals(tab)[1] == "0.0 ha"
  expect_told(tab, "That spot is on a road, so nothing was flooded there.")
  click(tab, "Undo")
  expect in_hand(tab) == Painting {}
}

// What the Eraser takes out of a road, and what it leaves.
import test_tabs { BrowserTab }
import ./visitor { click, dab, in_hand, lay_road, let_it_plan, still_desert }

// The gaps in roads that all run along one line from west to east, as the map draws them.
fn gaps(tab: BrowserTab) -> List<(Int, Int)> {
  stretches = visitor.outlines(tab, ".roads")
    .split('M')
    .list()[1..]
    .map(line => {
      eastings = line.split('L').list().filter_map(spot => spot.cut(' ').0.to_int()).sorted()
      (eastings[0], eastings[eastings.size - 1])
    })
    .sorted()

  List
    .filled_by(stretches.size - 1, i => (stretches[i].1, stretches[i + 1].0))
    .filter(((west, east)) => west < east)
}

test "a dab takes out just the road under it, on one side or on both" with test_tabs {
  set_time_limit(2m)
  tab = still_desert()
  lay_road(tab, [(1000, 2000), (11_000, 2000)])
  whole = in_hand(tab)
  tab.click("Mirror")
  dab(tab, "Eraser", 200, 2370, 2000)
  expect gaps(tab) == [(2270, 2470), (9530, 9730)]
  click(tab, "Undo")
  expect gaps(tab) == [] and in_hand(tab) == whole
  tab.click("Mirror")
  dab(tab, "Eraser", 200, 2370, 2000)
  expect gaps(tab) == [(2270, 2470)]
}

test "the gaps match in roads that were drawn differently, before a reload" with test_tabs {
  set_time_limit(2m)
  tab = still_desert()
  for (from, to) in [(1000, 3000), (11_000, 10_000), (10_000, 9000)] {
    lay_road(tab, [(from, 3000), (to, 3000)])
  }

  tab.reload()
  let_it_plan()
  tab.click("Mirror")
  dab(tab, "Eraser", 200, 1900, 3000)
  expect gaps(tab) == [(1800, 2000), (3000, 9000), (10_000, 10_200)]
}

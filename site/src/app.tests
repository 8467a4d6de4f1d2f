import test_tabs { css, open_tab, wait }

with test_tabs

test "the page opens on a farm" {
  tab = open_tab("/")
  wait(1s)
  expect tab.count(css(".field")) > 100
}

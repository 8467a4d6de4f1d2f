// Follows "Your first picture" in README.md, step by step.
import test_tabs { css }
import ./testing/visitor { click, drag, field_count, open_page, pick_circle, point_at, totals }

test "README.md's first picture comes out as it says" with test_tabs {
  set_time_limit(5m)
  tab = open_page()
  click(tab, "Clear")
  expect field_count(tab) == 0

  for control in ["Fill", "Sunflower"] { tab.click(control) }
  drag(tab, [(7000, 3000)])
  expect totals(tab)[..2] == ["549", "9,600.0 ha"]

  tab.click("Mirror")
  pick_circle(tab, :m400)
  tab.click("Sorghum")
  drag(tab, [(3000, 2000)])

  for control in ["Brush", "Chile"] { tab.click(control) }
  drag(tab, [(3000, 4500), (4200, 6000), (6000, 6500)])
  expect tab.count(css(".field.chile")) > 10

  tab.click("Look")
  for x in [3000, 9000] {
    point_at(tab, x, 2000)
    expect tab.texts(css(".hint"))
      == ["Sorghum, 50.3 ha. Its 400 m arm turns a full circle. Planted by hand."]
  }

  tab.click("Autumn")
  tab.click("Save")
  expect tab.downloads().map(file => file.name) == ["irrigation-circles.svg"]
}

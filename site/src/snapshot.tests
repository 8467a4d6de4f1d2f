import test_tabs { css }
import ./testing/picture { with_class }
import ./testing/visitor { field_count, open_desert, open_page }

with test_tabs

test "the saved picture is well-formed SVG, with each of the map's layers at the land's scale" {
  tab = each(open_page(), open_desert())
  tab.click("Pause")
  marks = picture.save(tab)
  expect marks[0].tag == "svg" and marks.count(mark => mark.tag == "svg") == 1 + 6
  expect marks.all(mark => mark.get("viewBox") == "0 0 12000 8000")
  expect marks.count(mark => mark.has_class("field")) == field_count(tab)
  for name in ["tracks", "roads", "arms"] {
    expect tab.attribute(css(".{name}"), "d") == with_class(marks, name).get("d")
  }

  filters = marks.filter(mark => mark.tag == "filter").map(mark => "url(#{mark.get("id")})")
  expect marks.all(mark => mark.get("filter") == "" or filters.has(mark.get("filter")))
}

// Reads the picture that Save gives, which is a copy of the map's layers.
import test_tabs { BrowserTab }
import ./tags
import ./tracing { Trace, traces }

const svg_namespace = "http://www.w3.org/2000/svg"

// An element of the picture. `attributes` includes those that it gets from the elements round it.
// `layer` counts from 1 at the bottom, and is 0 for the picture itself.
pub data Mark { tag: Text, layer: Int, attributes: Map<Text, Text> }

pub fn save(tab: BrowserTab) -> List<Mark> {
  tab.click("Save")
  files = tab.downloads()
  marks_in(files[files.size - 1].text())
}

// This fails unless the text is well-formed XML, all of it in SVG's namespace.
fn marks_in(text: Str) -> List<Mark> {
  var marks = List<Mark>(), outer = List<Map<Text, Text>>(), layer = 0
  for tag in tags.read_all(text) {
    if tag.depth == 1 { layer += 1 }
    outer.truncate(tag.depth)
    var attributes = copy (outer.last() else Map<Text, Text>())
    for name, value in tag.attributes { attributes[name] = value }

    expect attributes.get("xmlns") == svg_namespace
    marks.push(Mark { tag: tag.name, layer, attributes })
    outer.push(attributes)
  }

  marks
}

pub fn Mark.get(self, name: Str) -> Text { @attributes.get(name) else "" }

pub fn Mark.has_class(self, name: Str) -> Bool { @get("class").words().list().has(name) }

pub fn Mark.traces(self) -> List<Trace> { traces(@get("d")) }

pub fn Mark.line_width(self) -> F64 {
  if @get("stroke") is "" | "none" { return 0.0 }
  @get("stroke-width").to_float() else panic("the line has no width")
}

pub fn with_class(marks: [Mark], name: Str) -> Mark {
  marks.first_where(mark => mark.has_class(name)) else panic("nothing has that class")
}

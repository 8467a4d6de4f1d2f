// A strict reader for the little of XML that the saved picture needs: tags, attributes and
// comments.

pub type Malformed {}

// `depth` is how many elements this one is inside.
pub data Tag { name: Text, depth: Int, attributes: Map<Text, Text> }

const name_letters = ascii_set_where(c => c is 'a'..='z' | 'A'..='Z' | '0'..='9' | '-')

// The opening tags, in order. It fails unless they're all closed, and inside the first.
pub fn read_all(text: Str) -> List<Tag> {
  var found = List<Tag>(), unclosed = List<Text>()
  pieces = text.strip_prefix("<") else fail Malformed {}
  for piece in pieces.split('<') {
    inside = piece.strip_suffix(">") else fail Malformed {}
    if inside.starts_with("!--") and inside.ends_with("--") { continue }

    if inside.strip_prefix("/") is some(name) {
      if unclosed.pop() != name { fail Malformed {} }
    } else {
      if unclosed.is_empty() and not found.is_empty() { fail Malformed {} }
      tag = read_tag(inside.strip_suffix("/") else inside, unclosed.size)
      if not inside.ends_with("/") { unclosed.push(tag.name) }
      found.push(tag)
    }
  }

  if not unclosed.is_empty() { fail Malformed {} }
  found
}

fn read_tag(inside: Str, depth: Int) -> Tag {
  var tag = Tag { name: name_at(inside, 0), depth, attributes: Map() }
  var at = tag.name.size
  while at < inside.size {
    if inside[at] != ' ' { fail Malformed {} }
    name = name_at(inside, at + 1)
    rest = inside[at + 1 + name.size..]
    if not (rest.starts_with(`="`) or rest.starts_with("='")) { fail Malformed {} }
    (value, some(after)) = rest[2..].cut_text(rest[1..2]) else fail Malformed {}
    if tag.attributes.has(name) or value.has('&') { fail Malformed {} }
    tag.attributes[name] = value
    at = inside.size - after.size
  }

  tag
}

fn name_at(text: Str, start: Int) -> Text {
  end = text.bytes.skip(start, name_letters)
  if end == start { fail Malformed {} }
  text[start..end]
}

test "nested tags are read with their attributes" {
  found = read_all(`<a x='1 2'><!----><b y="" z="/"/></a>`)
  expect found.map(tag => "{tag.name} {tag.depth} {tag.attributes.values().join("|")}")
    == ["a 0 1 2", "b 1 |/"]
}

test "what isn't well-formed is refused" {
  text = each(
    "",
    "<a>",
    "<a></g>",
    "<a/><a/>",
    "<a/>b",
    "<a x=1/>",
    "<a x='1/>",
    "<a x='1' x='2'/>",
    "<a x='1'y='2'/>",
    "<a></a",
  )
  expect read_all(text) fails Malformed {}
}

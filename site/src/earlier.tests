// Page tests of the paintings that Clear and the Examples menu set aside.
import colors
import json
import random
import test_tabs { BrowserTab, css, role }
import ./crop { Crop }
import ./geometry { Point, Segment }
import ./painting { Painting }
import ./samples { Sample }
import ./saved
import ./stroke { Stroke }
import ./testing/helpers { painted_box }
import ./testing/visitor {
  click, dab_by_space, in_hand, lay_road, let_it_plan, listed_names, open_desert, open_page,
  open_painting, pick_circle, press_all, the_land, totals,
}

with test_tabs

fn choose(tab: BrowserTab, example: Str) {
  tab.click("Examples")
  tab.click(example)
}

// The newest is at position 0.
fn bring_back(tab: BrowserTab, position: Int) {
  tab.click("Examples")
  tab.click(css(".earlier [role=menuitem]:nth-of-type({position + 1})"))
}

type Replacement = clear | example(Sample) | earlier(position: Int)

fn start_from(tab: BrowserTab, replacement: Replacement) {
  match replacement {
    :clear => tab.click("Clear")
    :example(sample) => choose(tab, sample.label)
    :earlier(position) => bring_back(tab, position)
  }
}

fn dab_and_clear(tab: BrowserTab, paints: [Crop]) {
  for paint in paints {
    dab_by_space(tab, paint)
    tab.click("Clear")
  }
}

test "a painting outlasts a look at an example, and a reload" {
  set_time_limit(2m)
  mine = painted_box(:flax, 1000, 1000, 3000, 3000)
  tab = open_painting(mine)
  choose(tab, "Butterfly")
  tab.reload()
  bring_back(tab, 0)
  expect in_hand(tab) == mine
}

test "examples aren't set aside, but one's own stroke and road are, and come back as one change" {
  set_time_limit(2m)
  tab = open_page()
  choose(tab, "Butterfly")
  tab.click("Clear")
  tab.click("Examples")
  expect tab.is_visible("Butterfly") and not tab.is_visible("Your earlier paintings")
  tab.press("escape")

  dab_by_space(tab, :flax)
  press_all(tab, ["r", "space", "right", "space"])

  mine = in_hand(tab)
  expect mine?.roads.size == 1
  choose(tab, "Saguaro")
  tab.reload()
  expect listed_names(tab) == ["Flax"]
  bring_back(tab, 0)
  expect in_hand(tab) == mine and listed_names(tab) == ["Flax"]
  tab.click("Undo")
  expect in_hand(tab) == Sample.cactus.paint()
}

test "a painting is listed once, later strokes make another, and every tab has the same list" {
  (tab, other_tab) = (open_desert(), open_page())
  dab_and_clear(tab, [:flax])
  tab.click("Undo")
  first = in_hand(tab)
  tab.click("Clear")
  expect listed_names(tab) == ["Flax"]

  bring_back(tab, 0)
  tab.press_in(the_land(), "right")
  dab_and_clear(tab, [:chile])
  expect listed_names(tab) == ["Chile and more", "Flax"]
    and listed_names(other_tab) == listed_names(tab)
  bring_back(other_tab, 1)
  expect in_hand(tab) == first
  tab.click("Clear")
  expect listed_names(other_tab) == ["Flax", "Chile and more"]
}

test "a sixth pushes out the oldest, but not the one that's being brought back" {
  tab = open_desert()
  dab_and_clear(tab, [:alfalfa, :lettuce, :sunflower, :marigold, :chile, :clover])
  expect listed_names(tab) == ["Clover", "Chile", "Marigold", "Sunflower", "Lettuce"]
  dab_by_space(tab, :flax)
  bring_back(tab, 4)
  expect in_hand(tab)?.crop_at(Point(6000, 4000)) == :lettuce
  expect listed_names(tab) == ["Flax", "Clover", "Chile", "Marigold", "Lettuce"]
}

test "bringing a painting back leaves the settings as they are" {
  tab = open_desert()
  dab_and_clear(tab, [:flax])
  tab.click("200 m")
  tab.click("Stop at color edges")
  bring_back(tab, 0)
  expect tab.attribute("200 m", "aria-pressed") == "true"
  expect not tab.is_checked("Stop at color edges")
}

test "the menu gives the limit, and shows each painting's paint, roads and area" {
  var mine = painted_box(:flax, 1000, 2000, 3000, 2050)
  mine.roads.push(Segment { from: Point(0, 500), to: Point(300, 500) })
  tab = open_painting(mine)
  tab.click("Clear")
  tab.click("Examples")
  expect tab.is_visible("Your earlier paintings") and tab.is_visible("The last five are kept.")
  expect tab.texts(css(".earlier small")) == ["10.0 ha"]
  fill = tab.attribute(css(".thumbnail [d='M1000 2000h2000v50h-2000z']"), "fill")
  expect colors.parse(fill else "") == Crop.flax.color
  expect tab.count(css(".thumbnail [d='M0 500L300 500']")) == 1
}

test "a painting that has only roads is listed by that name, with no area" {
  set_time_limit(2m)
  tab = open_desert()
  lay_road(tab, [(1000, 2000), (5000, 2000)])
  tab.click("Clear")
  tab.click("Examples")
  expect tab.texts(css(".earlier .name, .earlier small")) == ["Roads", "0.0 ha"]
}

test "the list works by keyboard" {
  tab = open_desert()
  dab_and_clear(tab, [:flax, :chile])
  tab.press_in("Examples", "enter")
  for key in ["down", "down", "down", "down", "down", "enter"] { tab.press(key) }

  expect in_hand(tab)?.crop_at(Point(6000, 4000)) == :flax
}

test "on a phone held either way, a full list fits and its last painting can be tapped" {
  set_time_limit(2m)
  (width, height) = each((360, 640), (640, 320))
  tab = open_desert()
  tab.resize(width, height)
  dab_and_clear(tab, [:alfalfa, :lettuce, :sunflower, :marigold, :chile])
  tab.tap("Examples")
  menu = tab.bounding_box(role(:menu))
  expect menu.x >= 0.0 and menu.x + menu.width <= F64(width)
  expect menu.y >= 0.0 and menu.y + menu.height <= F64(height)
  tab.tap(css(".earlier [role=menuitem]:last-child"))
  expect in_hand(tab)?.crop_at(Point(6000, 4000)) == :alfalfa
}

test "a damaged entry is left out, and costs no other painting" {
  set_time_limit(2m)
  tab = open_desert()
  dab_and_clear(tab, [:alfalfa, :lettuce, :sunflower, :marigold, :chile])
  dab_by_space(tab, :flax)
  mine = in_hand(tab)
  sound = tab.stored(:local, key_of(2)) else panic("the third painting should be here")
  tab.store(
    :local,
    key_of(2),
    each<Text>(
      sound.first_bytes(100),
      sound.replace("sunflower", "turnip"),
      sound.replace(`"turn":2`, `"turn":9007199254740991`),
      `{"turn":2,"painting":{"runs":[{"plots":3}],"roads":[]}}`,
    ),
  )

  tab.reload()
  expect in_hand(tab) == mine and listed_names(tab) == ["Chile", "Marigold", "Lettuce", "Alfalfa"]
  tab.click("Clear")
  expect listed_names(tab) == ["Flax", "Chile", "Marigold", "Lettuce", "Alfalfa"]
}

const question = "Your browser won't keep this painting"

test "if the browser has no room, nothing replaces the painting unless that's agreed to" {
  set_time_limit(2m)
  replacement = each<Replacement>(:clear, :example(:cactus), :earlier(0))
  tab = open_desert()
  dab_and_clear(tab, [:chile])
  dab_by_space(tab, :flax)
  let_it_plan()
  mine = in_hand(tab)
  tab.set_storage_full(true)

  start_from(tab, replacement)
  expect tab.is_visible(question)
  click(tab, "Cancel")
  expect in_hand(tab) == mine and shows_flax(tab) and listed_names(tab) == ["Chile"]

  start_from(tab, replacement)
  click(tab, "Replace it")
  expect not shows_flax(tab) and listed_names(tab) == ["Chile"]
  click(tab, "Undo")
  expect shows_flax(tab)
}

fn shows_flax(tab: BrowserTab) -> Bool { tab.count(css(".field.flax")) > 0 }

test "the page's keys can't change the painting while the question is open" {
  tab = open_desert()
  dab_by_space(tab, :flax)
  tab.set_storage_full(true)
  tab.click("Clear")
  tab.press("ctrl+z")
  click(tab, "Cancel")
  expect shows_flax(tab)
}

test "a painting that's already in the list needs no room, and no question" {
  tab = open_desert()
  dab_and_clear(tab, [:flax, :chile])
  bring_back(tab, 1)
  tab.set_storage_full(true)
  click(tab, "Clear")
  expect not tab.is_visible(question) and not shows_flax(tab) and listed_names(tab).has("Flax")
}

test "agreeing to lose one painting doesn't lose what another tab has painted since" {
  (tab, other_tab) = (open_desert(), open_page())
  dab_by_space(tab, :flax)
  tab.set_storage_full(true)
  tab.click("Clear")
  tab.set_storage_full(false)
  dab_by_space(other_tab, :chile)
  tab.click("Replace it")
  expect in_hand(tab) == Painting {} and listed_names(tab) == ["Chile"]
}

test "a painting that the browser never saved is asked about too" {
  tab = open_desert()
  tab.set_storage_full(true)
  dab_by_space(tab, :flax)
  tab.click("Clear")
  expect tab.is_visible(question)
  click(tab, "Cancel")
  expect shows_flax(tab)
  tab.set_storage_full(false)
  tab.click("Clear")
  expect listed_names(tab) == ["Flax"]
}

test "a tab that missed another's changes loses neither its painting nor its list" {
  tab = open_painting(painted_box(:flax, 1000, 1000, 2000, 2000))
  [theirs, their_earlier] = [Crop.chile, :cotton].map(
    paint => saved.pack(painted_box(paint, 0, 0, 500, 500))
  ) else panic("there are two")
  tab.store(:local, "painting", json.encode(theirs), is_heard: false)
  tab.store(
    :local,
    key_of(0),
    json.encode(SavedEntry { turn: 0, painting: their_earlier }),
    is_heard: false,
  )
  tab.click("Clear")
  expect listed_names(tab) == ["Chile", "Cotton"]
  tab.click("Undo")
  expect in_hand(tab) == theirs.unpack()
}

// What README.md says is in hand, and in the list.
data Model { canvas: Painting = Painting {}, earlier: List<Painting> = [] }

fn Model.start_from(edit self, fresh: Painting) {
  replaced = replace(edit @canvas, fresh)
  if replaced == fresh or replaced == Painting {} { return }
  if Sample.all.any(sample => sample.paint() == replaced) { return }

  @earlier = [replaced] + @earlier.filter(other => other != replaced)
  if @earlier.size > 5 {
    _ = @earlier.remove(if @earlier[5] == fresh { 4 } else { 5 })
  }
}

type Afterward = nothing | undo | reload | change_tabs

fn replace_in_both(tab: BrowserTab, edit model: Model, replacement: Replacement) {
  match replacement {
    :clear => if not model.canvas.is_blank() {
      tab.click("Clear")
      model.start_from(Painting {})
    }
    :example(sample) => {
      choose(tab, sample.label)
      model.start_from(sample.paint())
    }
    :earlier(number) => if not model.earlier.is_empty() {
      position = number % model.earlier.size
      bring_back(tab, position)
      model.start_from(copy model.earlier[position])
    }
  }
}

// A session takes seconds, so there are a few long ones in place of many generated ones.
test "whatever replaces a painting, it can be brought back until newer ones push it out" {
  set_time_limit(3m)
  var chance = random.new(each(1, 2))
  var tab = open_desert(), other_tab = open_page(), model = Model {}
  for _ in 0..20 {
    if chance.below(3) > 0 {
      paint = Crop.all[chance.below(Crop.all.size)]
      dab_by_space(tab, paint)
      model.canvas.apply(Stroke { ink: :crop(paint), radius: 600, points: [Point(6000, 4000)] })
    }

    replacement: Replacement = match chance.below(5) {
      0 | 1 => :clear
      2 => :example(Sample.all[chance.below(Sample.all.size)])
      else => :earlier(chance.below(5))
    }

    before = copy model.canvas
    replace_in_both(tab, edit model, replacement)
    match Afterward.all[chance.below(Afterward.all.size)] {
      :nothing => {}
      :undo => if model.canvas != before {
        tab.click("Undo")
        model.canvas = before
      }
      :reload => tab.reload()
      :change_tabs => (tab, other_tab) = (other_tab, tab)
    }

    expect in_hand(tab) == model.canvas and listed_names(tab).size == model.earlier.size
  }

  // With bare desert in hand, bringing one back leaves the list as it is.
  replace_in_both(tab, edit model, :clear)
  expect model.earlier.size == 5
  for position, expected in model.earlier {
    bring_back(tab, position)
    expect in_hand(tab) == expected
    tab.click("Undo")
  }
}

// A band of one crop along the north edge and a piece of road, as they were kept before circles
// could be planted.
fn kept_long_ago(paint: Crop, rows: Int) -> Text {
  `{"runs":[{"paint":"CROP","plots":PAINTED},{"plots":BARE}],"roads":[[900,100,1200,100]]}`
    .replace("CROP", paint.name)
    .replace("PAINTED", "{240 * rows}")
    .replace("BARE", "{240 * (160 - rows)}")
}

// The figures are those that the page gave then.
test "paintings that were kept before there were planted circles open with the farms that they had" {
  set_time_limit(2m)
  tab = visitor.open_saved(kept_long_ago(:flax, 17))
  expect totals(tab) == ["52", "1,020.0 ha", "844.0 ha", "25.5 km"]
  expect in_hand(tab)?.circles.size == 0

  // Bringing one back sets aside the painting in hand, so the list is put back each time.
  var found = List<Text>()
  for position in 0..5 {
    for place in 0..5 {
      painting = kept_long_ago(Crop.all[place], 5 + 2 * place)
      tab.store(:local, key_of(place), "\{\"turn\":{place},\"painting\":{painting}}")
    }

    tab.reload()
    bring_back(tab, position)
    let_it_plan()
    expect in_hand(tab)?.circles.size == 0
    found.push(totals(tab).join(", "))
  }

  expect found == [
    "48, 780.0 ha, 599.4 ha, 19.9 km",
    "34, 660.0 ha, 484.3 ha, 17.0 km",
    "33, 540.0 ha, 418.6 ha, 16.5 km",
    "41, 420.0 ha, 291.8 ha, 14.3 km",
    "57, 300.0 ha, 202.6 ha, 14.3 km",
  ]
}

test "two paintings that differ only in a planted circle are both kept, and both come back" {
  set_time_limit(5m)
  tab = open_desert()
  for target in ["Pause", "Fill", "Lettuce"] { tab.click(target) }
  tab.press_in(the_land(), "space")
  let_it_plan()
  packed = totals(tab)
  expect packed[..3] == ["549", "9,600.0 ha", "8,686.7 ha"]
  plain = in_hand(tab)
  tab.click("Clear")
  tab.click("Undo")
  pick_circle(tab, :m100)
  press_all(tab, ["space", "space"])
  expect in_hand(tab)?.plots == plain?.plots
  tab.click("Clear")
  tab.reload()

  other_tab = open_page()
  tab.click("Examples")
  expect tab.texts(css(".earlier small")) == ["9,600.0 ha, 1 planted", "9,600.0 ha"]
  tab.press("escape")
  bring_back(tab, 0)
  let_it_plan()
  expect in_hand(tab)?.circles == [helpers.circle_at(6025, 4025, :m100)]
  press_all(other_tab, ["l", "left", "right"])
  expect other_tab.texts(css(".hint"))
    == ["Lettuce, 3.1 ha. Its 100 m arm turns a full circle. Planted by hand."]
  bring_back(tab, 1)
  let_it_plan()
  expect in_hand(tab) == plain and totals(tab) == packed
}

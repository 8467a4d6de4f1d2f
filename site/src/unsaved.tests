// Page tests of a tab whose changes couldn't be saved, while another tab goes on painting.
import json
import random
import test_tabs { BrowserTab, css, wait }
import ./crop { Crop }
import ./earlier { SavedEntry, key_of }
import ./figures
import ./geometry { Point }
import ./painting { Painting }
import ./saved
import ./stroke { Stroke }
import ./testing/helpers { painted_box }
import ./testing/visitor {
  click, drag, in_hand, let_it_plan, listed_with_areas, open_desert, open_page, painted_area,
  press_all, still_desert,
}

with test_tabs

fn says_unsaved(tab: BrowserTab) -> Bool {
  tab.has_text(css("body"), "Your changes couldn't be saved")
}

// It has two flax dabs, but only saved one. There's room again now.
fn tab_with_a_failed_save() -> BrowserTab {
  tab = still_desert()
  tab.click("Flax")
  drag(tab, [(2000, 3000)])
  tab.set_storage_full(true)
  drag(tab, [(8000, 3000)])
  expect says_unsaved(tab)
  tab.set_storage_full(false)
  tab
}

// The second tab has saved a chile dab beside the one flax dab that the first had saved.
fn parted_tabs() -> (BrowserTab, BrowserTab) {
  first = tab_with_a_failed_save()
  second = open_page()
  for control in ["Pause", "Chile"] { second.click(control) }
  drag(second, [(5000, 6000)])
  expect first.count(css(".field.chile")) == 0 and painted_area(first) == "224.0 ha"
  (first, second)
}

const with_chile = "Chile and more 224.0 ha"

test "Clear after a failed save sets aside both tabs' paintings, and asks nothing" {
  set_time_limit(2m)
  (first, second) = parted_tabs()
  click(first, "Clear")
  expect in_hand(first) == Painting {} and not says_unsaved(first)
  for tab in [first, second] {
    expect painted_area(tab) == "0.0 ha" and listed_with_areas(tab) == [with_chile, "Flax 224.0 ha"]
  }
}

test "a stroke or Undo after a failed save sets aside the other tab's painting" {
  set_time_limit(2m)
  (is_undo, area) = each((false, "336.0 ha"), (true, "112.0 ha"))
  (first, second) = parted_tabs()
  if is_undo { click(first, "Undo") } else { drag(first, [(10_000, 7000)]) }
  for tab in [first, second] {
    expect painted_area(tab) == area and tab.count(css(".field.chile")) == 0
    expect listed_with_areas(tab) == [with_chile] and not says_unsaved(tab)
  }
}

test "with the storage full again, the other tab's painting stays stored" {
  set_time_limit(2m)
  (first, second) = parted_tabs()
  first.set_storage_full(true)
  drag(first, [(10_000, 7000)])
  expect says_unsaved(first) and painted_area(first) == "336.0 ha"
  second.reload()
  let_it_plan()
  expect painted_area(second) == "224.0 ha" and second.count(css(".field.chile")) > 0
}

test "a tab that's held back keeps its painting and its Undo, and saves once there's room" {
  set_time_limit(2m)
  (first, second) = parted_tabs()
  first.click("Dismiss")
  first.set_storage_full(true)
  click(first, "Undo")
  expect says_unsaved(first)
    and painted_area(first) == "112.0 ha"
    and painted_area(second) == "224.0 ha"
  first.set_storage_full(false)
  click(first, "Redo")
  expect second.count(css(".field.chile")) == 0 and listed_with_areas(second) == [with_chile]
}

test "an unchanged example that another tab chose isn't set aside after a failed save" {
  set_time_limit(2m)
  first = tab_with_a_failed_save()
  second = open_page()
  for control in ["Pause", "Examples", "Butterfly"] { click(second, control) }
  drag(first, [(10_000, 7000)])
  for tab in [first, second] {
    expect painted_area(tab) == "336.0 ha" and listed_with_areas(tab) == ["Flax 112.0 ha"]
  }
}

test "a tab that only missed another's save sets that painting aside too" {
  tab = still_desert()
  theirs = painted_box(:chile, 0, 0, 500, 500)
  tab.store(:local, "painting", json.encode(saved.pack(theirs)), is_heard: false)
  press_all(tab, ["space", "space"])
  expect listed_with_areas(tab) == ["Chile 25.0 ha"] and in_hand(tab) != theirs
}

test "the other tab's painting doesn't push out the one that's being brought back" {
  set_time_limit(2m)
  (first, _) = parted_tabs()
  for turn in 0..5 {
    painting = saved.pack(painted_box(Crop.all[turn], 0, 0, 500, 500))
    first.store(:local, key_of(turn), json.encode(SavedEntry { turn, painting }))
  }

  first.click("Examples")
  click(first, css(".earlier [role=menuitem]:last-child"))
  expect listed_with_areas(first)
    == [with_chile, "Flax 224.0 ha", "Chile 25.0 ha", "Marigold 25.0 ha", "Alfalfa 25.0 ha"]
}

// The list's last place is left to `set_room`.
fn set_aside(tab: BrowserTab) -> List<Painting> {
  [0, 1, 2, 3].filter_map(place => {
    json.decode<SavedEntry>(try tab.stored(:local, key_of(place))).painting.unpack()
  })
}

// A browser that's nearly full has room to replace a painting, but not to keep a second one. A list
// whose turns have run out stands in for that.
type Room = plenty | only_to_replace | no_room

// This empties the list too, so that it shows just what the next change sets aside.
fn set_room(tabs: [BrowserTab], room: Room) {
  for tab in tabs { tab.set_storage_full(false) }
  for key in tabs[0].stored_keys(:local) {
    if key.starts_with("earlier/") { tabs[0].store(:local, key, none) }
  }

  if room == :only_to_replace {
    last = SavedEntry { turn: 1 << 48, painting: saved.pack(Painting {}) }
    tabs[0].store(:local, key_of(4), json.encode(last))
  }

  for tab in tabs { tab.set_storage_full(room == :no_room) }
}

// What README.md says that a tab has. `known` is the stored painting that it last had in hand.
data TabModel {
  canvas: Painting = Painting {},
  known: Painting = Painting {},
  is_unsaved: Bool = false,
  undone: List<Painting> = [],
  done: List<Painting> = [],
  brush: Point = Point(6000, 4000),
}

// Makes a change on the page and in the model, and returns any painting that Clear replaced.
fn change(tab: BrowserTab, edit model: TabModel, edit chance: random.Rng) -> Painting? {
  before = copy model.canvas
  kind = chance.below(5)
  if kind == 0 and model.done.pop() is some(version) {
    tab.click("Undo")
    model.undone.push(replace(edit model.canvas, version))
    return none
  }

  if kind <= 1 and model.undone.pop() is some(version) {
    tab.click("Redo")
    model.done.push(replace(edit model.canvas, version))
    return none
  }

  model.done.push(before)
  model.undone.clear()
  if kind == 2 and not before.is_blank() {
    tab.click("Clear")
    if tab.is_visible("Replace it") { tab.click("Replace it") }
    model.canvas = Painting {}
    return before
  }

  // Each dab is at a new spot, in a crop that isn't there yet.
  model.brush.x += 200
  paint = Crop.all.first_where(other => before.crop_at(model.brush) != other) else panic("ten")
  tab.click(paint.label)
  press_all(tab, ["right", "space", "space"])
  model.canvas.apply(Stroke { ink: :crop(paint), radius: 200, points: [model.brush] })
  none
}

// A session takes seconds, so there are a few long ones in place of many generated ones.
test "whichever saves fail, no tab's painting is lost, and nothing else is set aside" {
  set_time_limit(5m)
  var chance = random.new(each(1, 2, 3)), models = List.filled(3, TabModel {})
  tabs = [open_desert(), open_page(), open_page()]
  for tab in tabs {
    tab.click("Pause")
    tab.type("Brush width", "400")
  }

  for _ in 0..25 {
    (turn, room) = (chance.below(3), Room.all[chance.below(3)])
    set_room(tabs, room)
    before = in_hand(tabs[0]) else panic("a painting is stored")
    cleared = change(tabs[turn], edit models[turn], edit chance)
    let_it_plan()

    after = in_hand(tabs[0]) else panic("a painting is stored")
    (wanted, known) = (copy models[turn].canvas, copy models[turn].known)
    is_at_risk = before != known and before != wanted and not before.is_blank()
    is_saved = room == :plenty or (room == :only_to_replace and not is_at_risk)
    expect after == if is_saved { wanted } else { before }

    var kept = List<Painting>()
    if room == :plenty and cleared is some(own) { kept.push(own) }
    if room == :plenty and is_at_risk and not kept.has(before) { kept.push(before) }
    expect set_aside(tabs[0]) == kept

    models[turn].is_unsaved = says_unsaved(tabs[turn])
    expect models[turn].is_unsaved == (after != wanted)
    wait(6s)
    if not models[turn].is_unsaved { models[turn].known = after }
    for i, tab in tabs {
      if i != turn and after != before and not models[i].is_unsaved {
        models[i] = TabModel { canvas: after, known: after, brush: models[i].brush }
      }

      expect painted_area(tab) == "{figures.format(figures.painted_hectares(models[i].canvas))} ha"
    }
  }
}

// Page tests of the paintings that Clear and the Examples menu set aside.
import json
import test_tabs { BrowserTab, css }
import ./crop { Crop }
import ./geometry { Point }
import ./helpers { painted_box }
import ./painting { Painting, Stroke }
import ./samples { Sample }
import ./saved { SavedPainting }
import ./visitor { open_desert, open_page, open_painting, the_land }

with test_tabs

fn in_hand(tab: BrowserTab) -> Painting? {
  (try json.try_decode<SavedPainting>(try tab.stored(:local, "painting"))).unpack()
}

fn choose(tab: BrowserTab, example: Str) {
  tab.click("Examples")
  tab.click(example)
}

// The newest is at position 0.
fn bring_back(tab: BrowserTab, position: Int) {
  tab.click("Examples")
  tab.click(css(".earlier [role=menuitem]:nth-of-type({position + 1})"))
}

// One dab of the brush, in the middle of the land.
fn dab(tab: BrowserTab, paint: Crop) {
  tab.click(paint.label)
  for _ in 0..2 { tab.press_in(the_land(), "space") }
}

fn listed(tab: BrowserTab) -> List<Text> {
  tab.click("Examples")
  names = tab.texts(css(".earlier .name"))
  tab.press("escape")
  names
}

test "a painting outlasts a look at an example, and a reload" {
  mine = painted_box(:flax, 1000, 1000, 3000, 3000)
  tab = open_painting(mine)
  choose(tab, "Butterfly")
  tab.reload()
  bring_back(tab, 0)
  expect in_hand(tab) == mine
}

// What README.md says is in hand, and in the list.
data Model { canvas: Painting = Painting {}, earlier: List<Painting> = [] }

fn Model.start_from(edit self, fresh: Painting) {
  replaced = replace(edit @canvas, fresh)
  if replaced == fresh or replaced == Painting {} { return }
  if Sample.all.any(sample => sample.paint() == replaced) { return }

  @earlier = [replaced] + @earlier.filter(other => other != replaced)
  if @earlier.size > 5 {
    _ = @earlier.remove(if @earlier[5] == fresh { 4 } else { 5 })
  }
}

type Replacement = clear | example(Sample) | earlier(u8)
type Afterward = nothing | undo | reload | change_tabs

fn replace_in_both(tab: BrowserTab, edit model: Model, replacement: Replacement) {
  match replacement {
    :clear => if not model.canvas.is_blank() {
      tab.click("Clear")
      model.start_from(Painting {})
    }
    :example(sample) => {
      choose(tab, sample.label)
      model.start_from(sample.paint())
    }
    :earlier(number) => if not model.earlier.is_empty() {
      position = Int(number) % model.earlier.size
      bring_back(tab, position)
      model.start_from(copy model.earlier[position])
    }
  }
}

test "whatever replaces a painting, it can be brought back until newer ones push it out" (
  rounds: [(Crop?, Replacement, Afterward); 9],
) {
  set_time_limit(3m)
  var tab = open_desert(), other_tab = open_page(), model = Model {}
  for (paint, replacement, afterward) in rounds {
    if paint is some(chosen) {
      dab(tab, chosen)
      model.canvas.apply(Stroke { ink: :crop(chosen), radius: 600, points: [Point(6000, 4000)] })
    }

    before = copy model.canvas
    replace_in_both(tab, edit model, replacement)
    match afterward {
      :nothing => {}
      :undo => if model.canvas != before {
        tab.click("Undo")
        model.canvas = before
      }
      :reload => tab.reload()
      :change_tabs => (tab, other_tab) = (other_tab, tab)
    }

    expect in_hand(tab) == model.canvas and listed(tab).size == model.earlier.size
  }

  // With bare desert in hand, bringing one back leaves the list as it is.
  replace_in_both(tab, edit model, :clear)
  for position, expected in model.earlier {
    bring_back(tab, position)
    expect in_hand(tab) == expected
    tab.click("Undo")
  }
}

// Page tests of where the brush is, and of who may move it.
import test_tabs { BrowserTab, css, wait }
import ./studio { Tool }
import ./testing/helpers { painted_box }
import ./testing/visitor {
  click, drag, field_count, open_desert, open_painting, pixels, point_at, press_all, the_land,
}

with test_tabs

fn brush_and_stroke(tab: BrowserTab) -> List<Text?> {
  expect tab.count(css(".brush")) == 1

  [(".brush", "cx"), (".brush", "cy"), (".wet-stroke", "d")].map(
    ((part, name)) => tab.attribute(css(part), name)
  )
}

type Holder = keys | finger | mouse
type Meddling = mouse_moves | mouse_leaves | finger_taps | finger_slides_off

// A press is how a stroke by keyboard is ended, so only the mouse's moves can meddle with that.
table can_meddle(holder: Holder, meddling: Meddling) -> Bool {
  :keys  | :finger_taps or :finger_slides_off => false
  :mouse | :mouse_moves or :mouse_leaves      => false
  _      | _                                  => true
}

fn begin_stroke(tab: BrowserTab, holder: Holder) {
  point_at(tab, 2000, 2000)
  match holder {
    :keys => tab.press_in(the_land(), "space")
    :finger => tab.finger_down(the_land(), pixels(tab, 2000), pixels(tab, 2000))
    :mouse => tab.pointer_down()
  }
}

fn meddle(tab: BrowserTab, meddling: Meddling) {
  match meddling {
    :mouse_moves => point_at(tab, 9000, 6000)
    :mouse_leaves => tab.hover("Flax")
    :finger_taps | :finger_slides_off => {
      tab.finger_down(the_land(), pixels(tab, 8000), pixels(tab, 6000), finger: 2)
      if meddling == :finger_slides_off { tab.finger_move(the_land(), -20.0, 20.0, finger: 2) }
      tab.finger_up(finger: 2)
    }
  }
}

test "whatever holds a stroke, no other pointer can move the brush or take it away" {
  set_time_limit(2m)
  holder = each(Holder.all)
  tab = open_desert()
  begin_stroke(tab, holder)
  held = brush_and_stroke(tab)
  for meddling in Meddling.all {
    if not can_meddle(holder, meddling) { continue }
    meddle(tab, meddling)
    expect brush_and_stroke(tab) == held
  }
}

test "the keys leave the painting just as the mouse does, with any tool, and with Shift or without" {
  set_time_limit(3m)
  tab = open_painting(painted_box(:flax, 5000, 3000, 7000, 5000))
  tab.click("Pause")
  before = tab.stored(:local, "painting")
  for tool in Tool.all.filter(tool => tool != :look) {
    for is_straight in [false, true] {
      tab.click(tool.label)
      if is_straight { tab.key_down("shift") }
      press_all(tab, ["space", "right", "right", "down", "down"])
      if tool != :fill { tab.press("space") }
      by_keys = tab.stored(:local, "painting")
      expect by_keys != before
      click(tab, "Undo")

      drag(tab, [(6000, 4000), (6200, 4000), (6400, 4000), (6400, 4200), (6400, 4400)])
      expect tab.stored(:local, "painting") == by_keys
      click(tab, "Undo")
      if is_straight { tab.key_up("shift") }
    }
  }
}

fn the_frame() -> Text { css(".zoomable-frame") }

fn brush_is_in_view(tab: BrowserTab) -> Bool {
  (brush, frame) = (tab.bounding_box(css(".brush")), tab.bounding_box(the_frame()))
  (x, y) = (brush.x + brush.width / 2.0 - frame.x, brush.y + brush.height / 2.0 - frame.y)
  0.0 <= x <= frame.width and 0.0 <= y <= frame.height
}

test "zoomed in, the arrows don't take the brush out of sight" {
  tab = open_desert()
  tab.click("Pause")
  tab.press_in(the_frame(), "+")
  press_all(tab, ["right"; 25])
  wait(1s)
  expect brush_is_in_view(tab)
}

// The mouse rests on the land all the while, as it does after a click there.
test "wherever the view has been moved to, the keys keep the brush in it" {
  set_time_limit(3m)
  tab = open_desert()
  tab.click("Pause")
  point_at(tab, 6000, 4000)
  for key in ["+", "+"] { tab.press_in(the_frame(), key) }
  for (way, back) in [("left", "right"), ("down", "up"), ("right", "left"), ("up", "down")] {
    for _ in 0..12 { tab.press_in(the_frame(), way) }
    wait(1s)
    tab.press_in(the_land(), "space")
    expect brush_is_in_view(tab)
    for _ in 0..32 { tab.press(back) }
    wait(1s)
    expect brush_is_in_view(tab)
    tab.press("escape")
  }
}

test "every field can be pointed at by keyboard, down to the smallest" {
  set_time_limit(3m)
  tab = open_painting(painted_box(:flax, 6000, 4000, 6500, 4500))
  wait(9s)
  tab.click("Pause")
  tab.click("Look")
  expect tab.count(css(".field[d*='A50 50']")) > 0
  for key in ["+", "+"] { tab.press_in(the_frame(), key) }
  tab.focus(the_land())

  var outlines = Set<Text?>()
  for row in 0..10 {
    for key in List.filled(10, if row % 2 == 0 { "right" } else { "left" }) + ["down"] {
      tab.press(key)
      expect tab.count(css(".brush")) == 1
      if tab.count(css(".inspecting")) == 1 {
        outlines.add(tab.attribute(css(".easel > svg > path"), "d"))
      }
    }
  }

  expect outlines.size == field_count(tab)
}

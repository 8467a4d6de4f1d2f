// The painting that's being worked on, and the tool that's in hand.
import json
import storage
import extra/undo
import widgets/dialog
import widgets/toasts
import ./crop { Crop }
import ./earlier
import ./geometry { Point }
import ./painting { Painting }
import ./samples { Sample }
import ./saved { SavedPainting }
import ./sector { Arm }
import ./stroke { Ink, Stroke }

pub const narrowest_brush = 200
pub const widest_brush = 3000

pub table Tool | label: Str | hint: Str {
  brush        | "Brush"    | "Drag across the desert in broad strokes."
  circle       | "Circle"   | "Click to plant a round field, or drag for a string of them."
  fill         | "Fill"     | "Click a patch to flood it with your crop. Roads hold the flood back."
  road         | "Road"     | "Drag to lay a road, which no water will cross."
  eraser       | "Eraser"   | "Drag over crops and roads to give them back to the desert."
  look         | "Look"     | "Point at a field to read about it. Double-click to fly lower, and drag to look around."
}

const painting_key = "painting"

live kept = storage.slot(
  painting_key,
  saved.pack(Sample.sunrise.paint()),
  on.outside_change: forget_history(),
)

// The painting in hand, while storing it would wipe out another tab's.
var held_back: SavedPainting? = none

// The stored painting that this tab's latest changes began from. Any other is another tab's work.
var last_known: SavedPainting? = none

live in_hand = @held_back else @kept.value
pub live canvas = @in_hand.unpack() else Sample.sunrise.paint()

var history = undo.History<SavedPainting>.new(max_steps: 200)
pub live can_undo = @history.can_undo()
pub live can_redo = @history.can_redo()

pub var tool = Tool.brush
pub var color = Crop.alfalfa
pub var brush_meters = 1200
pub var circle_arm = Arm.m200
pub var is_mirrored = false

// The stroke that's under the pointer, which joins the painting when it's let go.
pub var stroke: Stroke? = none

// Finished strokes that the farm hasn't yet caught up with.
pub var wet_strokes: List<Stroke> = []

pub live tool_has_width = @tool is :brush | :eraser

pub fn pick_tool(picked: Tool) { @tool = picked }

pub fn pick_color(picked: Crop) {
  @color = picked
  if @tool is not :fill | :circle { @tool = :brush }
}

pub fn resize_brush(meters: Int) { @brush_meters = meters.clamp(narrowest_brush, widest_brush) }

pub fn pick_circle_arm(picked: Arm) { @circle_arm = picked }

// The switch counts as it stands when a stroke is let go, so the one in hand follows it.
pub fn set_mirrored(is_on: Bool) {
  @is_mirrored = is_on
  if edit @stroke is some(drawn) { drawn.is_mirrored = is_on }
}

// Changes whichever size the toolbox is showing.
pub fn step_size(steps: Int) {
  if @tool != :circle { return resize_brush(@brush_meters + 200 * steps) }

  // The arms are listed from the longest.
  if Arm.all.get(Int(@circle_arm) - steps) is some(next) { @circle_arm = next }
}

pub fn press(spot: Point) {
  if @tool == :fill { return flood(spot) }
  if stroke_from(spot) is some(begun) { @stroke = begun }
}

// The stroke that a press here would begin, if the tool makes strokes.
pub fn stroke_from(spot: Point) -> Stroke? {
  ink: Ink = match @tool {
    :brush => :crop(@color)
    :circle => :circles(@color, @circle_arm)
    :road => :road
    :eraser => :eraser
    :fill | :look => return none
  }

  Stroke { ink, radius: @brush_meters / 2, points: [spot], is_mirrored: @is_mirrored }
}

pub fn drag(spot: Point, is_straight: Bool) {
  if edit @stroke is some(drawn) {
    if is_straight { drawn.points.truncate(1) }
    drawn.extend_to(spot)
  }
}

pub fn release() {
  finished = @stroke.take() else return
  var changed = copy @canvas
  changed.apply(finished)
  tell_of_surprises(finished, changed)
  if changed == @canvas { return }
  @wet_strokes.append(wet_paint_of(finished))
  replace_canvas(changed)
}

// The map alone wouldn't explain a circle that's refused, or one that a road takes away.
fn tell_of_surprises(finished: Stroke, changed: Painting) {
  lost = @canvas.circles.size - changed.circles.size
  match finished.ink {
    :circles(_, arm) if lost == 0 => {
      reasons = @canvas.refusals_along(finished, arm).map(why => why.would).join(", or ")
      toasts.show("Nothing was planted. A circle there would {reasons}.", kind: :warning)
    }
    :road if lost > 0 => toasts.show(
      "That road unplanted {lost.with_noun("circle", "circles")}, by leaving no opening of the least sweep.",
      kind: :warning,
    )
    else => {}
  }
}

// A string of circles shows as a dab for each one that it plants.
fn wet_paint_of(drawn: Stroke) -> List<Stroke> {
  :circles(paint, arm) = drawn.ink else return [drawn]
  @canvas.circles_along(drawn, arm).map(planted => Stroke {
    ink: :crop(paint),
    radius: arm.meters,
    points: [planted.whole().center],
  })
}

fn flood(spot: Point) {
  var changed = copy @canvas
  on_road = if @is_mirrored {
    changed.flood_with_twin(spot, @color)
  } else {
    changed.flood(spot, @color)
  }

  if on_road is some(which) {
    toasts.show("{which.label} is on a road, so nothing was flooded there.", kind: :warning)
  }

  if changed != @canvas { replace_canvas(changed) }
}

pub fn cancel() { @stroke = none }

pub fn dry() { @wet_strokes = [] }

// Every way of starting over comes through here, so that the painting in hand isn't lost.
pub action start_from(fresh: Painting) {
  skip if running

  // The painting may change while the question is open, as from another tab, and then the answer
  // isn't about the new one.
  var given_up: Painting? = none
  loop {
    // This tab may not yet have heard of the newest painting.
    @kept.read_again()
    replaced = copy @canvas
    if replaced == fresh or earlier.set_aside(replaced, fresh) or given_up == replaced { break }
    if not await may_lose() { return }
    given_up = replaced
  }

  cancel()
  dry()
  if fresh != @canvas { replace_canvas(fresh) }
}

fn may_lose() -> Bool {
  await dialog.confirm(
    "Your browser won't keep this painting",
    detail: "Its storage is full or turned off. If you replace the painting, only Undo can bring it back, and not after a reload.",
    accept: "Replace it",
    is_destructive: true,
  )
}

fn replace_canvas(changed: Painting) {
  @history.record(@in_hand)
  save(saved.pack(changed))
}

// Every change is stored here. A tab with unsaved changes doesn't follow the others, so what's
// stored may be work that it has never seen.
fn save(version: SavedPainting) {
  if not @kept.has_failed and @held_back is none { @last_known = @kept.value }

  if set_aside_unseen(version) {
    @held_back = none
    @kept.set(version)
  } else {
    @held_back = version
    toasts.show(
      "Your changes couldn't be saved. There's no room to set aside another tab's painting.",
      kind: :error,
    )
  }
}

// Returns whether `version` can now be stored without losing another tab's painting.
fn set_aside_unseen(version: SavedPainting) -> Bool {
  text = Storage.get(:local, painting_key) else return true
  stored = json.try_decode<SavedPainting>(text) else return true
  if stored == @last_known or stored == version { return true }

  theirs = stored.unpack() else return true
  earlier.set_aside(theirs, version.unpack() else Painting {})
}

// In the middle of a stroke, that stroke is what's undone.
pub fn step_back() {
  if @stroke is not none { return cancel() }

  var version = copy @in_hand
  if @history.undo(edit version) { save(version) }
  dry()
}

pub fn step_forward() {
  var version = copy @in_hand
  if @history.redo(edit version) { save(version) }
}

// Once another tab has changed the painting, an Undo here would wipe out its work. A painting
// that's held back hasn't changed.
fn forget_history() {
  if @held_back is none { @history.clear() }
}

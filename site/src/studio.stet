// The tool and the stroke that are in hand, and what they do to the painting.
import ./crop { Crop }
import ./geometry { Point }
import ./history
import ./keeping
import ./notices
import ./painting { Painting }
import ./sector { Arm }
import ./stroke { Ink, Stroke }

pub const narrowest_brush = 200
pub const widest_brush = 3000

pub table Tool | label: Str | hint: Str {
  brush        | "Brush"    | "Drag across the desert in broad strokes."
  circle       | "Circle"   | "Click to plant a round field, or drag for a string of them."
  fill         | "Fill"     | "Click a patch to flood it with your crop. Roads hold the flood back."
  road         | "Road"     | "Drag to lay a road, which no water will cross."
  eraser       | "Eraser"   | "Drag over crops and roads to give them back to the desert."
  look         | "Look"     | "Point at a field to read about it. Double-click to fly lower, and drag to look around."
}

pub var tool = Tool.brush
pub var chosen_crop = Crop.alfalfa
pub var brush_meters = 1200
pub var circle_arm = Arm.m200
pub var is_mirrored = false

// The stroke that's under the pointer, which joins the painting when it's let go.
pub var stroke: Stroke? = none

// Finished strokes that the farm hasn't yet caught up with.
pub var wet_strokes: List<Stroke> = []

pub live tool_has_width = @tool is :brush | :eraser

pub fn pick_tool(picked: Tool) { @tool = picked }

pub fn pick_crop(picked: Crop) {
  @chosen_crop = picked
  if @tool is not :fill | :circle { @tool = :brush }
}

pub fn resize_brush(meters: Int) { @brush_meters = meters.clamp(narrowest_brush, widest_brush) }

pub fn pick_circle_arm(picked: Arm) { @circle_arm = picked }

// The switch counts as it stands when a stroke is let go, so the one in hand follows it.
pub fn set_mirrored(is_on: Bool) {
  @is_mirrored = is_on
  if edit @stroke is some(drawn) { drawn.is_mirrored = is_on }
}

// Changes whichever size the toolbox is showing.
pub fn step_size(steps: Int) {
  if @tool != :circle { return resize_brush(@brush_meters + 200 * steps) }

  // The arms are listed from the longest.
  if Arm.all.get(Int(@circle_arm) - steps) is some(next) { @circle_arm = next }
}

pub fn press(spot: Point) {
  if @tool == :fill { return flood(spot) }
  if stroke_from(spot) is some(begun) { @stroke = begun }
}

// The stroke that a press here would begin, if the tool makes strokes.
pub fn stroke_from(spot: Point) -> Stroke? {
  ink: Ink = match @tool {
    :brush => :crop(@chosen_crop)
    :circle => :circles(@chosen_crop, @circle_arm)
    :road => :road
    :eraser => :eraser
    :fill | :look => return none
  }

  Stroke { ink, radius: @brush_meters / 2, points: [spot], is_mirrored: @is_mirrored }
}

pub fn drag(spot: Point, is_straight: Bool) {
  if edit @stroke is some(drawn) {
    if is_straight { drawn.points.truncate(1) }
    drawn.extend_to(spot)
  }
}

pub fn release() {
  finished = @stroke.take() else return
  var changed = copy keeping.canvas
  changed.apply(finished)
  tell_of_surprises(finished, changed)
  if changed == keeping.canvas { return }
  @wet_strokes.append(wet_paint_of(finished))
  history.change_to(changed)
}

// The map alone wouldn't explain a circle that's refused, or one that a road takes away.
fn tell_of_surprises(finished: Stroke, changed: Painting) {
  (circles_before, circles_after) = (keeping.canvas.circles.size, changed.circles.size)
  match finished.ink {
    :circles(_, arm) => {
      has_planted = circles_after > circles_before
      if not has_planted {
        notices.nothing_planted(keeping.canvas.refusals_along(finished, arm))
      }
    }
    :road => {
      unplanted = circles_before - circles_after
      if unplanted > 0 { notices.road_unplanted(unplanted) }
    }
    :crop(_) | :eraser => {}
  }
}

// A string of circles shows as a dab for each one that it plants.
fn wet_paint_of(drawn: Stroke) -> List<Stroke> {
  :circles(paint, arm) = drawn.ink else return [drawn]
  keeping.canvas.circles_along(drawn, arm).map(planted => Stroke {
    ink: :crop(paint),
    radius: arm.meters,
    points: [planted.whole().center],
  })
}

fn flood(spot: Point) {
  var changed = copy keeping.canvas
  on_road = if @is_mirrored {
    changed.flood_with_twin(spot, @chosen_crop)
  } else {
    changed.flood(spot, @chosen_crop)
  }

  if on_road is some(which) { notices.nothing_flooded(which) }
  if changed != keeping.canvas { history.change_to(changed) }
}

pub fn cancel() { @stroke = none }

pub fn dry() { @wet_strokes = [] }

// In the middle of a stroke, that stroke is what's undone.
pub fn step_back() {
  if @stroke is not none { return cancel() }

  history.step_back()
  dry()
}

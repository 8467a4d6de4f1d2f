// The painting that's being worked on, and the tool that's in hand.
import ./crop { Crop }
import ./geometry { Point }
import ./painting { Ink, Painting, Stroke }
import ./samples { Sample }

pub table Tool | label: Str | hint: Str {
  brush        | "Brush"    | "Drag across the desert in broad strokes. Hold Shift for a straight one."
  road         | "Road"     | "Drag to lay a road, which no water will cross. Hold Shift for a straight one."
  eraser       | "Eraser"   | "Drag over crops and roads to give them back to the desert."
}

pub var canvas = Sample.sunrise.paint()
pub var tool = Tool.brush
pub var color = Crop.alfalfa
pub var brush_meters = 1200

// The stroke that's under the pointer, which joins the painting when it's let go.
pub var stroke: Stroke? = none

// Finished strokes that the farm hasn't yet caught up with.
pub var wet_strokes: List<Stroke> = []

pub live ink: Ink = match @tool {
  :brush => :crop(@color)
  :road => :road
  :eraser => :eraser
}

pub fn pick_tool(picked: Tool) { @tool = picked }

pub fn pick_color(picked: Crop) {
  @color = picked
  @tool = :brush
}

pub fn resize_brush(meters: Int) { @brush_meters = meters }

pub fn press(spot: Point) {
  @stroke = Stroke { ink: @ink, radius: @brush_meters / 2, points: [spot] }
}

pub fn drag(spot: Point, is_straight: Bool) {
  if edit @stroke is some(drawn) {
    if is_straight { drawn.points.truncate(1) }
    drawn.extend_to(spot)
  }
}

pub fn release() {
  finished = @stroke.take() else return
  var changed = @canvas
  changed.apply(finished)
  if changed == @canvas { return }
  @canvas = changed
  @wet_strokes.push(finished)
}

pub fn cancel() { @stroke = none }

pub fn dry() { @wet_strokes = [] }

pub fn start_from(take fresh: Painting) {
  cancel()
  dry()
  @canvas = fresh
}

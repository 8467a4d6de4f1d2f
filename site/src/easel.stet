// The map as something to paint on. It turns pointers and keys into strokes, and shows the brush.
import colors { Color, rgb }
import extra/zoomable { Zoom, Zoomable }
import ./farm { Field }
import ./farmland
import ./figures
import ./geometry { Point }
import ./land
import ./map { AerialView, Layer }
import ./mirror
import ./outlines { MiddleLine, PlantedRims, Preview }
import ./sector { road_half_width }
import ./shapes
import ./sight
import ./stroke { Ink, Stroke }
import ./studio

const arrow_key_meters = 200

var zoom = Zoom.new()

// Where the brush is, while it's over the land.
var aim: Point? = none

// The stroke in hand, or else the one that a click would make.
live aimed_stroke: Stroke? = if studio.stroke is none and @aim is some(spot) {
  studio.stroke_from(spot)
} else {
  studio.stroke
}

// Look and Circle have no brush to show, but the keys have no cursor either, so they get a small
// one.
var is_aimed_by_keys = false
live shows_brush = studio.tool is not :look | :circle or @is_aimed_by_keys

live inspected: Field? = if studio.tool == :look and @aim is some(spot) {
  farmland.built.fields.first_where(field => field.area.waters(spot))
} else {
  none
}

// Only the pointer that began a stroke can go on with it, so a second finger does no harm.
var painting_pointer: Int? = none

fn spot_under(event: PointerEvent) -> Point {
  // A drag may leave the land, but not so far that the arithmetic on it could overflow.
  Point(
    (event.x / event.width * F64(land.width)).round().to_int_clamped(-land.width, 2 * land.width),
    (event.y / event.height * F64(land.height)).round()
      .to_int_clamped(-land.height, 2 * land.height),
  )
}

fn aim_with(event: PointerEvent) {
  @aim = spot_under(event)
  @is_aimed_by_keys = false
}

fn is_bystander(event: PointerEvent) -> Bool {
  studio.stroke is not none and @painting_pointer != event.id
}

// The frame round the easel pans and zooms by whatever events reach it, so it hears only Look's.
fn keep_from_frame(event: PointerEvent) {
  if studio.tool != :look { event.stop_propagation() }
}

fn press(event: PointerEvent) {
  keep_from_frame(event)

  // A press ends a stroke that was begun by keyboard.
  if @painting_pointer is none { studio.release() }
  if event.button != 0 or is_bystander(event) { return }
  @painting_pointer = event.id
  aim_with(event)
  studio.press(spot_under(event))
}

fn move(event: PointerEvent) {
  if is_bystander(event) { return }
  aim_with(event)
  studio.drag(spot_under(event), event.shift)
}

// A finger leaves as soon as it's lifted, which would give no time to read about a tapped field.
fn leave(event: PointerEvent) {
  if is_bystander(event) or (event.touch and studio.tool == :look) { return }
  @aim = none
}

fn steer(event: KeyEvent) {
  if event.ctrl or event.meta or event.alt { return }

  match event.key {
    "ArrowLeft" => nudge(Point(-1, 0), event.shift)
    "ArrowRight" => nudge(Point(1, 0), event.shift)
    "ArrowUp" => nudge(Point(0, -1), event.shift)
    "ArrowDown" => nudge(Point(0, 1), event.shift)
    " " => if not event.repeat { lower_or_lift() }
    else => return
  }

  @is_aimed_by_keys = true
  event.prevent_default()
  event.stop_propagation()
}

// Between strokes, a brush that the view has left behind starts again from the view's middle.
fn aim_or_middle() -> Point {
  if @aim is some(spot) and (studio.stroke is not none or sight.shows(@zoom, spot)) { return spot }
  sight.middle(@zoom)
}

// Zoomed right in, a step is one plot, which misses no field. A stroke keeps to whole steps, since
// shorter ones would be smoothed like the shakes of a hand.
fn step_meters() -> Int {
  if studio.stroke is not none { return arrow_key_meters }
  (F64(arrow_key_meters) / @zoom.scale).round().to_int_clamped()
}

fn nudge(way: Point, is_straight: Bool) {
  moved = aim_or_middle().plus(way.times(step_meters()))
  spot = Point(moved.x.clamp(0, land.width - 1), moved.y.clamp(0, land.height - 1))
  @aim = spot
  @zoom = sight.following(@zoom, spot)
  studio.drag(spot, is_straight)
}

fn lower_or_lift() {
  if studio.stroke is not none { return studio.release() }
  @painting_pointer = none
  @aim = aim_or_middle()
  studio.press(aim_or_middle())
}

pub view Easel() {
  <Zoomable class="porthole" label="The view from the air" zoom={edit @zoom} most={4.0}>
    <Surface/>
  </Zoomable>
}

pub view Hint() {
  <p class="hint" class.inspecting={@inspected is not none} role="status">
    if @inspected is some(field) { {figures.describe(field)} } else { {studio.tool.hint} }
    if studio.tool is :brush | :circle | :road {
      <span class="wide-only">" Hold Shift for a straight one."</span>
    }
  </p>
}

view Surface() {
  <div
    class="easel"
    class.looking={studio.tool == :look}
    role="application"
    aria-label="The land"
    tabindex="0"
    on.keydown={steer(event)}
    on.blur={studio.release()}
    on.pointerdown={press(event)}
    on.pointermove={move(event)}
    on.pointerup={if not is_bystander(event) { studio.release() }}
    on.pointercancel={if not is_bystander(event) { studio.cancel() }}
    on.pointerleave={leave(event)}
    on.dblclick={keep_from_frame(event)}
  >
    <AerialView/>
    <Layer>
      for i, wet in studio.wet_strokes key i { <WetStroke stroke={wet}/> }
      if studio.stroke is some(drawn) {
        if drawn.ink is not :circles(_, _) { <WetStroke stroke={drawn}/> }
      }
      if studio.is_mirrored { <MiddleLine/> }
      if studio.tool is :circle | :eraser { <PlantedRims/> }
      if @aimed_stroke is some(aimed) and aimed.ink is :circles(paint, arm) {
        <Preview stroke={aimed} paint={paint} arm={arm}/>
      }
      if @shows_brush and @aim is some(spot) {
        <BrushOutline spot={spot}/>
        if studio.is_mirrored and studio.tool != :look { <BrushOutline spot={mirror.spot(spot)}/> }
      }
      if @inspected is some(field) {
        <path d={shapes.slice(field.area, 1.0)} stroke="white" stroke-width="20"/>
      }
    </Layer>
  </div>
}

fn color_of(ink: Ink) -> Color {
  match ink {
    :crop(chosen) | :circles(chosen, _) => chosen.color
    :road => rgb(255, 255, 255)
    :eraser => rgb(226, 198, 154)
  }
}

// A road is only a row of survey pegs until the fields have been moved out of its way.
view WetStroke(stroke: Stroke) {
  live twins = if stroke.is_mirrored { stroke.segments().map(mirror.segment) } else { [] }

  <path
    class="wet-stroke"
    d={shapes.lines(stroke.segments() + @twins)}
    stroke="{color_of(stroke.ink)}"
    stroke-width={2 * if stroke.ink == :road { road_half_width } else { stroke.radius }}
    stroke-dasharray={if stroke.ink == :road { "0 130" } else { "none" }}
    stroke-opacity="0.8"
  />
}

view BrushOutline(spot: Point) {
  live radius = if studio.tool_has_width { studio.brush_meters / 2 } else { road_half_width }

  <circle cx={spot.x} cy={spot.y} r={@radius} stroke="#0006" stroke-width="36"/>
  <circle class="brush" cx={spot.x} cy={spot.y} r={@radius} stroke="white" stroke-width="16"/>
}

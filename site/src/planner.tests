import ./figures
import ./geometry { Point }
import ./painting { Painting }
import ./stroke { Ink, Stroke }
import ./testing/helpers { circle_at, made_by, paint_box, painted_box }

test "bare desert gets no pivots" {
  expect plan(Survey { painting: Painting {} }).fields.is_empty()
}

test "a square gets one great circle, and smaller fields in its corners" {
  fields = plan(Survey { painting: painted_box(:flax, 1000, 1000, 1850, 1850) }).fields
  expect fields[0].area == Sector { center: Point(1425, 1425), arm: :m400, sweep: sector.full_turn }
  expect fields.size >= 5 and fields[1..].all(field => field.area.arm.meters <= 100)
}

const quarter_slice = Sector {
  center: Point(6025, 4025),
  arm: :m300,
  sweep: sector.Sweep { first: 12, count: 6 },
}

// Just enough lettuce for that slice, from west to north.
fn quarter_disc() -> Painting {
  var canvas = Painting {}
  center = quarter_slice.center
  for plot in land.plots_in_disc(center, 330) {
    middle = land.middle_of(plot)
    if middle.x <= center.x and middle.y <= center.y { canvas.plots[plot] = :lettuce }
  }

  canvas
}

fn areas_on(canvas: Painting) -> List<Sector> {
  plan(Survey { painting: canvas }).fields.map(field => field.area)
}

test "a quarter of a disc gets one slice" { expect areas_on(quarter_disc()) == [quarter_slice] }

// The block gives the arm a second opening, which is 90° with the first top and 105° with the
// other.
test "a slice stays when a circle blocks its arm's other opening, whether as wide or wider" {
  top = each(4000, 3900)
  var canvas = quarter_disc()
  paint_box(edit canvas, :lettuce, 6000, top, 6850, 4850)
  areas = areas_on(canvas)
  expect areas[0] == Sector { center: Point(6425, top + 425), arm: :m400, sweep: sector.full_turn }
  expect areas.has(quarter_slice)
}

test "a land that's all lettuce gets 549 fields" {
  set_time_limit(2m)
  fields = plan(Survey { painting: painted_box(:lettuce, 0, 0, land.width, land.height) }).fields
  expect fields.size == 549 and figures.format(figures.hectares(fields)) == "8,686.7"
}

// A stroke in the north-west corner, in units of 10 m.
data Scrawl { ink: Ink, radius: u8, from: (u8, u8), to: (u8, u8) }

fn over_lettuce(scrawls: [Scrawl]) -> Painting {
  strokes = scrawls.map(scrawl => {
    points = [scrawl.from, scrawl.to].map(((x, y)) => Point(x, y).times(10))
    Stroke { ink: scrawl.ink, radius: 50 + Int(scrawl.radius), points }
  })

  made_by(strokes, over: painted_box(:lettuce, 0, 0, 1500, 1300))
}

test "the longest arms go in first, and no room is left over" (
  scrawls: [Scrawl; 4],
  stops_at_colors: Bool,
  unlisted: Arm?,
) {
  set_time_limit(2m)
  arms = Arm.all.filter(arm => arm != unlisted)
  expect_well_packed(plan(Survey { painting: over_lettuce(scrawls), arms, stops_at_colors }))
}

fn expect_well_packed(planned: Farm) {
  lengths =
    planned.fields[planned.survey.painting.circles.size..].map(field => field.area.arm.meters)
  expect lengths == lengths.sorted().reversed()
  for plot in 0..land.plot_count {
    expect planned.survey.arms.all(
      arm => farm.fit(planned.survey, planned.fields, plot, arm) is none
    )
  }
}

type PlotsBack = Int where 0 <= it <= 4

test "no room is left over in a bow tie, where one pivot has two openings" (
  west: PlotsBack,
  north: PlotsBack,
) {
  set_time_limit(2m)
  var canvas = quarter_disc()
  paint_box(edit canvas, :lettuce, 6000 - 50 * west, 4000 - 50 * north, 6850, 4850)
  expect_well_packed(plan(Survey { painting: canvas }))
}

// This goes by angles, and so shares no geometry with the code. It leaves out half a degree at each
// side of a slice, since the spokes are only that near to multiples of 15°.
fn is_plainly_inside(area: Sector, spot: Point) -> Bool {
  (x, y) = (F64(spot.x - area.center.x), F64(spot.y - area.center.y))
  if x * x + y * y >= F64(area.arm.meters * area.arm.meters) { return false }

  turned = (y.atan2(x).to_degrees() - 15.0 * F64(area.sweep.first)).floor_mod(360.0)
  area.sweep.is_full() or 0.5 < turned < 15.0 * F64(area.sweep.count) - 0.5
}

test "by protractor, fields keep off each other, the roads and the border" (
  scrawls: [Scrawl; 4],
  stops_at_colors: Bool,
) {
  set_time_limit(2m)
  canvas = over_lettuce(scrawls)
  fields = plan(Survey { painting: canvas, stops_at_colors }).fields
  for y in -100..3000 by 23 {
    for x in -100..3000 by 23 {
      spot = Point(x, y)
      wettings = fields.count(field => is_plainly_inside(field.area, spot))
      if wettings == 0 { continue }
      expect wettings == 1 and land.contains(spot)
      expect not canvas.roads.any(road => road.passes_within(40, spot))
    }
  }
}

test "no room is left over in any corner of the land, for any choice of the longest arm" {
  set_time_limit(2m)
  longest = each(400, 300, 200, 150)
  var canvas = Painting {}
  for (left, top) in [(0, 0), (11_000, 0), (0, 7000), (11_000, 7000)] {
    paint_box(edit canvas, :flax, left, top, left + 1000, top + 1000)
  }

  arms = Arm.all.filter(arm => arm.meters <= longest)
  planned = plan(Survey { painting: canvas, arms })
  for plot in 0..land.plot_count {
    expect arms.all(arm => farm.fit(planned.survey, planned.fields, plot, arm) is none)
  }
}

// The paint is looked at only under the spokes, which are 105 m apart at the longest arm's tip.
test "no field reaches more than 75 m past its own paint" (
  scrawls: [Scrawl; 4],
  stops_at_colors: Bool,
) {
  set_time_limit(2m)
  canvas = over_lettuce(scrawls)
  for field in plan(Survey { painting: canvas, stops_at_colors }).fields {
    // A planted circle's rim is its only paint edge.
    if field.is_planted { continue }
    home = canvas.plots[field.plot]
    for plot in land.plots_in_disc(field.area.center, field.area.arm.meters) {
      if not is_plainly_inside(field.area, land.middle_of(plot)) { continue }
      nearby = land.plots_in_disc(land.middle_of(plot), 75).map(other => canvas.plots[other])
      expect nearby.any(paint => paint is not none and (paint == home or not stops_at_colors))
    }
  }
}

// README.md gives this as the most bare desert that has been seen in a field.
test "slanting strips that are one plot wide can leave a slice 17% bare" {
  set_time_limit(2m)
  var canvas = painted_box(:lettuce, 0, 0, land.width, land.height)
  for plot in 0..land.plot_count {
    if (plot % land.columns + plot / land.columns) % 17 == 0 { canvas.plots[plot] = none }
  }

  slice = areas_on(canvas).first_where(area => area.center == Point(11_975, 7975)) else {
    panic("the corner has no field")
  }

  var watered = 0.0, bare = 0.0
  for y in 7675..8000 {
    for x in 11_675..12_000 {
      if not slice.waters(Point(x, y)) { continue }
      watered += 1.0
      if canvas.crop_at(Point(x, y)) is none { bare += 1.0 }
    }
  }

  expect slice.arm == :m300 and (100.0 * bare / watered).round() == 17.0
}

test "a planted circle on bare desert is one whole field, at any length and with any settings" (
  arm: Arm,
  stops_at_colors: Bool,
) {
  (planted, arms) = (circle_at(6010, 4040, arm), each<List<Arm>>(Arm.all, [:m150, :m100, :m50]))
  var canvas = Painting {}
  canvas.plant(planted, :chile)
  area = Sector { center: Point(6025, 4025), arm, sweep: sector.full_turn }
  expect plan(Survey { painting: canvas, arms, stops_at_colors }).fields
    == [farm.Field { plot: planted.plot, area, crop: :chile, is_planted: true }]
}

test "amid its own crop, a planted circle keeps its short arm, and the rest is packed round it" {
  var canvas = painted_box(:flax, 1000, 1000, 1850, 1850)
  canvas.plant(circle_at(1425, 1425, :m100), :flax)
  planned = plan(Survey { painting: canvas })
  expect planned.fields[0].area == circle_at(1425, 1425, :m100).whole()
  expect planned.fields.count(field => field.is_planted) == 1 and planned.fields.size > 1
  expect_well_packed(planned)
}

test "a packed field may stand on the paint that a road cuts off from a planted circle" {
  var canvas = Painting {}
  canvas.apply(Stroke { ink: :road, radius: 0, points: [Point(5000, 4125), Point(7000, 4125)] })
  canvas.plant(circle_at(6025, 4025, :m400), :flax)
  fields = plan(Survey { painting: canvas }).fields
  expect fields[0].is_planted and fields[0].area.sweep == sector.Sweep { first: 12, count: 12 }
  expect fields.any(field => not field.is_planted and field.area.center.y > 4125)
}

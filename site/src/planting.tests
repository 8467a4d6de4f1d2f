// Holds planted circles to a slow model of README.md's rules, whatever is painted round them.
import json
import random
import ./circle { Circle }
import ./crop { Crop }
import ./geometry { Point, Segment }
import ./land
import ./painting { Painting }
import ./planner
import ./saved { SavedPainting }
import ./sector { Arm, Sector, Sweep }
import ./stroke { Ink, Stroke }
import ./survey { Survey }
import ./testing/protractor { spot_at }

// All the painting is done this near to the northwest corner.
const extent = 1500

fn meters_between(a: land.Plot, b: land.Plot) -> F64 {
  spot_at(land.middle_of(a)).meters_to(spot_at(land.middle_of(b)))
}

// The first sweep that's off the roads, trying each from the widest.
fn area_by_open_wedges(planted: Circle, roads: [Segment]) -> Sector? {
  (center, arm) = (land.middle_of(planted.plot), planted.arm)
  is_open = List.filled_by(48, wedge => {
    roads.all(
      road => Sector { center, arm, sweep: Sweep { first: wedge % 24, count: 1 } }.clears(road)
    )
  })

  least_degrees = if arm.meters >= 300 { 90 } else if arm.meters >= 150 { 180 } else { 360 }
  for count in reverse least_degrees / 15..=24 {
    for first in 0..24 {
      if not is_open[first..first + count].has(false) {
        return Sector { center, arm, sweep: Sweep { first, count } }
      }
    }
  }

  none
}

fn is_erased(planted: Circle, stroke: Stroke) -> Bool {
  var erased = stroke.segments().flat_map(segment => land.plots_along(segment, stroke.radius))
  if land.plot_at(stroke.points[0]) is some(start) {
    for y in [-50, 0, 50] {
      for x in [-50, 0, 50] {
        erased.push(land.plot_at(land.middle_of(start).plus(Point(x, y))) else continue)
      }
    }
  }

  erased.any(plot => meters_between(plot, planted.plot) <= F64(planted.arm.meters) + 0.001)
}

// `roads` are those that there are after the stroke.
fn follow(edit standing: List<Circle>, stroke: Stroke, roads: [Segment]) {
  match stroke.ink {
    :crop(_) => {}
    :eraser => standing.retain(planted => not is_erased(planted, stroke))
    :road => standing.retain(planted => area_by_open_wedges(planted, roads) is not none)
    :circles(_, arm) => for plot in stroke.planting_sites() {
      (planted, center) = (Circle { plot, arm }, land.middle_of(plot))
      is_clear = standing.all(
        other => meters_between(other.plot, plot) >= F64(other.arm.meters + arm.meters) - 0.001
      )
      if min(center.x, center.y) >= arm.meters
          and is_clear
          and area_by_open_wedges(planted, roads) is not none {
        standing.push(planted)
      }
    }
  }
}

fn draw_stroke(edit chance: random.Rng) -> Stroke {
  paint = Crop.all[chance.below(3)]
  ink: Ink = match chance.below(6) {
    0 => :crop(paint)
    1 => :eraser
    2 => :road
    else => :circles(paint, Arm.all[chance.below(Arm.all.size)])
  }

  points = List.filled_by(
    1 + chance.below(3),
    _ => Point(chance.below(extent) - 100, chance.below(extent) - 100),
  )
  Stroke { ink, radius: 100 + chance.below(100), points }
}

test "whatever is painted or set, the planted fields are those of a slow model" (
  seed: u64,
  stops_at_colors: Bool,
  longest: Arm,
) {
  set_time_limit(2m)
  var chance = random.new(seed), canvas = Painting {}, standing = List<Circle>()
  for _ in 0..8 {
    stroke = draw_stroke(edit chance)
    before = copy canvas
    canvas.apply(stroke)
    follow(edit standing, stroke, canvas.roads)
    if stroke.ink is :circles(_, arm) {
      expect before.circles_along(stroke, arm) == standing[before.circles.size..]
    }

    expect canvas.circles == standing.sorted_by(planted => planted.plot)
  }

  expect json.decode<SavedPainting>(json.encode(saved.pack(canvas))).unpack() == canvas
  arms = Arm.all.filter(arm => arm.meters <= longest.meters)
  fields = planner.plan(Survey { painting: canvas, arms, stops_at_colors }).fields
  expect fields.filter(field => field.is_planted).map(field => some(field.area))
    == canvas.circles.map(planted => area_by_open_wedges(planted, canvas.roads))
}

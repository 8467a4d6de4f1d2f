// Holds Mirror to a slow model of README.md's rules, which uses only the unmirrored tools.
import json
import random
import ./circle { Circle }
import ./crop { Crop }
import ./geometry { Point, Segment }
import ./land { Plot }
import ./painting { Painting }
import ./saved { SavedPainting }
import ./sector { Arm }
import ./stroke { Ink, Stroke }
import ./testing/helpers { plot_under }
import ./testing/protractor { Spot, meters_to_nearest, spot_at }

type Move = draw(Stroke) | fill(Point, Crop)

fn flipped(spot: Point) -> Point { Point(12_000 - spot.x, spot.y) }

fn flipped_plot(plot: Plot) -> Plot { plot_under(flipped(land.middle_of(plot))) }

fn flipped_road(road: Segment) -> Segment {
  Segment { from: flipped(road.from), to: flipped(road.to) }
}

fn turned_over(canvas: Painting) -> Painting {
  Painting {
    plots: canvas.plots[..].chunks(240).list().flat_map(row => row.reversed()),
    roads: canvas.roads.map(flipped_road),
    circles: canvas.circles
      .map(planted => Circle { ..planted, plot: flipped_plot(planted.plot) })
      .sorted_by(planted => planted.plot),
  }
}

// A piece of road is the same whichever way it was drawn.
fn has_piece(canvas: Painting, from: Point, to: Point) -> Bool {
  canvas.roads.has(Segment { from, to }) or canvas.roads.has(Segment { from: to, to: from })
}

fn expect_sides_to_match(canvas: Painting) {
  expect canvas.plots[..].chunks(240).all(row => row == row.reversed())
  expect canvas.roads.all(road => has_piece(canvas, flipped(road.from), flipped(road.to)))
  expect canvas.circles.all(planted => canvas.circles.has(Circle {
    ..planted,
    plot: flipped_plot(planted.plot),
  }))
}

// Half the spots are on a plot's side, corner or middle, where rounding could favor one side.
fn draw_spot(edit chance: random.Rng, west: Int) -> Point {
  grain = if chance.below(2) == 0 { 25 } else { 1 }
  Point(west + chance.below(1600 / grain) * grain, chance.below(1200 / grain) * grain - 100)
}

// Moves stay near `west`, or its twin, so that they run into each other.
fn draw_move(edit chance: random.Rng, west: Int) -> Move {
  paint = Crop.all[chance.below(3)]
  var points = List.filled_by(1 + chance.below(3), _ => draw_spot(edit chance, west))
  if chance.below(2) == 0 { points = points.map(flipped) }
  ink: Ink = match chance.below(8) {
    0 => return :fill(if land.contains(points[0]) { points[0] } else { Point(25, 25) }, paint)
    1 => :crop(paint)
    2 => :eraser
    3 | 4 => :road
    else => :circles(paint, Arm.all[chance.below(Arm.all.size)])
  }

  :draw(Stroke { ink, radius: 100 + 50 * chance.below(4), points })
}

fn make(edit canvas: Painting, move: Move, is_mirrored: Bool) {
  match move {
    :draw(stroke) => canvas.apply(Stroke { ..stroke, is_mirrored })
    :fill(start, paint) if is_mirrored => _ = canvas.flood_with_twin(start, paint)
    :fill(start, paint) => _ = canvas.flood(start, paint)
  }
}

fn slow_mirrored(before: Painting, move: Move) -> Painting {
  var after = copy before
  match move {
    :fill(start, paint) => {
      var ours = copy before, theirs = turned_over(before)
      _ = ours.flood(start, paint)
      _ = theirs.flood(start, paint)
      for alone in [ours, turned_over(theirs)] {
        for plot, found in alone.plots {
          if found == paint { after.plots[plot] = paint }
        }
      }
    }
    :draw(stroke) if stroke.ink is :circles(paint, arm) => for plot in stroke.planting_sites() {
      (ours, twin) = (Circle { plot, arm }, Circle { plot: flipped_plot(plot), arm })
      if ours.refusal(after.circles, after.roads) is none
          and twin.refusal(after.circles + [ours], after.roads) is none {
        after.plant(ours, paint)
        after.plant(twin, paint)
      }
    }
    :draw(stroke) if stroke.ink == :road => {
      after.apply(stroke)
      after.apply(Stroke { ..stroke, points: stroke.points.map(flipped) })

      // With Mirror off, a piece that only grazes the land may be laid on one side alone.
      after.roads.append(after.roads[before.roads.size..].map(flipped_road))
      after.circles = after.circles.filter(planted => planted.area_among(after.roads) is not none)
    }

    // The twin begins on the twin of the stroke's plot, so it's made on the land turned over.
    :draw(stroke) => for _ in 0..2 {
      after.apply(stroke)
      after = turned_over(after)
    }
  }

  after
}

// A cut is rounded, so the Eraser's roads are held to the rule's 10 m and not to the model's meter.
fn expect_erased_on_both_sides(before: [Segment], stroke: Stroke, after: [Segment]) {
  path = stroke.segments() + Stroke { ..stroke, points: stroke.points.map(flipped) }.segments()
  for spot in spots_along(before) {
    if meters_to_nearest(spot, path) > F64(stroke.radius + 10) {
      expect meters_to_nearest(spot, after) < 10.0
    }
  }

  for spot in spots_along(after) {
    expect meters_to_nearest(spot, path) > F64(stroke.radius - 10)
    expect meters_to_nearest(spot, before) < 10.0
  }
}

// Spots on the land or its edge, which cut each piece into this many parts.
fn spots_along(roads: [Segment], parts: Int = 20) -> List<Spot> {
  roads
    .flat_map(road => List.filled_by(parts + 1, gone => road.point_at(gone, parts)))
    .filter(spot => land.contains(spot) or land.contains(flipped(spot)))
    .map(spot_at)
}

test "whatever is on each side, a mirrored move does what a slow model does" (
  seed: u64,
  is_at_the_edge: Bool,
) {
  set_time_limit(2m)
  var chance = random.new(seed), canvas = Painting {}
  west = if is_at_the_edge { -200 } else { 4800 }
  for _ in 0..4 {
    make(edit canvas, draw_move(edit chance, west), false)
    (move, before) = (draw_move(edit chance, west), copy canvas)
    make(edit canvas, move, true)
    model = slow_mirrored(before, move)
    expect canvas.plots == model.plots and canvas.circles == model.circles
    if move is :draw(stroke) and stroke.ink == :eraser {
      expect_erased_on_both_sides(before.roads, stroke, canvas.roads)
    } else {
      expect canvas.roads.all(road => model.roads.has(road))
      expect model.roads.all(road => canvas.roads.has(road))
    }

    if move is :draw(stroke) and stroke.ink is :circles(_, arm) {
      promised = before.circles_along(Stroke { ..stroke, is_mirrored: true }, arm)
      expect (before.circles + promised).sorted_by(planted => planted.plot) == canvas.circles
    }
  }

  expect json.decode<SavedPainting>(json.encode(saved.pack(canvas))).unpack() == canvas
}

test "sides that match still do after any mirrored move" (seed: u64, is_at_the_edge: Bool) {
  set_time_limit(2m)
  var chance = random.new(seed), canvas = Painting {}
  for _ in 0..8 {
    make(edit canvas, draw_move(edit chance, if is_at_the_edge { -200 } else { 4800 }), true)
    expect_sides_to_match(canvas)

    // Sides that were matched by hand may have roads that were drawn the other way.
    for edit road in canvas.roads {
      if chance.below(2) == 0 { road = Segment { from: road.to, to: road.from } }
    }
  }
}

// The east road is drawn the other way, and in two strokes, so its pieces end at other spots.
fn lay_both_by_hand(edit canvas: Painting, from: Point, step: Point) {
  (middle, to) = (from.plus(step), from.plus(step.times(3)))
  for points in [[from, to], [flipped(to), flipped(middle)], [flipped(middle), flipped(from)]] {
    canvas.apply(Stroke { ink: :road, radius: 0, points })
  }
}

fn roads_are_alike(canvas: Painting, meters: F64, parts: Int = 20) -> Bool {
  spots_along(canvas.roads.map(flipped_road), parts: parts)
    .all(spot => meters_to_nearest(spot, canvas.roads) <= meters)
}

test "sides whose roads were drawn alike by hand still match after any mirrored move" (
  seed: u64,
  is_at_the_edge: Bool,
) {
  set_time_limit(2m)
  var chance = random.new(seed), canvas = Painting {}
  west = if is_at_the_edge { -200 } else { 4800 }
  for _ in 0..3 {
    step = Point(chance.below(800) - 400, chance.below(800) - 400)
    lay_both_by_hand(edit canvas, draw_spot(edit chance, west), step)
  }

  // A piece that just misses the land isn't laid, so roads at the edge may not come out alike.
  if not roads_are_alike(canvas, 3.0, parts: 300) { return }

  for _ in 0..6 {
    make(edit canvas, draw_move(edit chance, west), true)
    expect_sides_to_match(Painting { ..canvas, roads: [] })
    expect roads_are_alike(canvas, 5.0)
  }
}

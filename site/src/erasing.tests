// What the Eraser takes out of a road, and what it leaves.
import random
import test_tabs { BrowserTab }
import ./circle { Circle }
import ./geometry { Point, Segment }
import ./land
import ./mirror
import ./painting { Painting }
import ./saved
import ./sector { Arm }
import ./stroke { Stroke }
import ./testing/helpers { line, made_by, road_along }
import ./testing/protractor { Spot, meters_to_nearest, spot_at }
import ./testing/visitor { click, dab_at, in_hand, lay_road, let_it_plan, still_desert }

// The gaps in roads that all run along one line from west to east, as the map draws them.
fn gaps(tab: BrowserTab) -> List<(Int, Int)> {
  stretches = visitor.outlines(tab, ".roads")
    .split('M')
    .list()[1..]
    .map(stretch => {
      xs = stretch.split('L').list().filter_map(spot => spot.cut(' ').0.to_int()).sorted()
      (xs[0], xs[xs.size - 1])
    })
    .sorted()

  List
    .filled_by(stretches.size - 1, i => (stretches[i].1, stretches[i + 1].0))
    .filter(((west, east)) => west < east)
}

test "a dab takes out just the road under it, on one side or on both" with test_tabs {
  set_time_limit(2m)
  tab = still_desert()
  lay_road(tab, [(1000, 2000), (11_000, 2000)])
  whole = in_hand(tab)
  tab.click("Mirror")
  dab_at(tab, "Eraser", 200, 2370, 2000)
  expect gaps(tab) == [(2270, 2470), (9530, 9730)]
  click(tab, "Undo")
  expect gaps(tab) == [] and in_hand(tab) == whole
  tab.click("Mirror")
  dab_at(tab, "Eraser", 200, 2370, 2000)
  expect gaps(tab) == [(2270, 2470)]
}

test "the gaps match in roads that were drawn differently, before a reload" with test_tabs {
  set_time_limit(2m)
  tab = still_desert()
  for (from, to) in [(1000, 3000), (11_000, 10_000), (10_000, 9000)] {
    lay_road(tab, [(from, 3000), (to, 3000)])
  }

  tab.reload()
  let_it_plan()
  tab.click("Mirror")
  dab_at(tab, "Eraser", 200, 1900, 3000)
  expect gaps(tab) == [(1800, 2000), (3000, 9000), (10_000, 10_200)]
}

// Goes along the road that was drawn. Wherever the 10 m to either side are all under the Eraser,
// the road is gone. Wherever none of them is, it's still there, less than `aside` off the line.
fn expect_just_that_erased(road: Segment, stroke: Stroke, left: [Segment], aside: F64) {
  (start, stop) = (spot_at(road.from), spot_at(road.to))
  path = stroke.segments()
    + if stroke.is_mirrored { stroke.segments().map(mirror.segment) } else { [] }
  spots = List.filled_by(
    start.meters_to(stop).to_int_clamped() / 2,
    step => start.moved(2.0 * F64(step), start.bearing_of(stop)),
  )
  depths = spots.map(spot => F64(stroke.radius) - meters_to_nearest(spot, path))
  for step in 5..spots.size - 5 {
    (around, to_road) = (depths[step - 5..=step + 5], meters_to_nearest(spots[step], left))
    if around.all(depth => depth > 1.0) { expect to_road > 1.0 }
    if around.all(depth => depth < -1.0) { expect to_road < aside }
  }

  for piece in left {
    expect [piece.from, piece.to].all(end => spot_at(end).meters_to_line(start, stop) < aside)
  }
}

fn draw_spot_near_the_middle(edit chance: random.Rng) -> Point {
  Point(5000 + chance.below(2000), 1000 + chance.below(1000))
}

test "any stroke of the Eraser takes out just the stretches that pass under it" (
  seed: u64,
  is_mirrored: Bool,
) {
  set_time_limit(2m)
  var chance = random.new(seed)
  road = Segment {
    from: draw_spot_near_the_middle(edit chance),
    to: draw_spot_near_the_middle(edit chance),
  }

  points = List.filled_by(1 + chance.below(4), _ => draw_spot_near_the_middle(edit chance))
  stroke = Stroke { ink: :eraser, radius: 100 + 50 * chance.below(8), points, is_mirrored }
  var canvas = made_by([line(:road, 0, road.from, road.to)])
  canvas.apply(stroke)
  expect_just_that_erased(road, stroke, canvas.roads, 2.0)
}

// The circles stand as near to the road as they can, where the least move of it would wet it.
fn lined_with_circles(road: Segment, arm: Arm) -> Painting {
  var canvas = made_by([line(:road, 0, road.from, road.to)])
  for plot in land.plots_along(road, arm.meters + 60).sorted_by(
    plot => meters_to_nearest(spot_at(land.middle_of(plot)), [road]).to_int_clamped()
  ) {
    canvas.plant(Circle { plot, arm }, :flax)
  }

  canvas
}

fn expect_circles_to_outlast(before: Painting, road: Segment, stroke: Stroke) {
  var after = copy before
  after.apply(stroke)
  expect after.circles == before.circles.filter(planted => after.has_paint_under(planted))
  expect saved.pack(after).unpack() == after
  for planted in after.circles {
    area = planted.area_among(before.roads) else panic("it was planted")
    expect after.roads.all(piece => area.clears(piece))
  }

  expect_just_that_erased(road, stroke, after.roads, 10.0)
}

test "erasing part of a road costs no circle beside it any of its sweep" (
  seed: u64,
  is_mirrored: Bool,
) {
  set_time_limit(2m)
  var chance = random.new(seed)
  road = Segment {
    from: draw_spot_near_the_middle(edit chance),
    to: draw_spot_near_the_middle(edit chance),
  }

  before = lined_with_circles(road, [Arm.m50, :m100, :m150][chance.below(3)])
  for _ in 0..3 {
    points = [road.point_at(chance.below(1001), 1000)]
    expect_circles_to_outlast(before, road, Stroke {
      ink: :eraser,
      radius: 100,
      points,
      is_mirrored,
    })
  }
}

// Cut at the nearest meter, the first road would unplant a circle. The others have a circle as near
// as can be on each side, so that no one move of the cut will do.
test "erasing costs no circle any of its sweep, even where the circles leave no room at all" {
  (from, to, arm, spot) = each(
    (Point(3710, 3597), Point(2741, 2502), Arm.m100, Point(3359, 3200)),
    (Point(3759, 2713), Point(3354, 2560), Arm.m150, Point(3587, 2648)),
    (Point(3538, 3154), Point(3415, 3831), Arm.m400, Point(3466, 3552)),
  )
  road = Segment { from, to }
  stroke = Stroke { ink: :eraser, radius: 100, points: [spot] }
  expect_circles_to_outlast(lined_with_circles(road, arm), road, stroke)
}

test "the same dab again takes out nothing more" (gone: u8) {
  road = Segment { from: Point(1000, 1000), to: Point(2700, 1650) }
  stroke = Stroke { ink: :eraser, radius: 100, points: [road.point_at(gone, 255)] }
  var canvas = made_by([line(:road, 0, road.from, road.to)])
  canvas.apply(stroke)
  once = copy canvas
  canvas.apply(stroke)
  expect canvas == once
}

test "no stub is left off the land, where it couldn't be seen" {
  var canvas = made_by([road_along([(11_950, 500), (12_240, 500)])])
  canvas.apply(Stroke { ink: :eraser, radius: 100, points: [Point(11_950, 500)] })
  expect canvas.is_blank()
}

// Mirrored strokes whose answers were worked out by hand.
import ./circle { Refusal }
import ./geometry { Point, Segment }
import ./mirror
import ./painting { Painting }
import ./stroke { Ink, Stroke }
import ./testing/helpers {
  circle_at, eastings, made_by, paint_box, painted_box, painted_plots, road_along, stroke_along,
}

fn mirrored(ink: Ink, radius: Int, path: [(Int, Int)]) -> Stroke {
  Stroke { ..stroke_along(ink, radius, path), is_mirrored: true }
}

fn road_ends(canvas: Painting) -> List<(Int, Int)> {
  canvas.roads.map(road => (road.from.x, road.to.x))
}

test "a dab paints its plots and their twins, from either side" {
  west = made_by([mirrored(:crop(:flax), 600, [(2000, 3000)])])
  expect painted_plots(west) == 2 * 448 and west.crop_at(Point(10_000, 3000)) == :flax
  expect west == made_by([mirrored(:crop(:flax), 600, [(10_000, 3000)])])
}

test "a stroke across the middle paints an X" {
  stroke = mirrored(:crop(:flax), 200, [(5000, 2000), (7000, 4000)])
  expect painted_plots(made_by([stroke])) == 924
  expect painted_plots(made_by([Stroke { ..stroke, is_mirrored: false }])) == 492
}

test "a road is laid on both sides, but only once down the middle" {
  expect road_ends(made_by([mirrored(:road, 0, [(2000, 500), (2500, 500)])]))
    == [(2000, 2250), (2250, 2500), (10_000, 9750), (9750, 9500)]
  expect road_ends(made_by([mirrored(:road, 0, [(6000, 500), (6000, 700), (6200, 700)])]))
    == [(6000, 6000), (6000, 6200), (6000, 5800)]
}

// The west edge counts as on the land, and the east edge doesn't.
test "a road along either edge is laid along both" {
  x = each(0, 12_000)
  expect road_ends(made_by([mirrored(:road, 0, [(x, 500), (x, 700)])])).sorted()
    == [(0, 0), (12_000, 12_000)]
}

test "the eraser takes what it finds on each side, even where they differ" {
  var canvas = made_by([mirrored(:road, 0, [(0, 1000), (900, 1000)])])
  canvas.plant(circle_at(11_525, 2025, :m200), :chile)
  canvas.apply(mirrored(:eraser, 100, [(450, 0), (450, 2000)]))
  expect road_ends(canvas) == [
    (0, 300), (300, 350), (550, 600), (600, 900), (12_000, 11_700), (11_700, 11_650),
    (11_450, 11_400), (11_400, 11_100),
  ]
  expect canvas.circles.is_empty() and 0 < painted_plots(canvas) < 49
}

test "a road's twin unplants a circle that has no twin" {
  var canvas = Painting {}
  canvas.plant(circle_at(8975, 4025, :m400), :chile)
  canvas.apply(mirrored(:road, 0, [(3025, 3000), (3025, 5000)]))
  expect canvas.circles.is_empty()
}

test "a circle's twin is on the twin of its plot, even if the click is on that plot's side" {
  canvas = made_by([mirrored(:circles(:chile, :m300), 0, [(2000, 2000)])])
  expect canvas.circles == [circle_at(2025, 2025, :m300), circle_at(9975, 2025, :m300)]
  expect canvas.plots.count(paint => paint == :chile) == 226 and painted_plots(canvas) == 226
}

test "a circle may come up to the middle, but not overlap its twin" {
  expect eastings(made_by([mirrored(:circles(:flax, :m200), 0, [(5775, 2025)])])) == [5775, 6225]
  for x in [5825, 5999, 6000, 6175] {
    click = mirrored(:circles(:flax, :m200), 0, [(x, 2025)])
    expect made_by([click]).is_blank()
    expect Painting {}.refusals_along(click, :m200) == [:on_its_twin]
  }
}

test "a string across the middle passes over its own twins, and goes on beyond them" {
  drag = mirrored(:circles(:flax, :m200), 0, [(5025, 1025), (7425, 1025)])
  expect eastings(made_by([drag])) == [4625, 5025, 5425, 6575, 6975, 7375]
  expect Painting {}.circles_along(drag, :m200).map(next => next.whole().center.x)
    == [5025, 6975, 5425, 6575, 7375, 4625]
}

test "a circle isn't planted if its twin can't be" {
  var canvas = Painting {}
  canvas.plant(circle_at(9975, 2025, :m100), :chile)
  canvas.apply(road_along([(9000, 4025), (11_000, 4025)]))
  before = copy canvas
  (y, why) = each((2025, Refusal.twin_overlaps), (4025, Refusal.twin_has_no_opening))
  click = mirrored(:circles(:flax, :m200), 0, [(2025, y)])
  canvas.apply(click)
  expect canvas == before and canvas.refusals_along(click, :m200) == [why]
}

test "Fill floods the twin's patch even if the one that's clicked has that crop already" {
  var canvas = painted_box(:chile, 1000, 1000, 2000, 2000)
  paint_box(edit canvas, :flax, 10_000, 1000, 10_050, 3000)
  expect canvas.flood_with_twin(Point(1950, 1500), :chile) is none
  expect canvas.plots.count(paint => paint == :chile) == 400 + 40 and painted_plots(canvas) == 440
}

// The east road is drawn the other way, so the ends of its pieces are rounded the other way.
fn paved_by_hand(from: (Int, Int), to: (Int, Int)) -> Painting {
  made_by([road_along([from, to]), road_along([(12_000 - to.0, to.1), (12_000 - from.0, from.1)])])
}

test "a road doesn't unplant just one of two twins that stand by roads drawn alike by hand" {
  var canvas = paved_by_hand((3600, 2400), (2000, 2700))
  canvas.apply(mirrored(:circles(:flax, :m400), 0, [(2775, 2675)]))
  expect canvas.circles.size == 2
  canvas.apply(mirrored(:road, 0, [(2900, 1000), (2900, 5000)]))
  expect canvas.circles.size != 1
}

test "an eraser that only grazes roads drawn alike by hand leaves them matching" {
  var canvas = paved_by_hand((1000, 4000), (5000, 4007))
  canvas.apply(mirrored(:eraser, 1500, [(3100, each(2502..2508))]))
  for road in canvas.roads {
    for end in [road.from, road.to] {
      expect canvas.roads.any(other => other.passes_within(5, mirror.spot(end)))
    }
  }
}

test "the eraser leaves exact twins of pieces that run opposite ways" (x: u8, y: u8, gone: u8) {
  piece = Segment { from: Point(5900, 1000), to: Point(5901 + Int(x), 1000 + Int(y) / 2) }
  var canvas = Painting {
    roads: [piece, Segment { from: mirror.spot(piece.to), to: mirror.spot(piece.from) }],
  }

  canvas.apply(mirrored(:eraser, 100, [(5750 + Int(gone), 1000)]))
  ends = canvas.roads.flat_map(road => [road.from, road.to])
  expect ends.all(end => ends.has(mirror.spot(end)))
}

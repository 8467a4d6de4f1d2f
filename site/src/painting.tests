import ./testing/helpers { circle_at, eastings, line }
import ./testing/protractor { spot_at }

test "a dab paints the plots whose middles it covers" {
  var painting = Painting {}
  painting.apply(Stroke { ink: :crop(:flax), radius: 100, points: [Point(1025, 1025)] })
  expect painting.plots.count(paint => paint == :flax) == 13
  expect painting.crop_at(Point(1125, 1025)) == :flax
  expect painting.crop_at(Point(1125, 1075)) is none
}

test "a fast stroke leaves no gaps, and later paint hides earlier paint" {
  var painting = Painting {}
  painting.apply(line(:crop(:flax), 100, Point(-500, 1000), Point(13_000, 1000)))
  expect painting.plots.count(paint => paint == :flax) == 4 * 240
  painting.apply(line(:crop(:chile), 100, Point(1000, 0), Point(1000, 8000)))
  expect painting.plots.count(paint => paint == :flax) == 4 * 236
}

test "an eraser that crosses a road takes out only the stretch under it" {
  var painting = Painting {}
  painting.apply(line(:road, 0, Point(0, 1000), Point(900, 1000)))
  painting.apply(line(:eraser, 100, Point(450, 0), Point(450, 2000)))
  expect painting.roads.map(road => (road.from.x, road.to.x))
    == [(0, 300), (300, 350), (550, 600), (600, 900)]
}

test "an eraser brings back the desert" {
  var painting = Painting {}
  painting.apply(line(:crop(:flax), 300, Point(500, 500), Point(3000, 2000)))
  expect not painting.is_blank()
  painting.apply(line(:eraser, 300, Point(500, 500), Point(3000, 2000)))
  expect painting.is_blank()
}

test "no road is laid by a click, or off the land" {
  var painting = Painting {}
  painting.apply(Stroke { ink: :road, radius: 0, points: [Point(500, 500)] })
  painting.apply(line(:road, 0, Point(-100, 0), Point(-100, 5000)))
  expect painting.is_blank()
}

test "a road that only touches the west edge is laid, but its like on the east edge isn't" {
  var west = Painting {}, east = Painting {}
  west.apply(line(:road, 0, Point(-200, 1000), Point(0, 1000)))
  east.apply(line(:road, 0, Point(12_200, 1000), Point(12_000, 1000)))
  expect west.roads.size == 1 and east.is_blank()
}

test "a slow drag keeps few points, but still ends where the pointer is" {
  var stroke = Stroke { ink: :road, radius: 0, points: [Point(0, 0)] }
  for x in 1..=400 { stroke.extend_to(Point(x, 0)) }

  expect stroke.points.map(point => point.x) == [0, 150, 300, 400]
}

test "a flood stops at another color, and at a road" {
  var painting = Painting {}
  painting.apply(line(:crop(:flax), 100, Point(1000, 0), Point(1000, 8000)))
  painting.apply(line(:road, 0, Point(0, 1000), Point(1000, 2000)))
  expect painting.flood(Point(25, 25), :chile) is none
  expect painting.crop_at(Point(800, 1500)) == :chile
    and painting.crop_at(Point(1000, 500)) == :flax
  expect painting.crop_at(Point(200, 1500)) is none and painting.crop_at(Point(11_999, 0)) is none
}

// Fields keep off the roads that were laid, so a stretch that wasn't laid would get watered. The 3
// m allows for rounding both the pieces' ends and the spots that are tried.
fn expect_it_paved(from: Point, to: Point) {
  var painting = Painting {}
  painting.apply(line(:road, 0, from, to))
  for gone in 0..=200 {
    spot = Segment { from, to }.point_at(gone, 200)
    if from != to and 2 <= spot.x < 11_998 and 2 <= spot.y < 7998 {
      expect painting.roads.any(
        road => spot_at(spot).meters_to_line(spot_at(road.from), spot_at(road.to)) <= 3.0
      )
    }
  }
}

test "a road is laid wherever its stroke is on the land" (from: (i16, i16), to: (i16, i16)) {
  expect_it_paved(Point(from.0, from.1), Point(to.0, to.1))
}

test "a road is laid even if it only cuts across a corner of the land" {
  expect_it_paved(Point(-5, 200), Point(200, -5))
  expect_it_paved(Point(12_005, 200), Point(11_800, -5))
  expect_it_paved(Point(-5, 7800), Point(200, 8005))
  expect_it_paved(Point(12_005, 7800), Point(11_800, 8005))
}

test "a circle paints its plots, and one that's refused paints nothing" {
  var painting = Painting {}
  painting.plant(circle_at(6010, 4040, :m300), :chile)
  expect painting.plots.count(paint => paint == :chile) == 113
  before = copy painting
  painting.plant(circle_at(6425, 4025, :m200), :flax)
  painting.plant(circle_at(175, 4025, :m200), :flax)
  expect painting == before
}

test "the order that circles were planted in doesn't make a different painting" {
  circles = [circle_at(3025, 1025, :m50), circle_at(1025, 1025, :m400), circle_at(525, 3025, :m200)]
  var forward = Painting {}, backward = Painting {}
  for planted in circles { forward.plant(planted, :flax) }
  for planted in reverse circles { backward.plant(planted, :flax) }
  expect forward == backward and forward.circles.size == 3
}

fn string_of(arm: Arm, from: Point, to: Point) -> Stroke { line(:circles(:flax, arm), 0, from, to) }

test "a drag plants a circle at each plot where it isn't refused, starting where the drag does" {
  drag = string_of(:m200, Point(1025, 1025), Point(3025, 1025))
  var clear = Painting {}, blocked = Painting {}, backward = Painting {}
  clear.apply(drag)
  expect eastings(clear) == [1025, 1425, 1825, 2225, 2625, 3025]
  blocked.plant(circle_at(2025, 1025, :m100), :chile)
  blocked.apply(drag)
  expect eastings(blocked) == [1025, 1425, 2025, 2325, 2725]
  backward.apply(string_of(:m400, Point(1525, 1025), Point(-500, 1025)))
  expect eastings(backward) == [725, 1525]
}

test "a road unplants a circle only if it leaves no opening, and leaves its paint" {
  var painting = Painting {}
  painting.plant(circle_at(6025, 4025, :m400), :flax)
  before = copy painting
  painting.apply(line(:road, 0, Point(5000, 4325), Point(7000, 4325)))
  expect painting.circles == before.circles
  painting.apply(line(:road, 0, Point(6025, 3000), Point(6025, 5000)))
  expect painting.circles.is_empty() and painting.plots == before.plots
}

test "the eraser unplants a circle by erasing any of its plots, even one on its rim" {
  (x, erased) = each((6625, 0), (6526, 0), (6525, 1), (6475, 2))
  var painting = Painting {}
  painting.plant(circle_at(6025, 4025, :m400), :flax)
  painting.apply(Stroke { ink: :eraser, radius: 100, points: [Point(x, 4025)] })
  expect painting.plots.count(paint => paint == :flax) == 197 - erased
  expect painting.circles.is_empty() == (erased > 0)
}

test "erasing the plot that two circles share unplants both, and no other" {
  var painting = Painting {}
  painting.apply(string_of(:m200, Point(1025, 1025), Point(1825, 1025)))
  painting.apply(Stroke { ink: :eraser, radius: 10, points: [Point(1225, 1025)] })
  expect eastings(painting) == [1825]
}

test "a drag that plants nothing gives each of its reasons once" {
  var painting = Painting {}
  painting.plant(circle_at(425, 1025, :m200), :flax)
  painting.apply(line(:road, 0, Point(0, 525), Point(2000, 525)))
  drag = string_of(:m100, Point(25, 1025), Point(75, 1025))
  expect painting.refusals_along(drag, :m100) == [:off_the_land]
  expect painting.refusals_along(string_of(:m200, Point(25, 1025), Point(425, 1025)), :m200)
    == [:off_the_land, :overlap]
  expect painting.refusals_along(string_of(:m100, Point(425, 525), Point(925, 525)), :m100)
    == [:no_opening]
  expect painting.refusals_along(string_of(:m50, Point(-5, 25), Point(-5, 900)), :m50)
    == [:off_the_land]
}

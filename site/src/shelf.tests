import ./crop { Crop }
import ./geometry { Point, Segment }
import ./testing/helpers { painted_box }

fn speck(paint: Crop) -> Painting { painted_box(paint, 0, 0, 50, 50) }

fn entry(turn: Turn, paint: Crop) -> Entry? { Entry { turn, canvas: speck(paint) } }

fn full_shelf() -> Shelf {
  Shelf([
    entry(7, :flax), entry(3, :chile), entry(9, :cotton), entry(2, :clover), entry(4, :alfalfa),
  ])
}

test "a painting goes where it already is, or else in an empty place" {
  gapped = Shelf([entry(0, :flax), none, entry(1, :chile), none, none])
  expect gapped.place_for(speck(:chile), Painting {}) == 2
  expect gapped.place_for(speck(:cotton), Painting {}) == 1
}

test "a sixth takes the place of the oldest, unless that's being brought back" {
  expect full_shelf().place_for(speck(:lettuce), speck(:chile)) == 3
  expect full_shelf().place_for(speck(:lettuce), speck(:clover)) == 1
  expect full_shelf().next_turn() == 10
}

test "the list is newest first, and has no painting twice" {
  expect full_shelf().newest_first().map(listed => listed.turn) == [9, 7, 4, 3, 2]
  repeating = Shelf([entry(1, :flax), entry(1, :flax), none, entry(2, :chile), none])
  expect repeating.newest_first().map(listed => listed.canvas) == [speck(:chile), speck(:flax)]
}

test "bare desert or an example is worth keeping once it has a speck or a road of mine" (
  sample: Sample?,
) {
  plain = sample?.paint() else Painting {}
  var specked = copy plain, paved = copy plain
  specked.plots[0] = :lavender
  paved.roads.push(Segment { from: Point(0, 0), to: Point(100, 0) })
  expect not is_worth_keeping(plain) and is_worth_keeping(specked) and is_worth_keeping(paved)
}

test "an example that differs only in a planted circle is worth keeping" {
  var planted = Sample.sunrise.paint()
  planted.plant(helpers.circle_at(6025, 3525, :m100), :sunflower)
  expect planted.plots == Sample.sunrise.paint().plots and is_worth_keeping(planted)
}

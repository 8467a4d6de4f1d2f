import random
import ./sector { Wedge, spoke }
import ./testing/helpers { circle_at }

fn road(x: Int, y: Int, to_x: Int, to_y: Int) -> Segment {
  Segment { from: Point(x, y), to: Point(to_x, to_y) }
}

test "a circle's plots include those on its rim" {
  expect circle_at(6010, 4040, :m300).plots().size == 113
  expect circle_at(6010, 4040, :m50).plots().size == 5
}

test "a circle may touch another, but not overlap it" {
  others = [circle_at(2025, 2025, :m200)]
  expect circle_at(2375, 2025, :m200).refusal(others, []) == :overlap
  expect circle_at(2025, 2025, :m50).refusal(others, []) == :overlap
  expect circle_at(2425, 2025, :m200).refusal(others, []) is none
  expect circle_at(2325, 2425, :m300).refusal(others, []) is none
  expect circle_at(2275, 2775, :m400).refusal([circle_at(2025, 2025, :m400)], []) == :overlap
}

test "a circle can't reach off any side of the land" {
  for (x, y) in [(175, 4025), (11_825, 4025), (6025, 175), (6025, 7825)] {
    expect circle_at(x, y, :m200).refusal([], []) == :off_the_land
  }

  for (x, y) in [(225, 225), (11_775, 7775)] {
    expect circle_at(x, y, :m200).refusal([], []) is none
  }
}

test "a road cuts a circle, which still counts as whole" {
  (cut, roads) = (circle_at(6025, 4025, :m400), [road(5000, 4325, 7000, 4325)])
  expect cut.area_among(roads)?.sweep == Sweep { first: 10, count: 16 }
  expect circle_at(6025, 4425, :m50).refusal([], roads) is none
  expect circle_at(6025, 4425, :m50).refusal([cut], roads) == :overlap
  expect cut.refusal([], [road(6025, 3000, 6025, 5000)]) == :no_opening
  expect circle_at(6025, 4225, :m100).refusal([], roads) == :no_opening
}

test "of two openings as wide, a circle takes the one that starts sooner from the east" {
  roads = [road(5000, 4375, 7000, 4375), road(5000, 3675, 7000, 3675)]
  expect circle_at(6025, 4025, :m400).area_among(roads)?.sweep == Sweep { first: 9, count: 6 }
}

type StubSteps = Int where 1 <= it <= 9

test "a circle takes the opening that's found by trying every sweep from the widest" (
  stubs: [(Wedge, StubSteps); 3],
  arm: Arm,
) {
  planted = circle_at(2025, 2025, arm)
  var roads = List<Segment>()
  for i, (side, steps) in stubs {
    // Drawn numbers tend to be small, which would leave the roads in a heap.
    start = Point(2025, 2025).plus(spoke(7 * i + side).times(10 - steps))
    roads.push(Segment { from: start, to: start.plus(spoke(7 * i + side)) })
  }

  expect planted.area_among(roads) == area_by_every_sweep(planted, roads)
}

// This is why a mirrored road can't unplant a circle and leave its twin. The stubs are put down to
// the meter, since a check that favored one side would do so by very little.
test "among the twins of its roads, a circle's twin has as wide an opening" (seed: u64, arm: Arm) {
  var chance = random.new(seed)
  planted = circle_at(2025, 2025, arm)
  for _ in 0..20 {
    roads = List.filled_by(1 + chance.below(3), _ => {
      reach = arm.meters + 60
      (x, y) = (2025 - reach + chance.below(2 * reach), 2025 - reach + chance.below(2 * reach))
      road(x, y, x - 150 + chance.below(300), y - 150 + chance.below(300))
    })

    twins =
      roads.map(piece => road(12_000 - piece.from.x, piece.from.y, 12_000 - piece.to.x, piece.to.y))
    width = planted.area_among(roads)?.sweep.count
    expect circle_at(9975, 2025, arm).area_among(twins)?.sweep.count == width
  }
}

fn area_by_every_sweep(planted: Circle, roads: [Segment]) -> Sector? {
  meters = planted.arm.meters
  least_degrees = if meters >= 300 { 90 } else if meters >= 150 { 180 } else { 360 }
  for count in reverse least_degrees / 15..=24 {
    for first in 0..24 {
      area = Sector { ..planted.whole(), sweep: Sweep { first, count } }
      if roads.all(piece => area.clears(piece)) { return area }
    }
  }

  none
}

import ./sector { Wedge, spoke }
import ./testing/helpers { painted_box, plot_under }

fn open_farm(arms: [Arm]) -> Farm {
  Farm(Survey { painting: painted_box(:flax, 0, 0, 6000, 6000), arms })
}

fn build(edit farm: Farm, x: Int, y: Int) -> Arm? {
  farm.build_at(try land.plot_at(Point(x, y)))?.arm
}

test "a pivot gets the longest arm that its neighbors leave room for" {
  var farm = open_farm(Arm.all)
  expect build(edit farm, 3000, 3000) == :m400
  expect build(edit farm, 3800, 3000) == :m400
  expect build(edit farm, 2250, 3000) == :m300
  expect build(edit farm, 3000, 3500) == :m100
  expect build(edit farm, 3000, 2600) is none
  expect build(edit farm, 3000, 3000) is none
  expect farm.fields.size == 4
}

test "a long arm that can only sweep a slice is chosen over a short one that could turn fully" {
  var farm = open_farm(Arm.all)
  expect build(edit farm, 3000, 200) == :m400
  expect farm.fields[0].area.sweep.count == 16
}

test "only listed arms are used, in whatever order they're listed" {
  var farm = open_farm([:m150, :m300, :m150])
  expect build(edit farm, 3000, 3000) == :m300
  expect build(edit farm, 3550, 3000) == :m150

  var bare = open_farm([])
  expect build(edit bare, 3000, 3000) is none
}

test "a center has one field, though its arm has two openings" {
  var farm = Farm(Survey { painting: painted_box(:flax, 1700, 0, 2350, 4000) })
  expect build(edit farm, 2025, 2025) == :m400
  expect build(edit farm, 2025, 2025) is none
}

const pivot = Point(2025, 2025)

// What README.md says that an arm at `pivot` takes, found by trying every sweep from the widest.
fn slow_fit(ground: Survey, neighbors: [Field], arm: Arm) -> Sector? {
  is_open = List.filled_by(24, first => {
    wedge = Sector { center: pivot, arm, sweep: Sweep { first, count: 1 } }
    ground.painting.roads.all(road => wedge.clears(road))
      and [first, first + 1].all(side => is_on_flax(ground, arm, side))
  })

  least_degrees = if arm.meters >= 300 { 90 } else if arm.meters >= 150 { 180 } else { 360 }
  for count in reverse least_degrees / 15..=24 {
    for first in 0..24 {
      if (is_open + is_open)[first..first + count].has(false) { continue }
      if count < 24 and (is_open[(first + 23) % 24] or is_open[(first + count) % 24]) { continue }
      area = Sector { center: pivot, arm, sweep: Sweep { first, count } }
      if neighbors.all(neighbor => are_apart(neighbor.area, area)) { return area }
    }
  }

  none
}

fn is_on_flax(ground: Survey, arm: Arm, side: Int) -> Bool {
  spots = List.filled_by(arm.meters / 50 + 1, step => pivot.plus(spoke(side).times(step)))
  spots.all(spot => ground.painting.crop_at(spot) == :flax)
}

// Each of these lies along a spoke, that many plots from `pivot`.
type Obstacle = desert | road | neighbor
type PlotsAway = Int where 2 <= it <= 6

test "an arm takes the best of the openings that its neighbors leave it, however they lie" (
  obstacles: [(Obstacle, Wedge, PlotsAway); 4],
  turned: Wedge,
) {
  var ground = Survey { painting: painted_box(:flax, 1500, 1500, 2550, 2550) }
  var neighbors = List<Field>()
  for i, (obstacle, side, steps) in obstacles {
    // Drawn numbers tend to be small, which would leave the obstacles in a heap.
    way = spoke(turned + 7 * i + side)
    plot = plot_under(pivot.plus(way.times(steps)))
    center = land.middle_of(plot)
    match obstacle {
      :desert => ground.painting.plots[plot] = none
      :road => ground.painting.roads.push(Segment { from: center, to: center.plus(way) })
      :neighbor => neighbors.push(Field {
        plot,
        area: Sector { center, arm: :m50, sweep: sector.full_turn },
        crop: :flax,
      })
    }
  }

  for arm in Arm.all {
    expect fit(ground, neighbors, plot_under(pivot), arm) == slow_fit(ground, neighbors, arm)
  }
}

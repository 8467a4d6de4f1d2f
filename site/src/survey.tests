import ./geometry { Segment }
import ./helpers { paint_box, painted_box, plot_under }

fn square() -> Survey {
  Survey { painting: painted_box(:flax, 1000, 1000, 3000, 3000) }
}

fn sweep_at(survey: Survey, x: Int, y: Int) -> Sweep? {
  survey.widest_sector(try land.plot_at(Point(x, y)), :m400)?.sweep
}

test "an arm turns fully in the open, halfway at an edge, and a quarter in a corner" {
  expect sweep_at(square(), 2000, 2000) == full_turn
  expect sweep_at(square(), 2000, 1000) == Sweep { first: 0, count: 12 }
  expect sweep_at(square(), 1000, 2000) == Sweep { first: 18, count: 12 }
  expect sweep_at(square(), 2999, 2999) == Sweep { first: 12, count: 6 }
}

test "a shorter arm needs a wider sweep" {
  expect arms_at(1000, 1000) == [:m400, :m300]
  expect arms_at(2000, 1000) == [:m400, :m300, :m200, :m150]
  expect arms_at(2000, 2000) == Arm.all
}

fn arms_at(x: Int, y: Int) -> List<Arm> {
  plot = land.plot_at(Point(x, y)) else panic("that's off the land")
  Arm.all.filter(arm => square().widest_sector(plot, arm) is not none)
}

test "no arm stands on the desert, or on a stripe that's too thin for it" {
  expect sweep_at(square(), 999, 2000) is none
  expect sweep_at(Survey { painting: painted_box(:flax, 0, 1000, 5000, 1300) }, 2000, 1150) is none
}

test "the edge of the land stops an arm" {
  survey = Survey { painting: painted_box(:flax, 0, 0, 12_000, 8000) }
  expect sweep_at(survey, 11_999, 4000) == Sweep { first: 6, count: 12 }
}

test "a road stops an arm" {
  var survey = square()
  survey.painting.roads.push(Segment { from: Point(0, 1975), to: Point(4000, 1975) })
  expect sweep_at(survey, 2000, 2025) == Sweep { first: 0, count: 12 }
  expect sweep_at(survey, 2000, 1975) is none
}

test "another color stops an arm only if it's asked to" {
  var survey = square()
  paint_box(edit survey.painting, :chile, 1000, 1000, 3000, 2000)
  expect sweep_at(survey, 2000, 2000) == Sweep { first: 0, count: 12 }
  survey.stops_at_colors = false
  expect sweep_at(survey, 2000, 2000) == full_turn
}

test "the widest run is the one found by trying every sweep" (closed: List<sector.Wedge>) {
  var open = [true; wedges_per_turn], widest = 0
  for wedge in closed { open[wedge] = false }

  for first in 0..24 {
    var count = 0
    while count < 24 and open[(first + count) % 24] { count += 1 }
    widest = max(widest, count)
  }

  run = widest_run(open) else {
    expect widest == 0
    return
  }

  expect run.count == widest
  for wedge in run.first..run.end() { expect open[wedge % 24] }
}

const middle = Point(2025, 2025)

// The strip is one plot wide, and there's more of the arm's own paint beyond it.
test "no arm reaches across a strip of desert, or of another color" {
  (strip, stops_at_colors) = each<(Crop?, Bool)>((none, true), (none, false), (:chile, true))
  for way in [Point(1, 0), Point(0, 1), Point(-1, 0), Point(0, -1)] {
    for meters in 50..=400 by 50 {
      var survey = Survey { ..square(), stops_at_colors }
      (nearest, aside) = (middle.plus(way.times(meters)), Point(way.y, way.x).times(900))
      for plot in land.plots_along(
        Segment { from: nearest.minus(aside), to: nearest.plus(aside) },
        0,
      ) {
        survey.painting.plots[plot] = strip
      }

      for arm in Arm.all {
        area = survey.widest_sector(plot_under(middle), arm)
        expect (area is none) == (meters <= arm.meters <= 100)
        if area is some(found) {
          expect found.sweep.is_full() == (arm.meters < meters)
          expect not found.waters(nearest.plus(way.times(25)))
        }
      }
    }
  }
}

test "of two sweeps that are as wide, an arm takes the one that starts sooner from the east" {
  tall = Survey { painting: painted_box(:flax, 1700, 0, 2350, 4000) }
  expect sweep_at(tall, 2025, 2025) == Sweep { first: 3, count: 6 }
  wide = Survey { painting: painted_box(:flax, 0, 1700, 4000, 2350) }
  expect sweep_at(wide, 2025, 2025) == Sweep { first: 9, count: 6 }
}

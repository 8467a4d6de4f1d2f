import ./geometry { Segment }
import ./testing/helpers { paint_box, painted_box, plot_under }

fn square() -> Survey {
  Survey { painting: painted_box(:flax, 1000, 1000, 3000, 3000) }
}

fn sweeps_at(survey: Survey, x: Int, y: Int) -> List<Sweep> {
  survey.openings(plot_under(Point(x, y)), :m400)
}

test "an arm turns fully in the open, halfway at an edge, and a quarter in a corner" {
  expect sweeps_at(square(), 2000, 2000) == [full_turn]
  expect sweeps_at(square(), 2000, 1000) == [Sweep { first: 0, count: 12 }]
  expect sweeps_at(square(), 1000, 2000) == [Sweep { first: 18, count: 12 }]
  expect sweeps_at(square(), 2999, 2999) == [Sweep { first: 12, count: 6 }]
}

test "a shorter arm needs a wider sweep" {
  expect arms_at(1000, 1000) == [:m400, :m300]
  expect arms_at(2000, 1000) == [:m400, :m300, :m200, :m150]
  expect arms_at(2000, 2000) == Arm.all
}

fn arms_at(x: Int, y: Int) -> List<Arm> {
  plot = land.plot_at(Point(x, y)) else panic("that's off the land")
  Arm.all.filter(arm => not square().openings(plot, arm).is_empty())
}

test "no arm stands on the desert, or on a stripe that's too thin for it" {
  expect sweeps_at(square(), 999, 2000) == []
  expect sweeps_at(Survey { painting: painted_box(:flax, 0, 1000, 5000, 1300) }, 2000, 1150) == []
}

test "the edge of the land stops an arm" {
  survey = Survey { painting: painted_box(:flax, 0, 0, 12_000, 8000) }
  expect sweeps_at(survey, 11_999, 4000) == [Sweep { first: 6, count: 12 }]
}

test "a road stops an arm" {
  var survey = square()
  survey.painting.roads.push(Segment { from: Point(0, 1975), to: Point(4000, 1975) })
  expect sweeps_at(survey, 2000, 2025) == [Sweep { first: 0, count: 12 }]
  expect sweeps_at(survey, 2000, 1975) == []
}

test "another color stops an arm only if it's asked to" {
  var survey = square()
  paint_box(edit survey.painting, :chile, 1000, 1000, 3000, 2000)
  expect sweeps_at(survey, 2000, 2000) == [Sweep { first: 0, count: 12 }]
  survey.stops_at_colors = false
  expect sweeps_at(survey, 2000, 2000) == [full_turn]
}

test "the runs are those found by trying every sweep" (closed: List<Wedge>, fewest: WedgeCount) {
  var open = [true; wedges_per_turn], expected = List<Sweep>()
  for wedge in closed { open[wedge] = false }

  for first in 0..24 {
    for count in fewest..24 {
      around = List.filled_by(count + 2, i => open[(first + 23 + i) % 24])
      if around == [false] + List.filled(count, true) + [false] {
        expected.push(Sweep { first, count })
      }
    }
  }

  expect whole_runs(open, fewest) == if closed.is_empty() { [full_turn] } else { expected }
}

const middle = Point(2025, 2025)

// The strip is one plot wide, and there's more of the arm's own paint beyond it.
test "no arm reaches across a strip of desert, or of another color" {
  (strip, stops_at_colors) = each<(Crop?, Bool)>((none, true), (none, false), (:chile, true))
  for way in [Point(1, 0), Point(0, 1), Point(-1, 0), Point(0, -1)] {
    for meters in 50..=400 by 50 {
      var survey = Survey { ..square(), stops_at_colors }
      (nearest, aside) = (middle.plus(way.times(meters)), Point(way.y, way.x).times(900))
      for plot in land.plots_along(
        Segment { from: nearest.minus(aside), to: nearest.plus(aside) },
        0,
      ) {
        survey.painting.plots[plot] = strip
      }

      for arm in Arm.all {
        sweeps = survey.openings(plot_under(middle), arm)
        expect sweeps.is_empty() == (meters <= arm.meters <= 100)
        for sweep in sweeps {
          found = Sector { center: middle, arm, sweep }
          expect found.sweep.is_full() == (arm.meters < meters)
          expect not found.waters(nearest.plus(way.times(25)))
        }
      }
    }
  }
}

test "of two openings as wide, an arm prefers the one that starts sooner from the east" {
  tall = Survey { painting: painted_box(:flax, 1700, 0, 2350, 4000) }
  expect sweeps_at(tall, 2025, 2025)
    == [Sweep { first: 3, count: 6 }, Sweep { first: 15, count: 6 }]
  wide = Survey { painting: painted_box(:flax, 0, 1700, 4000, 2350) }
  expect sweeps_at(wide, 2025, 2025)
    == [Sweep { first: 9, count: 6 }, Sweep { first: 21, count: 6 }]
}

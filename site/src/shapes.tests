import ./sector { Arm }
import ./testing/helpers { painted_box }
import ./testing/protractor { fan_of }
import ./testing/tracing { traces }

const half_circle = Sector {
  center: Point(1000, 2000),
  arm: :m400,
  sweep: Sweep { first: 12, count: 12 },
}

test "a slice opens clockwise from its first side" {
  expect slice(half_circle, 0.0) == ""
  expect slice(half_circle, 0.5) == "M600 2000A400 400 0 0 1 1000 1600L1000 2000Z"
  expect slice(half_circle, 1.0)
    == "M600 2000A400 400 0 0 1 1000 1600A400 400 0 0 1 1400 2000L1000 2000Z"
}

test "a whole circle has no seam" {
  circle = Sector { center: Point(0, 0), arm: :m100, sweep: sector.full_turn }
  expect slice(circle, 1.0)
    == "M100 0A100 100 0 0 1 -50 87A100 100 0 0 1 -50 -87A100 100 0 0 1 100 0Z"
}

test "a line breaks only where its segments don't meet" {
  segments =
    [(0, 1), (1, 2), (5, 6)].map(((a, b)) => Segment { from: Point(a, 9), to: Point(b, 9) })
  expect lines(segments) == "M0 9L1 9L2 9M5 9L6 9"
}

test "a patch that reaches the east edge is closed there" {
  canvas = painted_box(:flax, 11_850, 100, 12_000, 200)
  expect patches(canvas, :flax) == "M11850 100h150v50h-150zM11850 150h150v50h-150z"
  expect patches(canvas, :chile) == ""
}

test "the arm lies along the leading edge of what it has watered" {
  expect boom(half_circle, 0.25) == "M1000 2000l-282.8 -282.8"
  expect boom(half_circle, 0.75) == "M1000 2000l282.8 -282.8"
  expect slice(half_circle, 0.75).ends_with("1283 1717L1000 2000Z")
}

fn all_sectors() -> List<Sector> {
  var found = List<Sector>()
  for arm in Arm.all {
    for first in 0..24 {
      for count in 1..=24 {
        found.push(Sector { center: Point(1025, 2025), arm, sweep: Sweep { first, count } })
      }
    }
  }

  found
}

test "every sector is drawn as far as its arm has gone, and no further" {
  share = each(0.01, 0.4, 1.0)
  for area in all_sectors() {
    fan = fan_of(area)
    expect traces(slice(area, share)) is [drawn] and drawn.fills(fan.part(0.0, share))
    expect traces(boom(area, share)) is [arm]
      and arm.corners is [pivot, tip]
      and pivot == fan.center
      and tip.meters_to(fan.tip(share)) < 0.1
  }
}

test "a sliver lies between its two shares of the sweep" (arm: Arm, sweep: Sweep, a: u8, b: u8) {
  (area, from, to) = (Sector { center: Point(25, 75), arm, sweep }, F64(a) / 255.0, F64(b) / 255.0)
  drawn = traces(sliver(area, from, to))
  expect drawn.size == if a < b { 1 } else { 0 }
  expect drawn.all(part => part.fills(fan_of(area).part(from, to)))
}

test "each 50 m of arm leaves a ring across the part that it has passed" (
  arm: Arm,
  sweep: Sweep,
  passed: u8,
) {
  (area, share) = (Sector { center: Point(25, 75), arm, sweep }, F64(passed) / 255.0)
  fan = fan_of(area).part(0.0, share)
  drawn = traces(rings(area, share))
  expect drawn.size == if passed == 0 { 0 } else { arm.meters / 50 }
  for i, ring in drawn {
    expect ring.is_inside(fan)
    expect ring.length().is_near(F64(25 + 50 * i) * fan.turn.to_radians(), 8.0)
  }
}

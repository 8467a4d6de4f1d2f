// The bare land. It's only scenery, and is the same on every visit.
import math { tau }
import random
import ./geometry { Point, Segment }
import ./land
import ./shapes

pub view Desert() {
  <filter id="sand" x="0" y="0" width="1" height="1" color-interpolation-filters="sRGB">
    <feTurbulence type="fractalNoise" baseFrequency="0.00028 0.0004" numOctaves="8" seed="11"/>
    <feColorMatrix
      result="soil"
      values="0.26 0.04 0 0 0.69  0.3 0.12 0 0 0.5  0.34 0.16 0 0 0.29  0 0 0 0 1"
    />
    <feTurbulence type="fractalNoise" baseFrequency="0.006 0.011" numOctaves="4" seed="3"/>
    <feColorMatrix values="0.2 0 0 0 0.87  0.22 0 0 0 0.86  0.22 0 0 0 0.86  0 0 0 0 1"/>
    <feBlend in2="soil" mode="multiply"/>
  </filter>
  <rect width={land.width} height={land.height} fill="#d3b285" filter="url(#sand)"/>
  <Creeks/>
  <path d={scrub(1)} stroke="#6b6340" stroke-opacity="0.4" stroke-width="16"/>
  <path d={scrub(2)} stroke="#6b6340" stroke-opacity="0.25" stroke-width="26"/>
}

view Creeks() {
  live beds = creek_beds()

  <path d={@beds} stroke="#8a6238" stroke-opacity="0.07" stroke-width="130"/>
  <path
    d={@beds}
    stroke="#7a5530"
    stroke-opacity="0.2"
    stroke-width="26"
    transform="translate(-9 -12)"
  />
  <path d={@beds} stroke="#ecd7b0" stroke-opacity="0.55" stroke-width="22"/>
}

fn creek_beds() -> Text {
  var chance = random.new(4), beds = List<Segment>()
  wander(edit chance, edit beds, Point(-100, 3300), -0.3, 70)
  wander(edit chance, edit beds, Point(land.width + 100, 2100), 2.9, 60)
  wander(edit chance, edit beds, Point(5200, land.height + 100), -1.5, 40)
  shapes.lines(beds)
}

// Follows a dry creek upstream, where it forks into shorter and shorter branches.
fn wander(
  edit chance: random.Rng,
  edit beds: List<Segment>,
  mouth: Point,
  heading: F64,
  steps: Int,
) {
  var here = mouth, bend = 0.0
  for left in reverse 0..steps {
    bend = 0.7 * bend + 1.1 * (chance.float() - 0.5)
    next = shapes.toward(here, 80, heading + bend)
    beds.push(Segment { from: here, to: next })
    here = next
    if left > 6 and chance.below(8) == 0 {
      wander(
        edit chance,
        edit beds,
        here,
        heading + if left % 2 == 0 { 0.8 } else { -0.8 },
        left / 2,
      )
    }
  }
}

// Bushes grow in loose clumps. Each is a line of no length, which is drawn as a dot.
fn scrub(seed: u64) -> Text {
  var chance = random.new(seed), bushes = List<Segment>()
  for _ in 0..40 {
    clump = Point(chance.below(land.width), chance.below(land.height))
    for _ in 0..24 {
      bush = shapes.toward(clump, chance.below(800), tau * chance.float())
      bushes.push(Segment { from: bush, to: bush })
    }
  }

  shapes.lines(bushes)
}

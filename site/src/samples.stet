// Paintings to start from. They're described in kilometers, on land that's 12 wide and 8 high.
import math { pi }
import random
import ./crop { Crop }
import ./geometry { Point }
import ./land
import ./painting { Painting }
import ./stroke { Ink, Stroke }

pub table Sample | label: Str {
  sunrise        | "Sunrise"
  butterfly      | "Butterfly"
  cactus         | "Saguaro"
  plains         | "High Plains"
}

pub fn Sample.paint(self) -> Painting {
  var canvas = Painting {}
  match self {
    :sunrise => paint_sunrise(edit canvas)
    :butterfly => paint_butterfly(edit canvas)
    :cactus => paint_cactus(edit canvas)
    :plains => paint_plains(edit canvas)
  }

  canvas
}

fn paint_sunrise(edit canvas: Painting) {
  for ray in 0..7 {
    angle = pi * (0.08 + 0.14 * F64(ray))
    (across, up) = (angle.cos(), angle.sin())
    paint: Crop = if ray % 2 == 0 { :marigold } else { :chile }
    draw(edit canvas, :crop(paint), 0.44, [
      (6.0 + 2.65 * across, 4.5 - 2.65 * up),
      (6.0 + 5.0 * across, 4.5 - 3.9 * up),
    ])
  }

  fill(edit canvas, :sunflower, (x, y) => (x - 6.0).hypot(y - 4.5) < 2.0)
  fill(edit canvas, :lettuce, (x, y) => y > 4.9 - 0.55 * (x * 0.6 + 0.9).sin())
  fill(edit canvas, :alfalfa, (x, y) => y > 6.2 + 0.5 * (x * 0.55 + 0.2).sin())
  fill(edit canvas, :flax, (x, y) => ((x - 2.2) / 3.6).hypot((y - 8.1) / 1.3) < 1.0)
  draw(edit canvas, :road, 0.0, List.filled_by(25, i => {
    along = F64(i) / 24.0
    (6.0 + 3.6 * along + 0.9 * (along * 2.0 * pi).sin(), 5.45 + 2.6 * along)
  }))
}

fn paint_butterfly(edit canvas: Painting) {
  for side in [-1.0, 1.0] {
    upper = [(6.0 + 1.5 * side, 3.2), (6.0 + 3.3 * side, 2.1)]
    lower = [(6.0 + 1.3 * side, 5.2), (6.0 + 2.3 * side, 6.1)]
    draw(edit canvas, :crop(:lavender), 1.45, lower)
    draw(edit canvas, :crop(:flax), 1.7, upper)
    draw(edit canvas, :crop(:clover), 0.66, lower[1..])
    draw(edit canvas, :crop(:cotton), 0.66, upper[1..])
    draw(edit canvas, :crop(:sunflower), 0.46, upper[..1])
    draw(edit canvas, :road, 0.0, [(6.0, 2.0), (6.0 + 0.3 * side, 1.1), (6.0 + 0.8 * side, 0.5)])
  }

  draw(edit canvas, :crop(:sorghum), 0.45, [(6.025, 2.5), (6.025, 6.5)])
}

fn paint_cactus(edit canvas: Painting) {
  draw(edit canvas, :crop(:marigold), 1.5, [(9.4, 2.1)])
  draw(edit canvas, :crop(:sunflower), 0.66, [(9.4, 2.1)])
  draw(edit canvas, :crop(:lettuce), 0.45, [(2.225, 2.4), (2.225, 4.2), (2.9, 4.825), (4.2, 4.825)])
  draw(edit canvas, :crop(:lettuce), 0.45, [(6.225, 1.8), (6.225, 3.3), (5.6, 3.925), (4.2, 3.925)])
  draw(edit canvas, :crop(:alfalfa), 0.65, [(4.225, 1.4), (4.225, 7.4)])
  for top in [(2.225, 1.75), (4.225, 0.55), (6.225, 1.15)] {
    draw(edit canvas, :crop(:clover), 0.36, [top])
  }

  fill(edit canvas, :chile, (x, y) => y > 6.75 + 0.35 * (x * 0.6 - 1.2).sin())
}

// Each square holds one circle, and a road runs round every four of them, as in western Kansas.
fn paint_plains(edit canvas: Painting) {
  side = 0.9
  choices: List<Crop?> = [
    :alfalfa, :alfalfa, :alfalfa, :lettuce, :lettuce, :lettuce, :sunflower, :sunflower, :sorghum,
    none,
  ]
  var chance = random.new(7)
  squares = List.filled_by(9, _ => List.filled_by(14, _ => choices[chance.below(choices.size)]))
  fill_by(
    edit canvas,
    (x, y) => squares[(y / side).to_int_clamped()][((x + 0.3) / side).to_int_clamped()],
  )

  for x in [1.5, 3.3, 5.1, 6.9, 8.7, 10.5] { draw(edit canvas, :road, 0.0, [(x, 0.0), (x, 8.0)]) }

  for y in [1.8, 3.6, 5.4, 7.2] { draw(edit canvas, :road, 0.0, [(0.0, y), (12.0, y)]) }
}

fn draw(edit canvas: Painting, ink: Ink, radius: F64, path: [(F64, F64)]) {
  points = path.map(((x, y)) => Point(meters(x), meters(y)))
  canvas.apply(Stroke { ink, radius: meters(radius), points })
}

fn meters(kilometers: F64) -> Int { (kilometers * 1000.0).round().to_int_clamped() }

fn fill(edit canvas: Painting, paint: Crop, is_inside: fn(F64, F64) -> Bool) {
  fill_by(edit canvas, (x, y) => if is_inside(x, y) { some(paint) } else { none })
}

fn fill_by(edit canvas: Painting, crop_at: fn(F64, F64) -> Crop?) {
  for plot in 0..land.plot_count {
    middle = land.middle_of(plot)
    canvas.plots[plot] = crop_at(F64(middle.x) / 1000.0, F64(middle.y) / 1000.0) else continue
  }
}

// Reads SVG back into shapes that can be measured.
import ./protractor { Fan, Spot }

// An arc's ends are rounded to the meter, which can move its middle by a little more than that.
pub const rounding = 2.0

// One unbroken part of a path. `corners` are where its commands end, and `spots` lie all along it.
pub data Trace { corners: List<Spot>, spots: List<Spot> }

pub fn traces(path: Str) -> List<Trace> {
  var found = List<Trace>()
  for (letter, numbers) in commands(path) {
    if letter == 'M' and numbers is [x, y] {
      found.push(Trace { corners: [Spot { x, y }], spots: [Spot { x, y }] })
    } else {
      found[found.size - 1].follow(letter, numbers)
    }
  }

  found
}

fn commands(path: Str) -> List<(u8, List<F64>)> {
  var found = List<(u8, List<F64>)>(), start = 0
  for end in 1..=path.size {
    if end < path.size and path[end] is not 'A'..='Z' | 'a'..='z' { continue }
    words = path[start + 1..end].words().list()
    found.push((path[start], words.map(word => word.to_float() else panic("that's not a number"))))
    start = end
  }

  found
}

fn Trace.follow(edit self, letter: u8, numbers: [F64]) {
  here = @corners[@corners.size - 1]
  end = match (letter, numbers) {
    ('L', [x, y]) | ('A', [_, _, _, _, _, x, y]) => Spot { x, y }
    ('l', [x, y]) => Spot { x: here.x + x, y: here.y + y }
    ('Z', []) => @corners[0]
    else => panic("that command isn't one that the tests can follow")
  }

  @spots.append(if letter == 'A' { along_arc(here, end, numbers) } else { along_line(here, end) })
  @corners.push(end)
}

fn along_line(from: Spot, to: Spot) -> List<Spot> {
  List.filled_by(
    8,
    step => from.moved(from.meters_to(to) * F64(step + 1) / 8.0, from.bearing_of(to)),
  )
}

// As a browser does, this finds the center from the two ends, the radius and the flags.
fn along_arc(from: Spot, to: Spot, numbers: [F64]) -> List<Spot> {
  expect numbers[0] == numbers[1]
  if from == to { return [] }

  radius = max(numbers[0], from.meters_to(to) / 2.0)
  small_turn = 2.0 * (from.meters_to(to) / 2.0 / radius).asin().to_degrees()
  side = if numbers[4] == 1.0 { 1.0 } else { -1.0 }
  turn = side * if numbers[3] == 1.0 { 360.0 - small_turn } else { small_turn }
  center = from.moved(radius, from.bearing_of(to) + side * 90.0 - turn / 2.0)
  List.filled_by(
    32,
    step => center.moved(radius, center.bearing_of(from) + turn * F64(step + 1) / 32.0),
  )
}

pub fn Trace.is_inside(self, fan: Fan) -> Bool {
  @spots.all(spot => fan.meters_to(spot) <= rounding)
}

pub fn Trace.fills(self, fan: Fan) -> Bool {
  rim = fan.radius * fan.turn.to_radians()
  @is_inside(fan) and @area().is_near(rim * fan.radius / 2.0, rim + 2.0 * fan.radius)
}

pub fn Trace.length(self) -> F64 {
  var meters = 0.0
  for i in 1..@spots.size { meters += @spots[i - 1].meters_to(@spots[i]) }
  meters
}

fn Trace.area(self) -> F64 {
  var twice = 0.0
  for i, spot in @spots {
    next = @spots[(i + 1) % @spots.size]
    twice += spot.x * next.y - next.x * spot.y
  }

  twice / 2.0
}

test "a quarter circle is read back as one, unless its arc bends the wrong way or goes the long way" {
  quarter = Fan { center: Spot { x: 0.0, y: 0.0 }, radius: 100.0, start: 0.0, turn: 90.0 }
  expect traces("M100 0A100 100 0 0 1 0 100L0 0Z")[0].fills(quarter)
  expect not traces("M100 0A100 100 0 {each("0 0", "1 0", "1 1")} 0 100L0 0Z")[0].fills(quarter)
}

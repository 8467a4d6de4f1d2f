// The circle or pie slice that one sprinkler arm waters, and the checks that keep it off roads and
// off its neighbors. proofs/spacing.stet proves that those checks are enough, and proofs/room.stet
// that they don't refuse too much.
import ./geometry { Point, Segment, cross, distance_squared, separates }
import ./proofs/room
import ./proofs/spacing

// These are the only arms that there are, from the longest to the shortest. A short arm isn't worth
// building for a thin slice, so each has to be able to sweep `fewest_wedges`, out of a turn's 24.
pub table Arm | meters: Int | fewest_wedges: WedgeCount {
  m400        | 400         | 6
  m300        | 300         | 6
  m200        | 200         | 12
  m150        | 150         | 12
  m100        | 100         | 24
  m50         | 50          | 24
}

// No water falls within this many meters of the middle of a road.
pub const road_half_width = 40

// A turn is divided into wedges of about 15°, which are numbered clockwise from the east.
pub const wedges_per_turn = 24

pub type Wedge = Int where 0 <= it < wedges_per_turn
pub type WedgeCount = Int where 1 <= it <= wedges_per_turn

// The side at which each wedge begins. Each spoke is a shade longer than `spoke_meters`, so that
// the triangle between two of them holds the whole wedge, curved rim and all.
const spoke_meters = 50

const spokes = [
  Point(51, 0), Point(49, 13), Point(44, 25), Point(36, 36), Point(25, 44), Point(13, 49),
  Point(0, 51), Point(-13, 49), Point(-25, 44), Point(-36, 36), Point(-44, 25), Point(-49, 13),
  Point(-51, 0), Point(-49, -13), Point(-44, -25), Point(-36, -36), Point(-25, -44),
  Point(-13, -49), Point(0, -51), Point(13, -49), Point(25, -44), Point(36, -36), Point(44, -25),
  Point(49, -13),
]

// The numbers go on round, so spoke 24 is spoke 0.
pub fn spoke(number: Int) -> Point { spokes[number.floor_mod(wedges_per_turn)] }

// The wedges that an arm turns through: `count` of them, clockwise from `first`.
pub data Sweep { first: Wedge, count: WedgeCount }

pub const full_turn = Sweep { first: 0, count: wedges_per_turn }

pub fn Sweep.is_full(self) -> Bool { @count == wedges_per_turn }

// The number of the spoke at which the sweep stops.
pub fn Sweep.end(self) -> Int { @first + @count }

pub data Sector { center: Point, arm: Arm, sweep: Sweep }

// Whether water falls on this spot. The rim itself is dry, so two circles may touch.
pub spec fn is_watered(area: Sector, spot: Point) -> Bool {
  any wedge in area.sweep.first..area.sweep.end() { is_in_wedge(area, wedge, spot) }
}

pub spec fn is_in_circle(area: Sector, spot: Point) -> Bool {
  (x, y) = (spot.x - area.center.x, spot.y - area.center.y)
  x * x + y * y < area.arm.meters * area.arm.meters
}

pub spec fn is_in_wedge(area: Sector, wedge: Int, spot: Point) -> Bool {
  require 0 <= wedge < 48

  (x, y) = (spot.x - area.center.x, spot.y - area.center.y)
  (start, stop) = (spoke(wedge), spoke(wedge + 1))
  is_in_circle(area, spot) and start.x * y - start.y * x >= 0 and x * stop.y - y * stop.x >= 0
}

pub proof fn circle_is_in_its_square(area: Sector, spot: Point) {
  require is_in_circle(area, spot)
  claim (spot.x - area.center.x).abs() <= area.arm.meters
  claim (spot.y - area.center.y).abs() <= area.arm.meters
}

pub fn Sector.waters(self, spot: Point) -> Bool {
  claim result == is_watered(self, spot)

  if distance_squared(spot, @center) >= @arm.meters * @arm.meters { return false }

  offset = spot.minus(@center)
  for wedge in @sweep.first..@sweep.end() {
    if cross(spoke(wedge), offset) >= 0 and cross(offset, spoke(wedge + 1)) >= 0 { return true }
  }

  false
}

// The corners of the triangle that holds one wedge, in clockwise order.
pub fn Sector.triangle(self, wedge: Int) -> [Point; 3] {
  scale = @arm.meters / spoke_meters
  [@center, @center.plus(spoke(wedge).times(scale)), @center.plus(spoke(wedge + 1).times(scale))]
}

pub fn circles_are_apart(a: Sector, b: Sector) -> Bool {
  reach = a.arm.meters + b.arm.meters
  distance_squared(a.center, b.center) >= reach * reach
}

// Two slices can be apart though their circles aren't, as when they stand back to back.
pub fn are_apart(a: Sector, b: Sector) -> Bool {
  claim if room.leave_room(a, b) { result }
  claim if result and not circles_are_apart(a, b) {
    every i in a.sweep.first..a.sweep.end() {
      every j in b.sweep.first..b.sweep.end() { spacing.have_a_strip_between(a, i, b, j) }
    }
  }

  if circles_are_apart(a, b) { return true }
  if a.sweep.is_full() and b.sweep.is_full() { return false }

  for i in a.sweep.first..a.sweep.end() {
    ours = a.triangle(i)
    for j in b.sweep.first..b.sweep.end() {
      theirs = b.triangle(j)
      if not (is_beyond_a_side(ours, 0, theirs) or is_beyond_a_side(theirs, 0, ours)) {
        proof room.parted_wedges_pass(a, i, b, j)
        return false
      }

      // Saying this of each pair keeps the proof quick.
      prove spacing.have_a_strip_between(a, i, b, j)
    }
  }

  true
}

pub fn is_beyond_a_side(triangle: [Point; 3], gap: Int, corners: [Point]) -> Bool {
  [a, b, c] = triangle
  separates(Segment { from: a, to: b }.normal(), gap, triangle, corners)
    or separates(Segment { from: b, to: c }.normal(), gap, triangle, corners)
    or separates(Segment { from: c, to: a }.normal(), gap, triangle, corners)
}

// A quick test that settles most roads: the whole circle is off to one side of this one.
pub fn Sector.is_far_from(self, road: Segment) -> Bool {
  reach = @arm.meters + road_half_width
  @center.x + reach < min(road.from.x, road.to.x)
    or @center.x - reach > max(road.from.x, road.to.x)
    or @center.y + reach < min(road.from.y, road.to.y)
    or @center.y - reach > max(road.from.y, road.to.y)
}

pub fn Sector.clears(self, road: Segment) -> Bool {
  if @is_far_from(road) { return true }

  for wedge in @sweep.first..@sweep.end() {
    if not triangle_clears(@triangle(wedge), road) { return false }
  }

  true
}

// The widest gap is along a side of one shape, or else between a corner of each.
pub fn triangle_clears(triangle: [Point; 3], road: Segment) -> Bool {
  ends = [road.from, road.to]

  // Doubling an axis keeps its length from being rounded up, by 41% for the shortest road.
  separates(road.normal().times(2), road_half_width, triangle, ends)
    or separates(road.normal().times(-2), road_half_width, triangle, ends)
    or is_beyond_a_side(triangle, road_half_width, ends)
    or is_beyond_a_corner(triangle, road_half_width, ends)
}

pub fn is_beyond_a_corner(triangle: [Point; 3], gap: Int, ends: [Point]) -> Bool {
  for corner in triangle {
    for end in ends {
      if separates(end.minus(corner), gap, triangle, ends) { return true }
    }
  }

  false
}

// Proves that the checks in sector.stet are enough: that sectors which pass them never water the
// same spot, or a spot on a road. Nothing in this file runs.
import ../geometry { Point, Segment, Strip, along, is_at_most, lies_between }
import ../sector {
  Sector, are_apart, circles_are_apart, is_in_circle, is_in_wedge, is_watered, road_half_width,
  spoke, triangle_clears,
}

// A place along a segment, which is `gone` parts from its start and has `left` parts to go.
pub data Share { gone: u32, left: u32 } where gone > 0 or left > 0

// Whether the spot is within half a road's width of that place on its middle line. All lengths are
// multiplied by the number of parts, to keep them whole.
pub spec fn is_on_road(road: Segment, share: Share, spot: Point) -> Bool {
  parts = Int(share.gone) + share.left
  x = road.from.x * share.left + road.to.x * share.gone - spot.x * parts
  y = road.from.y * share.left + road.to.y * share.gone - spot.y * parts
  x * x + y * y <= (road_half_width * parts) * (road_half_width * parts)
}

pub spec fn have_a_strip_between(a: Sector, i: Int, b: Sector, j: Int) -> Bool {
  require 0 <= i < 48 and 0 <= j < 48

  a.triangle(i) returns _ and b.triangle(j) returns _ and any strip: Strip {
    lies_between(strip, 0, a.triangle(i), b.triangle(j))
      or lies_between(strip, 0, b.triangle(j), a.triangle(i))
  }
}

pub proof fn no_spot_is_shared(a: Sector, b: Sector, spot: Point) {
  require are_apart(a, b)
  claim not (is_watered(a, spot) and is_watered(b, spot))

  if is_in_circle(a, spot) and is_in_circle(b, spot) {
    circles_meet(a, b, spot)
    prove every i in a.sweep.first..a.sweep.end() {
      every j in b.sweep.first..b.sweep.end() {
        not (is_in_wedge(a, i, spot) and is_in_wedge(b, j, spot))
      }
    } by {
      if is_in_wedge(a, i, spot) and is_in_wedge(b, j, spot) {
        wedges_meet(a, i, b, j, spot)
        wedges_meet(b, j, a, i, spot)
        prove not have_a_strip_between(a, i, b, j)
      }
    }
  }
}

pub proof fn road_stays_dry(area: Sector, road: Segment, share: Share, spot: Point) {
  require area.clears(road) and is_on_road(road, share, spot)
  claim not is_watered(area, spot)

  if is_in_circle(area, spot) {
    circle_meets_road(area, road, share, spot)
    prove every wedge in area.sweep.first..area.sweep.end() {
      not is_in_wedge(area, wedge, spot)
    } by {
      if is_in_wedge(area, wedge, spot) { wedge_meets_road(area, wedge, road, share, spot) }
    }
  }
}

proof fn circles_meet(a: Sector, b: Sector, spot: Point) {
  require is_in_circle(a, spot) and is_in_circle(b, spot)
  claim not circles_are_apart(a, b)

  dot_is_bounded(
    spot.x - a.center.x,
    spot.y - a.center.y,
    a.arm.meters,
    b.center.x - spot.x,
    b.center.y - spot.y,
    b.arm.meters,
  )
}

proof fn wedges_meet(a: Sector, i: Int, b: Sector, j: Int, spot: Point) {
  require 0 <= i < 48 and is_in_wedge(a, i, spot)
  require 0 <= j < 48 and is_in_wedge(b, j, spot)
  claim every strip: Strip { not lies_between(strip, 0, a.triangle(i), b.triangle(j)) } by {
    wedge_is_in_triangle(a, i, spot, strip.axis)
    wedge_is_in_triangle(b, j, spot, strip.axis)
  }
}

proof fn circle_meets_road(area: Sector, road: Segment, share: Share, spot: Point) {
  require is_in_circle(area, spot) and is_on_road(road, share, spot)
  claim not area.is_far_from(road)

  road_is_near_its_ends(road, share, spot, Point(1, 0), 1)
  road_is_near_its_ends(road, share, spot, Point(-1, 0), 1)
  road_is_near_its_ends(road, share, spot, Point(0, 1), 1)
  road_is_near_its_ends(road, share, spot, Point(0, -1), 1)
  sector.circle_is_in_its_square(area, spot)
}

proof fn wedge_meets_road(area: Sector, wedge: Int, road: Segment, share: Share, spot: Point) {
  require 0 <= wedge < 48 and is_in_wedge(area, wedge, spot)
  require is_on_road(road, share, spot)
  claim every strip: Strip {
    not lies_between(strip, road_half_width, area.triangle(wedge), [road.from, road.to])
  } by {
    wedge_is_in_triangle(area, wedge, spot, strip.axis)
    if is_at_most(strip.axis, strip.length) {
      road_is_near_its_ends(road, share, spot, strip.axis, strip.length)
    }
  }
}

// How far behind both ends of the road the spot is, along the axis.
spec fn overhang(road: Segment, axis: Point, spot: Point) -> Int {
  min(along(axis, road.from), along(axis, road.to)) - along(axis, spot)
}

// Whether the spot lies between the triangle's corners, along the axis.
spec fn spans(triangle: [Point; 3], axis: Point, spot: Point) -> Bool {
  (a, b, c) = (along(axis, triangle[0]), along(axis, triangle[1]), along(axis, triangle[2]))
  min(a, min(b, c)) <= along(axis, spot) <= max(a, max(b, c))
}

// In no direction does a road stick out past both its ends by more than half its width.
proof fn road_is_near_its_ends(road: Segment, share: Share, spot: Point, axis: Point, length: Int) {
  require is_on_road(road, share, spot)
  require is_at_most(axis, length)
  claim overhang(road, axis, spot) <= road_half_width * length

  parts = Int(share.gone) + share.left
  x = road.from.x * share.left + road.to.x * share.gone - spot.x * parts
  y = road.from.y * share.left + road.to.y * share.gone - spot.y * parts
  least = min(along(axis, road.from), along(axis, road.to))
  dot_is_bounded(axis.x, axis.y, length, x, y, road_half_width * parts)

  // A blend of the two ends is no further back than the hindmost of them.
  mul_monotonic(least, along(axis, road.from), share.left)
  mul_monotonic(least, along(axis, road.to), share.gone)
}

// In no direction does a wedge stick out past the corners of its triangle.
proof fn wedge_is_in_triangle(area: Sector, wedge: Int, spot: Point, axis: Point) {
  require 0 <= wedge < 48 and is_in_wedge(area, wedge, spot)

  claim spans(area.triangle(wedge), axis, spot)

  corners = area.triangle(wedge)
  (a, b, c) = (along(axis, corners[0]), along(axis, corners[1]), along(axis, corners[2]))
  (x, y, scale) = (spot.x - area.center.x, spot.y - area.center.y, area.arm.meters / 50)
  (start, stop) = (spoke(wedge), spoke(wedge + 1))

  // This is where the table of spokes is checked, a pair at a time.
  prove holds_the_rim(start, stop) by { cases wedge }
  wedge_is_bounded(x, y, start, stop, scale, axis.x, axis.y, max(a, max(b, c)) - a)
  wedge_is_bounded(x, y, start, stop, scale, -axis.x, -axis.y, a - min(a, min(b, c)))
}

// Whether `v` is clockwise of `u`, and the line through their tips stays 50 m from the center.
spec fn holds_the_rim(u: Point, v: Point) -> Bool {
  spread = u.x * v.y - u.y * v.x
  spread > 0 and 2500 * ((v.x - u.x) * (v.x - u.x) + (v.y - u.y) * (v.y - u.y)) <= spread * spread
}

// A point (x, y) of the wedge between spokes `u` and `v` is a blend of its triangle's corners, so
// it goes no further along (ax, ay) than they do.
proof fn wedge_is_bounded(
  x: Int,
  y: Int,
  u: Point,
  v: Point,
  scale: Int,
  ax: Int,
  ay: Int,
  most: Int,
) {
  require scale > 0 and x * x + y * y <= (50 * scale) * (50 * scale)
  require u.x * y - u.y * x >= 0 and x * v.y - y * v.x >= 0 and holds_the_rim(u, v)
  require most >= 0
    and scale * (ax * u.x + ay * u.y) <= most
    and scale * (ax * v.x + ay * v.y) <= most
  claim ax * x + ay * y <= most

  (of_u, of_v, whole) = (x * v.y - y * v.x, u.x * y - u.y * x, u.x * v.y - u.y * v.x)
  dot_is_bounded(x, y, 50 * scale, 50 * (v.y - u.y), 50 * (u.x - v.x), whole)
  mul_monotonic(scale * (ax * u.x + ay * u.y), most, of_u)
  mul_monotonic(scale * (ax * v.x + ay * v.y), most, of_v)
  mul_monotonic(of_u + of_v, scale * whole, most)
  prove (ax * x + ay * y) * (scale * whole) <= most * (scale * whole)
}

// The Cauchy–Schwarz inequality: a dot product is at most the product of the lengths.
pub proof fn dot_is_bounded(ax: Int, ay: Int, a: Int, bx: Int, by: Int, b: Int) {
  require a >= 0 and ax * ax + ay * ay <= a * a
  require b >= 0 and bx * bx + by * by <= b * b
  claim ax * bx + ay * by <= a * b

  (inner, outer) = (ax * bx + ay * by, ax * by - ay * bx)
  prove inner * inner + outer * outer == (ax * ax + ay * ay) * (bx * bx + by * by)
  product_grows(ax * ax + ay * ay, bx * bx + by * by, a * a, b * b)
  prove inner * inner <= (a * b) * (a * b)
  product_grows(a * b + 1, a * b + 1, inner, inner)
}

// Proves that the checks in sector.stet don't refuse too much, which would let a short arm in where
// a long one had room. Nothing in this file runs.
import ../geometry { Point, Segment, along, generous_length, separates }
import ../sector { Sector, is_beyond_a_side, road_half_width, spoke, triangle_clears }
import ./axes {
  Triangle, Way, advances, inner, is_foremost, is_square_at, nearest_corners, outer, parts,
  reversed, settled, square_to, way,
}

// From the middle of a road to 7 m past its edge.
const road_berth = 47

// The circles don't overlap, or else one is a slice, and a straight line can be drawn between each
// wedge's triangle and each of the other's.
pub spec fn leave_room(a: Sector, b: Sector) -> Bool {
  opaque

  (between, reach) = (way(a.center, b.center), a.arm.meters + b.arm.meters)
  if inner(between, between) >= reach * reach { return true }
  if a.sweep.count == 24 and b.sweep.count == 24 { return false }

  every i in a.sweep.first..a.sweep.end() {
    every j in b.sweep.first..b.sweep.end() { are_parted(0, a.triangle(i), b.triangle(j)) }
  }
}

// Each wedge's triangle stays that far from the road.
pub spec fn gives_berth(area: Sector, road: Segment) -> Bool {
  every wedge in area.sweep.first..area.sweep.end() {
    are_parted(road_berth, area.triangle(wedge), flattened(road))
  }
}

pub spec fn are_parted(width: Int, behind: Triangle, ahead: Triangle) -> Bool {
  opaque

  any axis: Way { parts(axis, width, behind, ahead) }
}

spec fn flattened(road: Segment) -> Triangle { [road.from, road.to, road.to] }

pub proof fn parted_wedges_pass(a: Sector, i: Int, b: Sector, j: Int) {
  require 0 <= i < 48 and 0 <= j < 48
  claim if are_parted(0, a.triangle(i), b.triangle(j)) {
    is_beyond_a_side(a.triangle(i), 0, b.triangle(j))
      or is_beyond_a_side(b.triangle(j), 0, a.triangle(i))
  }

  triangle_is_snug(a, i)
  triangle_is_snug(b, j)
  parted_triangles_pass(a.triangle(i), b.triangle(j))
}

pub proof fn berth_is_accepted(area: Sector, road: Segment) {
  require gives_berth(area, road)
  claim area.clears(road)

  prove every wedge in area.sweep.first..area.sweep.end() {
    triangle_clears(area.triangle(wedge), road)
  } by {
    triangle_is_snug(area, wedge)
    parted_road_passes(area.triangle(wedge), road)
  }
}

// A wedge's triangle has the same straight sides, and reaches at most 8 m further than the arm
// does.
pub proof fn triangle_is_snug(area: Sector, wedge: Int) {
  require 0 <= wedge < 48
  claim every corner in area.triangle(wedge) {
    outer(way(area.center, corner), way(Point(0, 0), spoke(wedge))) == 0
      or outer(way(area.center, corner), way(Point(0, 0), spoke(wedge + 1))) == 0
  }

  claim every corner in area.triangle(wedge) {
    inner(way(area.center, corner), way(area.center, corner))
      <= (area.arm.meters + 8) * (area.arm.meters + 8)
  } by {
    cases area.arm
  }

  claim is_sound(area.triangle(wedge))

  prove are_snug(spoke(wedge), spoke(wedge + 1))
}

spec fn are_snug(u: Point, v: Point) -> Bool {
  is_sound([Point(0, 0), u, v]) and along(u, u) <= 51 * 51 and along(v, v) <= 51 * 51
}

// Its corners go round clockwise, and no side is tiny.
spec fn is_sound(triangle: Triangle) -> Bool {
  (a, b, c) = (triangle[0], triangle[1], triangle[2])
  outer(way(a, b), way(a, c)) > 0
    and is_long(way(a, b))
    and is_long(way(b, c))
    and is_long(way(c, a))
}

spec fn is_long(axis: Way) -> Bool { inner(axis, axis) >= 100 }

proof fn parted_triangles_pass(ours: Triangle, theirs: Triangle) {
  require is_sound(ours) and is_sound(theirs)
  claim every known: Way {
    if parts(known, 0, ours, theirs) {
      is_beyond_a_side(ours, 0, theirs) or is_beyond_a_side(theirs, 0, ours)
    }
  } by {
    a_side_parts(known, ours, theirs)
  }
}

proof fn a_side_parts(known: Way, ours: Triangle, theirs: Triangle) {
  require is_sound(ours) and is_sound(theirs) and parts(known, 0, ours, theirs)
  claim is_beyond_a_side(ours, 0, theirs) or is_beyond_a_side(theirs, 0, ours)

  (near, far) = nearest_corners(known, ours, theirs)
  guess = side_facing(ours, near, way(near, far))
  axis = settled(known, guess, ours, theirs)
  axes.settled_axis_parts(known, guess, 0, ours, theirs)
  if is_square_at(axis, near, ours) {
    side_passes(axis, near, 0, 0, ours, theirs)
  } else {
    prove parts(reversed(axis), 0, theirs, ours)
    side_passes(reversed(axis), far, 0, 0, theirs, ours)
  }
}

// A first guess that's already square to a side, so that whatever it settles on is too.
spec fn side_facing(triangle: Triangle, corner: Point, gap: Way) -> Way {
  opaque

  require is_sound(triangle) and triangle.has(corner) and (gap.x != 0 or gap.y != 0)
  claim is_square_at(result, corner, triangle) and inner(result, gap) > 0

  (a, b, c) = (triangle[0], triangle[1], triangle[2])
  (next, last) = if corner == a { (b, c) } else if corner == b { (c, a) } else { (a, b) }
  proof crosses_one(way(corner, next), way(corner, last), gap)
  end = if outer(way(corner, next), gap) != 0 { next } else { last }
  if inner(square_to(corner, end), gap) > 0 {
    square_to(corner, end)
  } else {
    square_to(end, corner)
  }
}

proof fn crosses_one(u: Way, v: Way, gap: Way) {
  require outer(u, v) > 0 and (gap.x != 0 or gap.y != 0)
  claim outer(u, gap) != 0 or outer(v, gap) != 0

  // The gap is a blend of the two, by Cramer's rule.
  prove outer(u, v) * gap.x == outer(u, gap) * v.x - outer(v, gap) * u.x
  prove outer(u, v) * gap.y == outer(u, gap) * v.y - outer(v, gap) * u.y
}

proof fn parted_road_passes(triangle: Triangle, road: Segment) {
  require is_sound(triangle)
  claim every known: Way {
    if parts(known, road_berth, triangle, flattened(road)) { triangle_clears(triangle, road) }
  } by {
    an_axis_parts(known, triangle, road)
  }
}

proof fn an_axis_parts(known: Way, triangle: Triangle, road: Segment) {
  require is_sound(triangle) and parts(known, road_berth, triangle, flattened(road))
  claim triangle_clears(triangle, road)

  (near, far) = nearest_corners(known, triangle, flattened(road))
  axis = settled(known, way(near, far), triangle, flattened(road))
  ends = [road.from, road.to]
  axes.gap_is_long(known, way(near, far), road_berth)
  axes.settled_axis_parts(known, way(near, far), road_berth, triangle, flattened(road))
  if axis == way(near, far) {
    corner_passes(near, far, triangle, ends)
  } else if is_square_at(axis, near, triangle) {
    side_passes(axis, near, road_half_width, road_berth, triangle, ends)
  } else {
    axis_passes(axis, 2, road_half_width, road_berth, triangle, ends)
  }
}

// A strip of this width is enough for `separates` to find that gap.
spec fn is_enough(gap: Int, width: Int) -> Bool {
  (gap == 0 and width == 0) or (gap == 40 and width == road_berth)
}

proof fn corner_passes(corner: Point, end: Point, triangle: Triangle, ends: [Point]) {
  require triangle.has(corner) and ends.has(end) and is_long(way(corner, end))
  require parts(way(corner, end), road_berth, triangle, ends)
  claim sector.is_beyond_a_corner(triangle, road_half_width, ends)

  axis_passes(way(corner, end), 1, road_half_width, road_berth, triangle, ends)
}

proof fn side_passes(
  axis: Way,
  corner: Point,
  gap: Int,
  width: Int,
  triangle: Triangle,
  ahead: [Point],
) {
  require is_sound(triangle)
    and is_square_at(axis, corner, triangle)
    and is_foremost(axis, corner, triangle)
  require is_enough(gap, width) and parts(axis, width, triangle, ahead) and ahead.size > 0
  claim is_beyond_a_side(triangle, gap, ahead)

  prove advances(axis, way(triangle[0], ahead[0]), width)

  (a, b, c) = (triangle[0], triangle[1], triangle[2])
  prove axis == square_to(a, b) or axis == square_to(b, c) or axis == square_to(c, a)
  axis_passes(axis, 1, gap, width, triangle, ahead)
}

proof fn axis_passes(axis: Way, scale: Int, gap: Int, width: Int, behind: [Point], ahead: [Point]) {
  require (scale == 1 and is_long(axis)) or scale == 2
  require is_enough(gap, width) and parts(axis, width, behind, ahead)
  claim every tried: Point {
    if tried.x == scale * axis.x and tried.y == scale * axis.y {
      separates(tried, gap, behind, ahead)
    }
  } by {
    prove every near in behind {
      every far in ahead {
        along(tried, far) - along(tried, near) > gap * generous_length(tried)
      }
    } by {
      (x, y, gone) = (axis.x.abs(), axis.y.abs(), inner(axis, way(near, far)))
      if gap > 0 {
        berth_covers_the_error(max(x, y), min(x, y), 2 - scale, gone)
      }
    }
  }
}

// `generous_length` is never too long by as much as 47 is more than 40.
proof fn berth_covers_the_error(long: Int, short: Int, rounding: Int, gone: Int) {
  require 0 <= short <= long and gone > 0
  require rounding == 0 or (rounding == 1 and long * long + short * short >= 100)
  require road_berth * road_berth * (long * long + short * short) <= gone * gone
  claim gone > 40 * long + 20 * short + 20 * rounding

  prove 0 <= (long - 2 * short) * (long - 2 * short)
}

// The separating axis theorem: if a straight strip in any direction parts two triangles, then one
// that's as wide lies along a side, or square to the way between two corners. Those are the only
// strips that sector.stet tries. Nothing in this file runs.
import ../geometry { Point }
import ./spacing

// A direction or an offset, whose numbers have no limit.
pub spec data Way { x: Int, y: Int }

pub spec fn way(from: Point, to: Point) -> Way { Way { x: to.x - from.x, y: to.y - from.y } }

// At right angles to the way from one point to another.
pub spec fn square_to(from: Point, to: Point) -> Way { Way { x: to.y - from.y, y: from.x - to.x } }

pub spec fn reversed(axis: Way) -> Way { Way { x: -axis.x, y: -axis.y } }

pub spec fn inner(a: Way, b: Way) -> Int { a.x * b.x + a.y * b.y }

pub spec fn outer(a: Way, b: Way) -> Int { a.x * b.y - a.y * b.x }

// Whether the offset goes forward along the axis, by `width` or more.
pub spec fn advances(axis: Way, offset: Way, width: Int) -> Bool {
  inner(axis, offset) > 0
    and width * width * inner(axis, axis) <= inner(axis, offset) * inner(axis, offset)
}

// Whether a strip of this width, at right angles to the axis, lies between the two shapes.
pub spec fn parts(axis: Way, width: Int, behind: [Point], ahead: [Point]) -> Bool {
  every near in behind {
    every far in ahead { advances(axis, way(near, far), width) }
  }
}

pub type Triangle = [Point; 3]

// Whether the axis is at right angles to one of the sides that meet at this corner.
pub spec fn is_square_at(axis: Way, corner: Point, triangle: Triangle) -> Bool {
  any next in triangle {
    axis == square_to(corner, next) or axis == square_to(next, corner)
  }
}

pub spec fn is_foremost(axis: Way, corner: Point, triangle: Triangle) -> Bool {
  triangle.has(corner) and every other in triangle { inner(axis, way(corner, other)) <= 0 }
}

// The corner of each triangle that's nearest to the strip.
pub spec fn nearest_corners(known: Way, behind: Triangle, ahead: Triangle) -> (Point, Point) {
  claim behind.has(result.0) and ahead.has(result.1)

  (foremost_first(known, behind).0, foremost_first(reversed(known), ahead).0)
}

// Turns a guess toward the known axis, until no corner is nearer than those two.
pub spec fn settled(known: Way, guess: Way, behind: Triangle, ahead: Triangle) -> Way {
  opaque
  spec nearest = nearest_corners(known, behind, ahead)
  claim result == guess
    or is_square_at(result, nearest.0, behind)
    or is_square_at(reversed(result), nearest.1, ahead)

  (a, b, c) = foremost_first(known, behind)
  (p, q, r) = foremost_first(reversed(known), ahead)
  turned(known, turned(known, turned(known, turned(known, guess, a, b), a, c), q, p), r, p)
}

pub proof fn settled_axis_parts(
  known: Way,
  guess: Way,
  width: Int,
  behind: Triangle,
  ahead: Triangle,
) {
  spec nearest = nearest_corners(known, behind, ahead)

  require parts(known, width, behind, ahead) and advances(guess, way(nearest.0, nearest.1), width)

  spec axis = settled(known, guess, behind, ahead)
  claim parts(axis, width, behind, ahead)
  claim is_foremost(axis, nearest.0, behind) and is_foremost(reversed(axis), nearest.1, ahead)

  (a, b, c) = foremost_first(known, behind)
  (p, q, r) = foremost_first(reversed(known), ahead)
  gap = way(a, p)
  first = turned(known, guess, a, b)
  second = turned(known, first, a, c)
  turning_keeps(known, guess, a, b, gap, width)
  turning_keeps(known, first, a, c, gap, width)
  turning_keeps(known, second, q, p, gap, width)
  turning_keeps(known, turned(known, second, q, p), r, p, gap, width)
  prove every near in behind {
    every far in ahead { advances(axis, way(near, far), width) }
  } by {
    corners_further_off(axis, width, near, a, p, far)
  }
}

spec fn foremost_first(axis: Way, triangle: Triangle) -> (Point, Point, Point) {
  opaque

  claim inner(axis, way(result.0, result.1)) <= 0 and inner(axis, way(result.0, result.2)) <= 0
  claim result == (triangle[0], triangle[1], triangle[2])
    or result == (triangle[1], triangle[2], triangle[0])
    or result == (triangle[2], triangle[0], triangle[1])

  (a, b, c) = (triangle[0], triangle[1], triangle[2])
  if inner(axis, way(a, b)) <= 0 and inner(axis, way(a, c)) <= 0 { return (a, b, c) }
  if inner(axis, way(b, c)) <= 0 { (b, c, a) } else { (c, a, b) }
}

proof fn corners_further_off(axis: Way, width: Int, near: Point, a: Point, p: Point, far: Point) {
  require advances(axis, way(a, p), width)
  require inner(axis, way(a, near)) <= 0 and inner(axis, way(far, p)) <= 0
  claim advances(axis, way(near, far), width)
}

// Turns `guess` toward `known`, just until the side from `corner` to `next` doesn't lead along it.
spec fn turned(known: Way, guess: Way, corner: Point, next: Point) -> Way {
  if inner(guess, way(corner, next)) <= 0 {
    guess
  } else if outer(known, guess) > 0 {
    square_to(corner, next)
  } else {
    square_to(next, corner)
  }
}

// The turned axis is a blend of the two, so it keeps whatever they agree on.
proof fn turning_keeps(known: Way, guess: Way, corner: Point, next: Point, gap: Way, width: Int) {
  require inner(known, way(corner, next)) <= 0
  require advances(known, gap, width) and advances(guess, gap, width)
  claim inner(turned(known, guess, corner, next), way(corner, next)) <= 0
  claim advances(turned(known, guess, corner, next), gap, width)
  claim every side: Way {
    if inner(known, side) <= 0 and inner(guess, side) <= 0 {
      inner(turned(known, guess, corner, next), side) <= 0
    }
  }

  (of_known, of_guess) = (inner(guess, way(corner, next)), -inner(known, way(corner, next)))
  if of_known > 0 {
    (axis, whole) = (turned(known, guess, corner, next), outer(known, guess).abs())
    blend_advances(axis, whole, known, of_known, guess, of_guess, gap, width)
    prove every side: Way {
      if inner(known, side) <= 0 and inner(guess, side) <= 0 { inner(axis, side) <= 0 }
    } by {
      blend_trails(axis, whole, known, of_known, guess, of_guess, side)
    }
  }
}

spec fn is_blend(axis: Way, whole: Int, u: Way, of_u: Int, v: Way, of_v: Int) -> Bool {
  whole >= 0
    and of_u > 0
    and of_v >= 0
    and whole * axis.x == of_u * u.x + of_v * v.x
    and whole * axis.y == of_u * u.y + of_v * v.y
}

proof fn blend_adds_up(axis: Way, whole: Int, u: Way, of_u: Int, v: Way, of_v: Int, side: Way) {
  require is_blend(axis, whole, u, of_u, v, of_v)
  claim whole * inner(axis, side) == of_u * inner(u, side) + of_v * inner(v, side)
}

proof fn blend_trails(axis: Way, whole: Int, u: Way, of_u: Int, v: Way, of_v: Int, side: Way) {
  require is_blend(axis, whole, u, of_u, v, of_v) and whole > 0
  require inner(u, side) <= 0 and inner(v, side) <= 0
  claim inner(axis, side) <= 0

  blend_adds_up(axis, whole, u, of_u, v, of_v, side)
}

proof fn blend_advances(
  axis: Way,
  whole: Int,
  u: Way,
  of_u: Int,
  v: Way,
  of_v: Int,
  gap: Way,
  width: Int,
) {
  require is_blend(axis, whole, u, of_u, v, of_v)
  require advances(u, gap, width) and advances(v, gap, width)
  claim whole > 0 and advances(axis, gap, width)

  (p, q, r) = (inner(u, gap), inner(v, gap), inner(axis, gap))
  blend_adds_up(axis, whole, u, of_u, v, of_v, gap)
  mul_monotonic(1, p, of_u)
  lengths_add(width * u.x, width * u.y, p, of_u, width * v.x, width * v.y, q, of_v)
  length_divides(width * axis.x, width * axis.y, r, whole)
}

spec fn is_within(x: Int, y: Int, length: Int) -> Bool { x * x + y * y <= length * length }

// The triangle inequality.
proof fn lengths_add(ux: Int, uy: Int, p: Int, s: Int, vx: Int, vy: Int, q: Int, t: Int) {
  require p >= 0 and q >= 0 and s >= 0 and t >= 0 and is_within(ux, uy, p) and is_within(vx, vy, q)
  claim is_within(s * ux + t * vx, s * uy + t * vy, s * p + t * q)

  spacing.dot_is_bounded(ux, uy, p, vx, vy, q)
}

proof fn length_divides(x: Int, y: Int, length: Int, whole: Int) {
  require whole >= 0 and whole * length > 0 and is_within(whole * x, whole * y, whole * length)
  claim whole > 0 and length > 0 and is_within(x, y, length)
}

pub proof fn gap_is_long(axis: Way, gap: Way, width: Int) {
  require advances(axis, gap, width)
  claim width * width <= inner(gap, gap) and advances(gap, gap, width)

  prove inner(axis, gap) * inner(axis, gap) + outer(axis, gap) * outer(axis, gap)
    == inner(gap, gap) * inner(axis, axis)
}

// Plane geometry in whole meters, so that no answer depends on rounding.

// A spot on the land, or the way from one spot to another. x runs east, and y runs south.
pub data Point { x: Int, y: Int }

pub fn Point.new(x: Int, y: Int) -> Point { Point { x, y } }

pub fn Point.plus(self, other: Point) -> Point { Point(@x + other.x, @y + other.y) }

pub fn Point.minus(self, other: Point) -> Point { Point(@x - other.x, @y - other.y) }

pub fn Point.times(self, factor: Int) -> Point { Point(@x * factor, @y * factor) }

pub fn dot(a: Point, b: Point) -> Int { a.x * b.x + a.y * b.y }

// This is positive if `b` is less than half a turn clockwise of `a`.
pub fn cross(a: Point, b: Point) -> Int { a.x * b.y - a.y * b.x }

pub fn distance_squared(a: Point, b: Point) -> Int {
  (a.x - b.x) * (a.x - b.x) + (a.y - b.y) * (a.y - b.y)
}

pub fn distance(a: Point, b: Point) -> F64 { F64(distance_squared(a, b)).sqrt() }

pub data Segment { from: Point, to: Point }

// A direction at right angles to the segment. It points out of a shape that's outlined clockwise.
pub fn Segment.normal(self) -> Point { Point(@to.y - @from.y, @from.x - @to.x) }

// Whether some part of the segment is no further than `reach` from `spot`.
pub fn Segment.passes_within(self, reach: Int, spot: Point) -> Bool {
  way = @to.minus(@from)
  offset = spot.minus(@from)
  if dot(way, offset) <= 0 { return distance_squared(spot, @from) <= reach * reach }
  if dot(way, offset) >= dot(way, way) { return distance_squared(spot, @to) <= reach * reach }

  // A float is used because the square of this product could be too large for a page's Int.
  F64(cross(way, offset).abs()) <= F64(reach) * distance(@from, @to)
}

pub fn Segment.comes_within(self, reach: Int, other: Segment) -> Bool {
  if @is_wholly_before(other, reach) or other.is_wholly_before(self, reach) { return false }

  (@parts_the_ends_of(other) and other.parts_the_ends_of(self))
    or [other.from, other.to].any(end => @passes_within(reach, end))
    or [@from, @to].any(end => other.passes_within(reach, end))
}

// A quick test that settles most pairs: this is more than `gap` west of the other, or north of it.
fn Segment.is_wholly_before(self, other: Segment, gap: Int) -> Bool {
  max(@from.x, @to.x) + gap < min(other.from.x, other.to.x)
    or max(@from.y, @to.y) + gap < min(other.from.y, other.to.y)
}

fn Segment.parts_the_ends_of(self, other: Segment) -> Bool {
  way = @to.minus(@from)
  (cross(way, other.from.minus(@from)) > 0) != (cross(way, other.to.minus(@from)) > 0)
}

// The point that's `gone` parts out of `parts` along the segment.
pub fn Segment.point_at(self, gone: Int, parts: Int) -> Point {
  way = @to.minus(@from)
  @from.plus(Point(way.x * gone / parts, way.y * gone / parts))
}

// A straight strip at right angles to `axis`, whose length is taken to be `length`.
pub data Strip { axis: Point, length: Int }

pub spec fn along(axis: Point, spot: Point) -> Int { axis.x * spot.x + axis.y * spot.y }

pub spec fn is_at_most(way: Point, length: Int) -> Bool {
  length >= 0 and way.x * way.x + way.y * way.y <= length * length
}

pub spec fn lies_between(strip: Strip, gap: Int, behind: [Point], ahead: [Point]) -> Bool {
  is_at_most(strip.axis, strip.length) and every near in behind {
    every far in ahead {
      along(strip.axis, far) - along(strip.axis, near) > gap * strip.length
    }
  }
}

// Whether a straight strip, more than `gap` wide and at right angles to `axis`, has all of `behind`
// on one side of it and all of `ahead` on the other. If so, it also parts the convex shapes that
// have those corners.
pub fn separates(axis: Point, gap: Int, behind: [Point], ahead: [Point]) -> Bool {
  claim if result {
    any strip: Strip { lies_between(strip, gap, behind, ahead) }
  }

  claim result == every near in behind {
    every far in ahead {
      along(axis, far) - along(axis, near) > gap * generous_length(axis)
    }
  }

  length = generous_length(axis)
  for near in behind {
    for far in ahead {
      if dot(axis, far) - dot(axis, near) <= gap * length { return false }
    }
  }

  // This is the strip that the claim promises.
  prove lies_between(Strip { axis, length }, gap, behind, ahead)
  true
}

// A length that needs no square root. It's never too short, and is at most 12% and half a meter
// too long.
pub fn generous_length(way: Point) -> Int {
  claim is_at_most(way, result)

  max(way.x.abs(), way.y.abs()) + (min(way.x.abs(), way.y.abs()) + 1) / 2
}

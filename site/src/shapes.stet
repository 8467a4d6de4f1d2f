// The outlines that the map is drawn with, as SVG path data in meters.
import math { pi, tau }
import ./crop { Crop }
import ./painting { Painting }
import ./geometry { Point, Segment }
import ./sector { Sector, Sweep, spoke }
import ./land

const span_meters = 50

// Angles are in radians, clockwise from the east. They come from the spokes, so what's drawn is the
// very shape that was checked.
fn start_angle(sweep: Sweep) -> F64 { angle_of(spoke(sweep.first)) }

fn swept_angle(sweep: Sweep) -> F64 {
  if sweep.is_full() { return tau }
  (angle_of(spoke(sweep.end())) - start_angle(sweep)).floor_mod(tau)
}

fn angle_of(way: Point) -> F64 { F64(way.y).atan2(F64(way.x)) }

// The part of a sector that its arm has passed over, after that share of its sweep.
pub fn slice(area: Sector, share: F64) -> Text {
  if area.sweep.is_full() and share >= 1.0 { return "{arc(area, area.arm.meters, 0.0, 1.0)}Z" }
  sliver(area, 0.0, share)
}

// A whole circle with a line across it.
pub fn crossed_out(area: Sector) -> Text {
  (center, meters) = (area.center, area.arm.meters)
  "{slice(area, 1.0)}M{place(center, meters, 1.25 * pi)}L{place(center, meters, 0.25 * pi)}"
}

// The rings that the arm's wheels leave in that part, one for each span of pipe.
pub fn rings(area: Sector, share: F64) -> Text {
  if share <= 0.0 { return "" }

  var path = ""
  for radius in span_meters / 2..area.arm.meters by span_meters {
    path.add(arc(area, radius, 0.0, share))
  }

  path
}

// The part of a sector between two shares of its sweep.
pub fn sliver(area: Sector, from: F64, to: F64) -> Text {
  if to <= from { return "" }
  "{arc(area, area.arm.meters, from, to)}L{area.center.x} {area.center.y}Z"
}

// The arm itself, at that share of its sweep. It creeps, so whole meters would make it judder.
pub fn boom(area: Sector, share: F64) -> Text {
  angle = start_angle(area.sweep) + swept_angle(area.sweep) * share
  (x, y) = (F64(area.arm.meters) * angle.cos(), F64(area.arm.meters) * angle.sin())
  "M{area.center.x} {area.center.y}l{x.to_fixed(1)} {y.to_fixed(1)}"
}

// SVG finds an arc's center from its ends, which goes wrong as they near opposite sides of the
// circle. So this draws at most a third of a turn at a time.
fn arc(area: Sector, radius: Int, from: F64, to: F64) -> Text {
  whole = swept_angle(area.sweep)
  (start, turn) = (start_angle(area.sweep) + whole * from, whole * (to - from))
  pieces = (turn / (0.67 * pi)).ceil().to_int_clamped()
  var path = "M{place(area.center, radius, start)}"
  for piece in 1..=pieces {
    end = place(area.center, radius, start + turn * F64(piece) / F64(pieces))
    path.add("A{radius} {radius} 0 0 1 {end}")
  }

  path
}

fn place(center: Point, radius: Int, angle: F64) -> Text {
  spot = toward(center, radius, angle)
  "{spot.x} {spot.y}"
}

pub fn toward(start: Point, meters: Int, angle: F64) -> Point {
  (x, y) = (F64(meters) * angle.cos(), F64(meters) * angle.sin())
  start.plus(Point(x.round().to_int_clamped(), y.round().to_int_clamped()))
}

// The plots that have this paint, as a rectangle for each run of them in a row.
pub fn patches(canvas: Painting, paint: Crop) -> Text {
  side = land.plot_meters
  var path = ""
  for row in 0..land.rows {
    var run = 0
    for column in 0..=land.columns {
      if column < land.columns and canvas.plots[row * land.columns + column] == paint {
        run += side
      } else if run > 0 {
        path.add("M{column * side - run} {row * side}h{run}v{side}h-{run}z")
        run = 0
      }
    }
  }

  path
}

// Segments that follow on from each other make one unbroken line.
pub fn lines(segments: [Segment]) -> Text {
  var path = ""
  for i, segment in segments {
    if i == 0 or segments[i - 1].to != segment.from {
      path.add("M{segment.from.x} {segment.from.y}")
    }

    path.add("L{segment.to.x} {segment.to.y}")
  }

  path
}

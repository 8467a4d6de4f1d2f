// The part of the land that's in view, at a given zoom.
import extra/zoomable { Zoom }
import ./geometry { Point }
import ./land

// A spot that's followed stays in this share of the view, so that what's ahead of it shows.
const followed_share = 0.7

pub fn middle(zoom: Zoom) -> Point {
  Point(
    (zoom.x * F64(land.width)).round().to_int_clamped(),
    (zoom.y * F64(land.height)).round().to_int_clamped(),
  )
}

// This allows a meter for rounding the middle.
pub fn shows(zoom: Zoom, spot: Point) -> Bool {
  way = spot.minus(middle(zoom))
  F64(way.x.abs() - 1) <= F64(land.width) / 2.0 / zoom.scale
    and F64(way.y.abs() - 1) <= F64(land.height) / 2.0 / zoom.scale
}

// Pans no further than it has to.
pub fn following(zoom: Zoom, spot: Point) -> Zoom {
  Zoom.new(
    scale: zoom.scale,
    x: panned(zoom.x, F64(spot.x) / F64(land.width), zoom.scale),
    y: panned(zoom.y, F64(spot.y) / F64(land.height), zoom.scale),
  )
}

// The view's middle along one side of the land. It and `target` are shares of that side.
fn panned(from: F64, target: F64, scale: F64) -> F64 {
  half = 0.5 / scale
  from.clamp(target - followed_share * half, target + followed_share * half).clamp(half, 1.0 - half)
}

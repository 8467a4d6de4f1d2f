// The sums that describe a farm.
import math { pi }
import ./farm { Field }
import ./geometry { Segment, distance }
import ./land
import ./painting { Painting }
import ./sector { wedges_per_turn }

const square_meters_per_hectare = 10_000.0

pub fn hectares(fields: [Field]) -> F64 {
  fields.sum(field => {
    circle = pi * F64(field.area.arm.meters * field.area.arm.meters) / square_meters_per_hectare
    circle * F64(field.area.sweep.count) / F64(wedges_per_turn)
  })
}

pub fn painted_hectares(canvas: Painting) -> F64 {
  plots = canvas.plots.count(paint => paint is not none)
  F64(plots * land.plot_meters * land.plot_meters) / square_meters_per_hectare
}

pub fn kilometers(segments: [Segment]) -> F64 {
  segments.sum(segment => distance(segment.from, segment.to)) / 1000.0
}

pub fn describe(field: Field) -> Text {
  degrees = field.area.sweep.count * 360 / wedges_per_turn
  turn = if field.area.sweep.is_full() { "turns a full circle" } else { "sweeps {degrees}°" }
  origin = if field.is_planted { " Planted by hand." } else { "" }
  "{field.crop.label}, {format(hectares([field]))} ha. Its {field.area.arm.meters} m arm {turn}.{origin}"
}

// An amount that isn't negative, to one decimal place.
pub fn format(amount: F64) -> Text {
  tenths = (amount * 10.0).round().to_int_clamped()
  "{(tenths / 10).with_commas()}.{tenths % 10}"
}

expect format(0.0) == "0.0" and format(0.785) == "0.8" and format(1999.96) == "2,000.0"

// No two real fields are quite the same shade. These are how much lighter than its crop one is.
import ./watering { Pivot }

pub fn of_field(pivot: Pivot) -> F64 { 0.11 * (pivot.quirk(1) - 0.5) }

// This leans back toward the crop's own color, since any further from it could pass for another.
pub fn of_late_part(pivot: Pivot) -> F64 {
  of_field(pivot) + if of_field(pivot) > 0.0 { -0.05 } else { 0.05 }
}

// How the arms move. Times are in seconds on the page's clock.
import math
import ./farm { Field }
import ./land
import ./sector { Sector, Sweep, wedges_per_turn }

// The speed of an arm's tip, in meters a second. Its first pass is brisk, to bring the picture out.
const first_pass_speed = 450.0
const usual_speed = 45.0

// However short an arm is, it doesn't whirl.
const shortest_first_pass = 1.5
const shortest_usual_pass = 20.0

// New pivots stand dry for a moment, so that their layout is seen before the water comes.
const lead_seconds = 0.3

// Every new field has been watered within this time.
pub const reveal_seconds = 8.0

pub data Pivot { field: Field, starts_at: F64 }

// A field that hasn't changed goes on as it was. New ones start in a ripple from the west, with the
// longest arms first.
pub fn schedule(fields: [Field], running: [Pivot], now: F64) -> List<Pivot> {
  claim result.map(pivot => pivot.field) == fields

  by_plot = Map.of(running, pivot => (pivot.field.plot, pivot))
  fields.map(field => {
    if by_plot.get(field.plot) is some(pivot) and pivot.field == field { return pivot }
    delay = 0.6 * F64(Int(field.area.arm)) + 0.8 * F64(field.area.center.x) / F64(land.width)
    Pivot { field, starts_at: now + lead_seconds + delay }
  })
}

// A number from 0 up to 1 that looks random, but is always the same for this place and `salt`.
pub fn Pivot.quirk(self, salt: Int) -> F64 {
  ((F64(@field.plot) * 12.9898 + F64(salt) * 78.233).sin() * 43758.5453).floor_mod(1.0)
}

// The field's sector. A full circle may start anywhere, so that its arm isn't in step with the
// rest.
pub fn Pivot.course(self) -> Sector {
  claim result.center == @field.area.center and result.arm == @field.area.arm
  claim result.sweep == @field.area.sweep
    or (result.sweep.is_full() and @field.area.sweep.is_full())

  if not @field.area.sweep.is_full() { return @field.area }

  first = (@quirk(0) * F64(wedges_per_turn)).to_int_clamped(0, wedges_per_turn - 1)
  Sector { ..@field.area, sweep: Sweep { first, count: wedges_per_turn } }
}

// How much of the field has had its first water, from 0 to 1.
pub fn Pivot.watered_share(self, now: F64) -> F64 {
  ((now - @starts_at) / @first_pass_seconds()).clamp(0.0, 1.0)
}

// How far through its sweep the arm is, from 0 to 1. In a slice it goes to and fro, like a wiper.
pub fn Pivot.arm_share(self, now: F64) -> F64 {
  since_first_pass = now - @starts_at - @first_pass_seconds()
  if since_first_pass <= 0.0 { return @watered_share(now) }

  passes = since_first_pass / max(@rim_meters() / usual_speed, shortest_usual_pass)
  if @field.area.sweep.is_full() {
    passes.floor_mod(1.0)
  } else {
    (1.0 - passes.floor_mod(2.0)).abs()
  }
}

// The shares of its sweep that the arm has been between in the last few seconds. In a circle the
// first is below 0 if the arm has just passed its start.
pub fn Pivot.damp_shares(self, now: F64, seconds: F64) -> (F64, F64) {
  (before, here) = (@arm_share(now - seconds), @arm_share(now))
  if @field.area.sweep.is_full() and before > here { return (before - 1.0, here) }
  (min(before, here), max(before, here))
}

fn Pivot.first_pass_seconds(self) -> F64 {
  max(@rim_meters() / first_pass_speed, shortest_first_pass)
}

fn Pivot.rim_meters(self) -> F64 {
  math.tau * F64(@field.area.arm.meters * @field.area.sweep.count) / F64(wedges_per_turn)
}

import ./land { Plot }
import ./sector { Arm, full_turn }

fn field_at(plot: Plot, arm: Arm, sweep: Sweep) -> Field {
  Field { plot, area: Sector { center: land.middle_of(plot), arm, sweep }, crop: :flax }
}

test "a new field starts dry, and is soon watered" (plot: Plot, arm: Arm, sweep: Sweep) {
  pivot = schedule([field_at(plot, arm, sweep)], [], 50.0)[0]
  expect pivot.watered_share(50.0) == 0.0 and pivot.watered_share(50.0 + reveal_seconds) == 1.0
}

test "an arm never leaves its field" (arm: Arm, sweep: Sweep, tenths: u32) {
  pivot = Pivot { field: field_at(0, arm, sweep), starts_at: 3.0 }
  expect 0.0 <= pivot.arm_share(F64(tenths) / 10.0) <= 1.0
}

test "a circle's arm goes on round, and a slice's turns back" {
  circle = Pivot { field: field_at(0, :m100, full_turn), starts_at: 0.0 }
  half = Pivot { field: field_at(0, :m200, Sweep { first: 0, count: 12 }), starts_at: 0.0 }
  expect [0.75, 6.5, 26.5].map(now => circle.arm_share(now)) == [0.5, 0.25, 0.25]
  expect [0.75, 6.5, 26.5].map(now => half.arm_share(now)) == [0.5, 0.75, 0.25]
}

test "only the fields that changed are watered afresh" {
  (kept, resown) = (field_at(0, :m400, full_turn), field_at(100, :m400, full_turn))
  pivots =
    schedule([Field { ..resown, crop: :chile }, kept], schedule([kept, resown], [], 0.0), 60.0)
  expect pivots.map(pivot => pivot.watered_share(60.0)) == [0.0, 1.0]
}

test "the damp ground trails behind the arm" {
  circle = Pivot { field: field_at(0, :m100, full_turn), starts_at: 0.0 }
  half = Pivot { field: field_at(0, :m200, Sweep { first: 0, count: 12 }), starts_at: 0.0 }
  expect circle.damp_shares(26.5, 10.0) == (-0.25, 0.25)
  expect half.damp_shares(11.5, 5.0) == (0.5, 0.75)
}

test "until a field is all watered, the water is just where its arm is" (
  arm: Arm,
  sweep: Sweep,
  ticks: u8,
) {
  (pivot, now) = (Pivot { field: field_at(0, arm, sweep), starts_at: 1.0 }, F64(ticks) / 30.0)
  expect pivot.watered_share(now) == 1.0 or pivot.watered_share(now) == pivot.arm_share(now)
}

test "the damp ground never leaves a slice, even as its arm turns back" (
  arm: Arm,
  sweep: Sweep,
  tenths: u16,
) {
  pivot = Pivot { field: field_at(0, arm, sweep), starts_at: 3.0 }
  (from, to) = pivot.damp_shares(F64(tenths) / 10.0, 1.6)
  expect from <= to <= 1.0 and (sweep.is_full() or from >= 0.0)
}

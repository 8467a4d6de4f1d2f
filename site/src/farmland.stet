// The farm that's on the land now, which is planned afresh whenever the painting changes.
import worker
import ./clock
import ./layout { Layout, lay_out }
import ./settings
import ./studio
import ./survey { Survey }
import ./watering { Pivot, reveal_seconds }

// The map takes its roads and its fields from this one value, so it keeps the rules even while a
// newer painting is being planned.
pub var built = Layout {}
pub var pivots: List<Pivot> = []
pub var all_watered_at = 0.0

live ground = Survey {
  painting: studio.canvas,
  arms: settings.arms,
  stops_at_colors: settings.stops_at_colors,
}

// Planning takes a moment, so it runs in a worker if there is one, and the brush never waits for
// it.
task replan {
  restart on @ground

  surveyed = @ground
  @built = await worker.run(() => lay_out(surveyed)) else lay_out(surveyed)
  studio.dry()

  // While time stands still no arm would water the new fields, so they arrive ready grown.
  start = clock.seconds - if clock.is_paused { reveal_seconds } else { 0.0 }
  @pivots = watering.schedule(@built.fields, @pivots, start)
  @all_watered_at = clock.seconds + reveal_seconds
}

pub fn water_again() {
  if clock.is_paused { clock.toggle_pause() }
  @pivots = watering.schedule(@built.fields, [], clock.seconds)
  @all_watered_at = clock.seconds + reveal_seconds
}

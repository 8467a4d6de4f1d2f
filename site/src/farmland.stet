// The farm that's on the land now, which is planned afresh whenever the painting changes.
import worker
import ./clock
import ./keeping
import ./scene { Scene }
import ./settings
import ./studio
import ./survey { Survey }
import ./watering { reveal_seconds }

// The map takes its roads and its fields from this one value, so it keeps the rules even while a
// newer painting is being planned.
var shown = Scene.bare()

pub live built = @shown.laid_out
pub live pivots = @shown.pivots
pub var all_watered_at = 0.0

live ground = Survey {
  painting: keeping.canvas,
  arms: settings.arms,
  stops_at_colors: settings.stops_at_colors,
}

// Planning takes a moment, so it runs in a worker if there is one, and the brush never waits for
// it.
task replan {
  restart on @ground

  surveyed = @ground
  var planned = await worker.run(() => Scene(surveyed)) else Scene(surveyed)
  studio.dry()

  // While time stands still no arm would water the new fields, so they arrive ready grown.
  start = clock.seconds - if clock.is_paused { reveal_seconds } else { 0.0 }
  planned.start_watering(@pivots, start)
  @shown = planned
  @all_watered_at = clock.seconds + reveal_seconds
}

pub fn water_again() {
  if clock.is_paused { clock.toggle_pause() }
  @shown.start_watering([], clock.seconds)
  @all_watered_at = clock.seconds + reveal_seconds
}

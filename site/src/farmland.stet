// The farm that's on the land now, which is planned afresh whenever the painting changes.
import worker
import ./farm { Farm }
import ./painting { Painting }
import ./planner
import ./studio
import ./survey { Survey }
import ./tracks

// The map takes its roads and its fields from this one value, so it keeps the rules even while a
// newer painting is being planned.
pub var built = Farm(Survey { painting: Painting {} })

pub live service_tracks = tracks.link(@built.fields.map(field => field.area.center))

live ground = Survey { painting: studio.canvas }

// Planning takes a moment, so it runs in a worker if there is one, and the brush never waits for
// it.
task replan {
  restart on @ground

  surveyed = @ground
  @built = await worker.run(() => planner.plan(surveyed)) else planner.plan(surveyed)
  studio.dry()
}

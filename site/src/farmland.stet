// The farm that's on the land now, which is planned afresh whenever the painting changes.
import worker
import ./farm { Field }
import ./planner
import ./studio
import ./survey { Survey }

pub var fields: List<Field> = []

live ground = Survey { painting: studio.canvas }

// Planning takes a moment, so it runs in a worker and the brush never waits for it.
task replan {
  restart on @ground

  surveyed = @ground
  @fields = await worker.run(() => planner.plan(surveyed).fields) else planner.plan(surveyed).fields
}

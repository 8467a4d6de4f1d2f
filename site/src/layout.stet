// All that the map shows for one painting. This module is built as Wasm, and runs in a worker.
import ./farm { Field }
import ./geometry { Segment }
import ./painting { Painting }
import ./planner
import ./survey { Survey }
import ./tracks

pub data Layout {
  painting: Painting = Painting {},
  fields: List<Field> = [],
  tracks: List<Segment> = [],
}

export fn lay_out(ground: Survey) -> Layout {
  planned = planner.plan(ground)
  Layout {
    painting: planned.survey.painting,
    fields: planned.fields,
    tracks: tracks.link(planned.fields.map(field => field.area.center)),
  }
}

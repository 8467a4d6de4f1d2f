// The fields and tracks for one painting. This module is built as Wasm, and runs in a worker.
import ./farm { Field, fields_keep_their_rules }
import ./geometry { Segment }
import ./planner
import ./survey { Survey }
import ./tracks

pub data Layout { survey: Survey, fields: List<Field> = [], tracks: List<Segment> = [] }

export fn lay_out(ground: Survey) -> Layout {
  claim identical(result.survey, ground)
  claim fields_keep_their_rules(result.survey, result.fields)

  planned = planner.plan(ground)
  Layout {
    survey: planned.survey,
    fields: planned.fields,
    tracks: tracks.link(planned.fields.map(field => field.area.center)),
  }
}

// All that the map shows, with the rules that its fields keep.
import ./farm { fields_keep_their_rules }
import ./layout { Layout, lay_out }
import ./painting { Painting }
import ./survey { Survey }
import ./watering { Pivot, schedule }

// Only plain data can come out of Wasm, so a Layout can't have claims of its own. This type gives
// it those of a farm, and no other file can make one or change its parts.
pub type Scene { pub readonly laid_out: Layout, pub readonly pivots: List<Pivot> }
  claim fields_keep_their_rules(@laid_out.survey, @laid_out.fields)
  // The pivots, which are what's drawn, water exactly those fields.
  claim @pivots.map(pivot => pivot.field) == @laid_out.fields

pub fn Scene.bare() -> Scene {
  Scene { laid_out: Layout { survey: Survey { painting: Painting {} } }, pivots: [] }
}

pub fn Scene.new(ground: Survey) -> Scene {
  claim identical(result.laid_out.survey, ground)

  laid_out = lay_out(ground)
  Scene { pivots: schedule(laid_out.fields, [], 0.0), laid_out }
}

// Starts each pivot that isn't among those already running.
pub fn Scene.start_watering(edit self, running: [Pivot], now: F64) {
  claim identical(@laid_out, old @laid_out)

  @pivots = schedule(@laid_out.fields, running, now)
}

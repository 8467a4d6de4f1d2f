// Planting circles by hand. circle.stet says where one may stand.
part of painting

// The circles that this stroke would plant, in order along it, with any twin after its own.
pub fn Painting.circles_along(self, stroke: Stroke, arm: Arm) -> List<Circle> {
  var added = List<Circle>()
  for plot in stroke.planting_sites() {
    next = Circle { plot, arm }
    if refusal_for(stroke, next, added, []) is none
        and refusal_for(stroke, next, @circles, @roads) is none {
      added.push(next)
      if stroke.is_mirrored { added.push(next.twin()) }
    }
  }

  added
}

// Each reason that a stroke which plants nothing meets, in order along it.
pub fn Painting.refusals_along(self, stroke: Stroke, arm: Arm) -> List<Refusal> {
  var met = List<Refusal>()
  for plot in stroke.planting_sites() {
    if refusal_for(stroke, Circle { plot, arm }, @circles, @roads) is some(why)
        and not met.has(why) {
      met.push(why)
    }
  }

  // Only a stroke that's wholly off the land has no plots.
  if met.is_empty() { [:off_the_land] } else { met }
}

// Plants the circle and paints its plots, unless it's refused.
pub fn Painting.plant(edit self, planted: Circle, paint: Crop) {
  claim every other: Circle {
    @circles.has(other)
      == ((old @circles).has(other)
        or (other == planted and planted.refusal(old @circles, @roads) is none))
  }

  claim if planted.refusal(old @circles, old @roads) is not none { identical(self, old self) }
  claim @roads == old @roads
  claim if can_all_stand(old @circles, old @roads) { can_all_stand(@circles, @roads) }
  claim if planted.refusal(old @circles, old @roads) is none {
    every plot: Plot {
      @plots[plot] == if is_under(planted, plot) { some(paint) } else { (old @plots)[plot] }
    }
  }

  if planted.refusal(@circles, @roads) is not none { return }

  @paint_plots(planted.plots(), paint)
  @circles.insert(@circles.partition_point(other => other.plot < planted.plot), planted)
}

// Plants both or neither, since one alone would leave the sides unlike.
fn Painting.plant_with_twin(edit self, planted: Circle, paint: Crop) {
  spec is_refused = planted.refusal_with_twin(old @circles, old @roads) is not none
  claim every other: Circle {
    @circles.has(other)
      == ((old @circles).has(other)
        or (not is_refused and (other == planted or other == planted.twin())))
  }

  claim if is_refused { identical(self, old self) }
  claim @roads == old @roads
  claim if can_all_stand(old @circles, old @roads) { can_all_stand(@circles, @roads) }
  claim if sides_match_exactly(old self) { sides_match_exactly(self) }

  if planted.refusal_with_twin(@circles, @roads) is not none { return }

  @plant(planted, paint)
  @plant(planted.twin(), paint)
}

// Why the stroke would plant nothing at this circle, or none if it would plant it.
fn refusal_for(stroke: Stroke, next: Circle, others: [Circle], roads: [Segment]) -> Refusal? {
  if stroke.is_mirrored {
    next.refusal_with_twin(others, roads)
  } else {
    next.refusal(others, roads)
  }
}

// What Fill does to a painting. patch.stet finds the plots that it floods.
part of painting

// What a click of Fill can find on a road, where it floods nothing.
pub table OnRoad | label: Str {
  spot           | "That spot"
  twin           | "That spot's twin"
}

pub fn Painting.flood(edit self, spot: Point, paint: Crop) -> OnRoad? {
  claim @circles == old @circles and @roads == old @roads
  claim if result is not none { identical(self, old self) }

  @paint_plots(patch.under(self, spot) else return :spot, paint)
  none
}

// Each patch is flooded to its own edges, which needn't match.
pub fn Painting.flood_with_twin(edit self, spot: Point, paint: Crop) -> OnRoad? {
  claim @circles == old @circles and @roads == old @roads
  claim if sides_match_exactly(old self) { sides_match_exactly(self) }

  turned = @turned_over()
  if matching.sides_match(self, turned) {
    clicked = patch.under(self, spot) else return :spot
    matching.flood_alike(edit self, clicked, paint)
    return none
  }

  // The twin's patch is found on the land turned over, so that it's at the twin of the spot's plot.
  (ours, theirs) = (patch.under(self, spot), patch.under(turned, spot))
  @paint_plots((ours else []) + (theirs else []).map(mirror.plot), paint)
  if ours is none { :spot } else if theirs is none { :twin } else { none }
}

// The paint and the roads, with east and west changed round.
fn Painting.turned_over(self) -> Painting {
  Painting {
    plots: List.filled_by(land.plot_count, plot => @plots[mirror.plot(plot)]),
    roads: @roads.map(mirror.segment),
  }
}

// What Fill does to a painting. patch.stet finds the plots that it floods.
part of painting

// What a click of Fill can find on a road, where it floods nothing.
pub table OnRoad | label: Str {
  spot           | "That spot"
  twin           | "That spot's twin"
}

pub fn Painting.flood(edit self, spot: Point, paint: Crop) -> OnRoad? {
  claim @circles == old @circles and @roads == old @roads
  claim if result is not none { identical(self, old self) }

  @paint_plots(patch.under(self, spot) else return :spot, paint)
  none
}

// Each patch is flooded to its own edges, which needn't match.
pub fn Painting.flood_with_twin(edit self, spot: Point, paint: Crop) -> OnRoad? {
  claim @circles == old @circles and @roads == old @roads
  claim if sides_match_exactly(old self) { sides_match_exactly(self) }

  (ours, theirs) = matching.patches_under(self, spot)
  @paint_plots((ours else []) + (theirs else []), paint)
  if ours is none { :spot } else if theirs is none { :twin } else { none }
}

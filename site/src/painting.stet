// What a person has made: the crop that's painted on each plot, the roads, and the circles that
// are planted by hand.
import ./circle { Circle, Refusal, can_all_stand, has_an_opening, is_under, with_openings }
import ./crop { Crop }
import ./eraser { Eraser }
import ./geometry { Point, Segment }
import ./land { Plot }
import ./matching
import ./mirror
import ./patch
import ./paving
import ./proofs/symmetry { paint_matches, roads_match_exactly, sides_match_exactly }
import ./sector { Arm }
import ./stroke { Stroke }

part planting, filling

pub type Plots = List<Crop?> where it.size == land.plot_count

// The circles are in the order of their plots, so that the order they were planted in doesn't make
// one painting differ from another.
pub data Painting {
  plots: Plots = List.filled(land.plot_count, none),
  roads: List<Segment> = [],
  circles: List<Circle> = [],
}

// Bare desert gives none, and so does a spot that's off the land.
pub fn Painting.crop_at(self, spot: Point) -> Crop? { @plots[try land.plot_at(spot)] }

pub fn Painting.is_blank(self) -> Bool { @roads.is_empty() and @plots.all(paint => paint is none) }

pub fn Painting.has_paint_under(self, planted: Circle) -> Bool {
  claim result == every plot: Plot {
    if is_under(planted, plot) { @plots[plot] is not none }
  }

  planted.plots().all(plot => @plots[plot] is not none)
}

pub fn Painting.apply(edit self, stroke: Stroke) {
  // Only the eraser or a road can unplant a circle, and only by taking its paint or its openings.
  claim every planted in old @circles {
    @circles.has(planted) == match stroke.ink {
      :eraser => @has_paint_under(planted)
      :road => has_an_opening(planted, @roads)
      else => true
    }
  }

  claim if stroke.ink is not :circles(_, _) {
    every planted in @circles { (old @circles).has(planted) }
  }

  // No stroke leaves a circle off the land, on another, or with nowhere to water.
  claim if can_all_stand(old @circles, old @roads) { can_all_stand(@circles, @roads) }

  // Mirror keeps the two sides alike. That a road unplants a circle only with its twin is tested.
  claim if stroke.is_mirrored and sides_match_exactly(old self) {
    if stroke.ink is :road {
      paint_matches(@plots) and roads_match_exactly(@roads)
    } else {
      sides_match_exactly(self)
    }
  }

  match stroke.ink {
    :crop(chosen) => @cover(stroke, chosen)
    :circles(chosen, arm) => for plot in stroke.planting_sites() {
      next = Circle { plot, arm }
      if stroke.is_mirrored { @plant_with_twin(next, chosen) } else { @plant(next, chosen) }
    }
    :road => @lay_road(stroke)
    :eraser => {
      @cover(stroke, none)
      prove every planted in @circles {
        if paint_matches(@plots) and @has_paint_under(planted) { @has_paint_under(planted.twin()) }
      }

      @circles = @circles.filter(planted => @has_paint_under(planted))
      @erase_roads(stroke)
    }
  }
}

fn Painting.paint_plots(edit self, chosen: [Plot], paint: Crop) {
  claim @circles == old @circles and @roads == old @roads
  claim every plot: Plot {
    @plots[plot] == if chosen.has(plot) { some(paint) } else { (old @plots)[plot] }
  }

  for plot in chosen { @plots[plot] = paint }
}

fn Painting.cover(edit self, stroke: Stroke, paint: Crop?) {
  claim if stroke.is_mirrored and paint_matches(old @plots) { paint_matches(@plots) }

  for plot in stroke.covered_plots() {
    @plots[plot] = paint
    if stroke.is_mirrored { @plots[mirror.plot(plot)] = paint }
  }
}

fn Painting.lay_road(edit self, stroke: Stroke) {
  @roads.append(paving.pieces_along(stroke))
  standing = with_openings(@circles, @roads)
  before = replace(edit @circles, standing)
  if stroke.is_mirrored { matching.mend_after_road(edit self, before) }
}

fn Painting.erase_roads(edit self, stroke: Stroke) {
  claim @plots == old @plots and @circles == old @circles
  claim if can_all_stand(@circles, old @roads) { can_all_stand(@circles, @roads) }
  claim if stroke.is_mirrored and roads_match_exactly(old @roads) { roads_match_exactly(@roads) }

  in_hand = Eraser {
    path: if stroke.is_mirrored { mirror.with_twins(stroke.segments()) } else { stroke.segments() },
    radius: stroke.radius,
    is_mirrored: stroke.is_mirrored,
    watered: @circles.filter_map(planted => planted.area_among(@roads)),
  }

  left = in_hand.rub_out(@roads)
  prove if can_all_stand(@circles, @roads) { can_all_stand(@circles, left) }
  before = replace(edit @roads, left)
  if stroke.is_mirrored { matching.mend_after_eraser(edit self, before) }
}

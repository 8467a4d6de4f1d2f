// What a person has made: the crop that's painted on each plot, the roads, and the circles that
// are planted by hand.
import ./circle { Circle, Refusal, can_all_stand, has_an_opening, is_under, with_openings }
import ./crop { Crop }
import ./eraser { Eraser }
import ./geometry { Point, Segment, distance }
import ./land { Plot }
import ./matching
import ./mirror
import ./patch
import ./sector { Arm }
import ./symmetry { paint_matches, roads_match_exactly, sides_match_exactly }

// Roads are kept in short pieces, so that most are quickly seen to be far from a field.
const longest_road_piece = 300

// A stroke keeps a point about this often, which smooths out the shakes of a hand.
const point_spacing = 150

pub type Ink = crop(Crop) | circles(Crop, Arm) | road | eraser

// One drag of the pointer. `radius` is the brush's, and doesn't apply to circles or a road. A
// mirrored stroke is also made at the twins of its points.
pub data Stroke { ink: Ink, radius: Int, points: List<Point>, is_mirrored: Bool = false }

// The last point follows the pointer, until it's far enough from the one before to be left behind.
pub fn Stroke.extend_to(edit self, spot: Point) {
  count = @points.size
  if count >= 2 and distance(@points[count - 2], @points[count - 1]) < F64(point_spacing) {
    @points.truncate(count - 1)
  }

  @points.push(spot)
}

// A stroke of one point is a dot.
pub fn Stroke.segments(self) -> List<Segment> {
  if @points is [only] { return [Segment { from: only, to: only }] }

  var segments = List<Segment>()
  for i in 1..@points.size {
    segments.push(Segment { from: @points[i - 1], to: @points[i] })
  }

  segments
}

// In order along the stroke. A plot comes up again each time that the stroke is back on it.
pub fn Stroke.plots(self) -> List<Plot> {
  @segments().flat_map(segment => land.plots_crossed(segment))
}

// What a brush or an eraser covers. The nine plots where it begins have room for the smallest
// circle, which those under the narrowest brush may not.
fn Stroke.covered_plots(self) -> List<Plot> {
  start = @points.first() else return []
  land.plots_round(start) + @segments().flat_map(segment => land.plots_along(segment, @radius))
}

// Why the stroke would plant nothing at this circle, or none if it would plant it.
fn Stroke.refusal(self, next: Circle, others: [Circle], roads: [Segment]) -> Refusal? {
  if @is_mirrored { next.refusal_with_twin(others, roads) } else { next.refusal(others, roads) }
}

fn Stroke.road_pieces(self) -> List<Segment> {
  claim if @is_mirrored { roads_match_exactly(result) }

  pieces = @segments()
    .flat_map(segment => cut_into_pieces(segment))
    .filter(piece => mirror.is_on_the_land(piece, @is_mirrored))

  if @is_mirrored { mirror.with_twins(pieces) } else { pieces }
}

fn cut_into_pieces(segment: Segment) -> List<Segment> {
  count = (distance(segment.from, segment.to) / F64(longest_road_piece)).ceil().to_int_clamped()
  List.filled_by(count, i => Segment {
    from: segment.point_at(i, count),
    to: segment.point_at(i + 1, count),
  })
}

pub type Plots = List<Crop?> where it.size == land.plot_count

// The circles are in the order of their plots, so that the order they were planted in doesn't make
// one painting differ from another.
pub data Painting {
  plots: Plots = List.filled(land.plot_count, none),
  roads: List<Segment> = [],
  circles: List<Circle> = [],
}

// Bare desert gives none, and so does a spot that's off the land.
pub fn Painting.crop_at(self, spot: Point) -> Crop? { @plots[try land.plot_at(spot)] }

pub fn Painting.is_blank(self) -> Bool { @roads.is_empty() and @plots.all(paint => paint is none) }

pub fn Painting.has_paint_under(self, planted: Circle) -> Bool {
  claim result == every plot: Plot {
    if is_under(planted, plot) { @plots[plot] is not none }
  }

  planted.plots().all(plot => @plots[plot] is not none)
}

pub fn Painting.apply(edit self, stroke: Stroke) {
  // Only the eraser or a road can unplant a circle, and only by taking its paint or its openings.
  claim every planted in old @circles {
    @circles.has(planted) == match stroke.ink {
      :eraser => @has_paint_under(planted)
      :road => has_an_opening(planted, @roads)
      else => true
    }
  }

  claim if stroke.ink is not :circles(_, _) {
    every planted in @circles { (old @circles).has(planted) }
  }

  // No stroke leaves a circle off the land, on another, or with nowhere to water.
  claim if can_all_stand(old @circles, old @roads) { can_all_stand(@circles, @roads) }

  // Mirror keeps the two sides alike. That a road unplants a circle only with its twin is tested.
  claim if stroke.is_mirrored and sides_match_exactly(old self) {
    if stroke.ink is :road {
      paint_matches(@plots) and roads_match_exactly(@roads)
    } else {
      sides_match_exactly(self)
    }
  }

  match stroke.ink {
    :crop(chosen) => @cover(stroke, chosen)
    :circles(chosen, arm) => for plot in stroke.plots() {
      invariant every planted in old @circles { @circles.has(planted) }

      next = Circle { plot, arm }
      if stroke.is_mirrored { @plant_with_twin(next, chosen) } else { @plant(next, chosen) }
    }
    :road => @lay_road(stroke)
    :eraser => {
      @cover(stroke, none)
      prove every planted in @circles {
        if paint_matches(@plots) and @has_paint_under(planted) { @has_paint_under(planted.twin()) }
      }

      @circles = @circles.filter(planted => @has_paint_under(planted))
      @erase_roads(stroke)
    }
  }
}

// The circles that this stroke would plant, in order along it, with any twin after its own.
pub fn Painting.circles_along(self, stroke: Stroke, arm: Arm) -> List<Circle> {
  var added = List<Circle>()
  for plot in stroke.plots() {
    next = Circle { plot, arm }
    if stroke.refusal(next, added, []) is none and stroke.refusal(next, @circles, @roads) is none {
      added.push(next)
      if stroke.is_mirrored { added.push(next.twin()) }
    }
  }

  added
}

// Each reason that a stroke which plants nothing meets, in order along it.
pub fn Painting.refusals_along(self, stroke: Stroke, arm: Arm) -> List<Refusal> {
  var met = List<Refusal>()
  for plot in stroke.plots() {
    if stroke.refusal(Circle { plot, arm }, @circles, @roads) is some(why) and not met.has(why) {
      met.push(why)
    }
  }

  // Only a stroke that's wholly off the land has no plots.
  if met.is_empty() { [:off_the_land] } else { met }
}

// Plants the circle and paints its plots, unless it's refused.
pub fn Painting.plant(edit self, planted: Circle, paint: Crop) {
  claim every other: Circle {
    @circles.has(other)
      == ((old @circles).has(other)
        or (other == planted and planted.refusal(old @circles, @roads) is none))
  }

  claim if planted.refusal(old @circles, old @roads) is not none { identical(self, old self) }
  claim @roads == old @roads
  claim if can_all_stand(old @circles, old @roads) { can_all_stand(@circles, @roads) }
  claim if planted.refusal(old @circles, old @roads) is none {
    every plot: Plot {
      @plots[plot] == if is_under(planted, plot) { some(paint) } else { (old @plots)[plot] }
    }
  }

  if planted.refusal(@circles, @roads) is not none { return }

  @paint_plots(planted.plots(), paint)
  @circles.insert(@circles.partition_point(other => other.plot < planted.plot), planted)
}

// Plants both or neither, since one alone would leave the sides unlike.
fn Painting.plant_with_twin(edit self, planted: Circle, paint: Crop) {
  spec is_refused = planted.refusal_with_twin(old @circles, old @roads) is not none
  claim every other: Circle {
    @circles.has(other)
      == ((old @circles).has(other)
        or (not is_refused and (other == planted or other == planted.twin())))
  }

  claim if is_refused { identical(self, old self) }
  claim @roads == old @roads
  claim if can_all_stand(old @circles, old @roads) { can_all_stand(@circles, @roads) }
  claim if sides_match_exactly(old self) { sides_match_exactly(self) }

  if planted.refusal_with_twin(@circles, @roads) is not none { return }

  @plant(planted, paint)
  @plant(planted.twin(), paint)
}

// What a click of Fill can find on a road, where it floods nothing.
pub table OnRoad | label: Str {
  spot           | "That spot"
  twin           | "That spot's twin"
}

pub fn Painting.flood(edit self, spot: Point, paint: Crop) -> OnRoad? {
  claim @circles == old @circles and @roads == old @roads
  claim if result is not none { identical(self, old self) }

  @paint_plots(patch.under(self, spot) else return :spot, paint)
  none
}

// Each patch is flooded to its own edges, which needn't match.
pub fn Painting.flood_with_twin(edit self, spot: Point, paint: Crop) -> OnRoad? {
  claim @circles == old @circles and @roads == old @roads
  claim if sides_match_exactly(old self) { sides_match_exactly(self) }

  (ours, theirs) = matching.patches_under(self, spot)
  @paint_plots((ours else []) + (theirs else []), paint)
  if ours is none { :spot } else if theirs is none { :twin } else { none }
}

fn Painting.paint_plots(edit self, chosen: [Plot], paint: Crop) {
  claim @circles == old @circles and @roads == old @roads
  claim every plot: Plot {
    @plots[plot] == if chosen.has(plot) { some(paint) } else { (old @plots)[plot] }
  }

  for done, plot in chosen {
    invariant every other: Plot {
      @plots[other] == if chosen[..done].has(other) { some(paint) } else { (old @plots)[other] }
    }

    @plots[plot] = paint
  }
}

fn Painting.cover(edit self, stroke: Stroke, paint: Crop?) {
  claim if stroke.is_mirrored and paint_matches(old @plots) { paint_matches(@plots) }

  for plot in stroke.covered_plots() {
    @plots[plot] = paint
    if stroke.is_mirrored { @plots[mirror.plot(plot)] = paint }
  }
}

fn Painting.lay_road(edit self, stroke: Stroke) {
  @roads.append(stroke.road_pieces())
  standing = with_openings(@circles, @roads)
  before = replace(edit @circles, standing)
  if stroke.is_mirrored { matching.mend_after_road(edit self, before) }
}

fn Painting.erase_roads(edit self, stroke: Stroke) {
  claim @plots == old @plots and @circles == old @circles
  claim if can_all_stand(@circles, old @roads) { can_all_stand(@circles, @roads) }
  claim if stroke.is_mirrored and roads_match_exactly(old @roads) { roads_match_exactly(@roads) }

  in_hand = Eraser {
    path: if stroke.is_mirrored { mirror.with_twins(stroke.segments()) } else { stroke.segments() },
    radius: stroke.radius,
    is_mirrored: stroke.is_mirrored,
    planted: @circles.filter_map(planted => planted.area_among(@roads)),
  }

  left = in_hand.rub_out(@roads)
  prove if can_all_stand(@circles, @roads) { can_all_stand(@circles, left) }
  before = replace(edit @roads, left)
  if stroke.is_mirrored { matching.mend_after_eraser(edit self, before) }
}

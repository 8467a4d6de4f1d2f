// Keeps two sides matching when their roads were drawn alike by hand. Such roads are cut into
// different pieces, and rounded differently. A painter can't see that, so they count as matching.
//
// Where that difference alone would part the sides, Mirror makes up for it. There are three cases,
// and a function here for each: `mend_after_road`, `mend_after_eraser` and `flood_alike`.
import ./circle { Circle, can_all_stand, with_openings }
import ./crop { Crop }
import ./geometry { Segment }
import ./land { Plot }
import ./mirror
import ./painting { Painting }
import ./proofs/symmetry { roads_match_exactly }
import ./steps { Steps }

// Rounding can put each side's pieces a meter or so off the line that was drawn.
const leeway = 3

// Roads that are a meter apart can leave an opening to a circle and not to its twin. The roads are
// then evened out, and have their say again. `planted` are the circles from before the new road.
pub fn mend_after_road(edit canvas: Painting, planted: [Circle]) {
  if all_have_twins(planted) and not all_have_twins(canvas.circles) and roads_match(canvas.roads) {
    canvas.roads = evened_out(canvas.roads)
    canvas.circles = with_openings(planted, canvas.roads)
  }
}

// Where the Eraser only grazes roads that are a meter apart, their gaps can differ by far more.
// What's left is then evened out, unless that would unplant a circle.
pub fn mend_after_eraser(edit canvas: Painting, roads_before: [Segment]) {
  claim canvas.plots == old canvas.plots and canvas.circles == old canvas.circles
  claim if roads_match_exactly(old canvas.roads) { canvas.roads == old canvas.roads }
  claim if can_all_stand(canvas.circles, old canvas.roads) {
    can_all_stand(canvas.circles, canvas.roads)
  }

  if roads_match(canvas.roads) or not roads_match(roads_before) { return }

  evened = evened_out(canvas.roads)
  if canvas.circles.all(planted => planted.area_among(evened) is not none) { canvas.roads = evened }
}

// Roads that are a meter apart can hold back different plots. So on sides that match, Fill floods
// the patch that's clicked and its mirror image, and doesn't look for the twin's own.
pub fn flood_alike(edit canvas: Painting, clicked: [Plot], paint: Crop) {
  for plot in clicked {
    canvas.plots[plot] = paint
    canvas.plots[mirror.plot(plot)] = paint
  }
}

// Whether Fill should do that. `turned` is the painting with east and west changed round.
pub fn sides_match(canvas: Painting, turned: Painting) -> Bool {
  turned.plots == canvas.plots and roads_match(canvas.roads)
}

// Whether each center line on the land has another within `leeway` of its twin.
fn roads_match(roads: [Segment]) -> Bool {
  claim if roads_match_exactly(roads) { result }

  pieces = Set.of(roads)
  roads.all(road => pieces.has(mirror.segment(road)) or is_paved(mirror.segment(road), roads))
}

fn is_paved(line: Segment, roads: [Segment]) -> Bool {
  steps = Steps(line)
  for step, is_near in steps.within(leeway, roads.filter(road => road.comes_within(leeway, line))) {
    spot = steps.spot_after(step)
    if not is_near and (land.contains(spot) or land.contains(mirror.spot(spot))) { return false }
  }

  true
}

// Roads that match, with the east side's made the exact twins of the west's.
fn evened_out(roads: [Segment]) -> List<Segment> {
  claim roads_match_exactly(result)

  mirror.with_twins(roads.filter(road => min(road.from.x, road.to.x) <= land.width / 2 + leeway))
}

// A painting's circles are in the order of their plots.
fn all_have_twins(circles: [Circle]) -> Bool {
  circles.map(planted => planted.twin()).sorted_by(twin => twin.plot) == circles
}

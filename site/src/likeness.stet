// Roads that were drawn alike by hand are cut into different pieces, and rounded differently. A
// painter can't see that, so Mirror has to count them as matching.
import ./geometry { Segment }
import ./land
import ./mirror
import ./steps { Steps }
import ./symmetry { roads_match }

// Rounding can put each side's pieces a meter or so off the line that was drawn.
const leeway = 3

// Whether each center line on the land has another within `leeway` of its twin.
pub fn roads_look_alike(roads: [Segment]) -> Bool {
  claim if roads_match(roads) { result }

  pieces = Set.of(roads)
  roads.all(road => pieces.has(mirror.segment(road)) or is_paved(mirror.segment(road), roads))
}

fn is_paved(line: Segment, roads: [Segment]) -> Bool {
  steps = Steps(line)
  for step, is_near in steps.within(leeway, roads.filter(road => road.comes_within(leeway, line))) {
    spot = steps.spot_after(step)
    if not is_near and (land.contains(spot) or land.contains(mirror.spot(spot))) { return false }
  }

  true
}

// Roads that look alike, with the east side's made the exact twins of the west's.
pub fn evened_out(roads: [Segment]) -> List<Segment> {
  claim roads_match(result)

  mirror.with_twins(roads.filter(road => min(road.from.x, road.to.x) <= land.width / 2 + leeway))
}

// A farm, and the rules that it always keeps. planner.stet chooses where to build, but the only way
// to build is `Farm.build_at`, so no choice of its can break them.
import ./crop { Crop }
import ./geometry { Point, Segment }
import ./land { Plot }
import ./majority { is_most_painted, most_painted }
import ./sector { Arm, Sector, are_apart, is_watered }
import ./spacing { Share, is_on_road }
import ./survey { Survey }

// The pivot stands in the middle of `plot`.
pub data Field { plot: Plot, area: Sector, crop: Crop }

pub type Farm { pub readonly survey: Survey, pub readonly fields: List<Field> }
  // Fields keep off each other, and off the roads.
  claim every later in 0..@fields.size {
    every earlier in 0..later { are_apart(@fields[earlier].area, @fields[later].area) }
  }
  claim every field in @fields {
    every road in @survey.painting.roads { field.area.clears(road) }
  }
  // Each arm is a listed one, and turns as far as the roads and the paint allow.
  claim every field in @fields { @survey.arms.has(field.area.arm) }
  claim every field in @fields {
    @survey.widest_sector(field.plot, field.area.arm) == field.area
  }
  claim every field in @fields { field.area.center == land.middle_of(field.plot) }
  // No longer arm fitted at its center, even before the later fields were there.
  claim every i, field in @fields {
    every longer in @survey.arms {
      if longer.meters > field.area.arm.meters {
        fit(@survey, @fields[..i], field.plot, longer) is none
      }
    }
  }
  // Each field takes the color most painted beneath it.
  claim every field in @fields { is_most_painted(@survey.painting, field.area, field.crop) }

pub fn Farm.new(take ground: Survey) -> Farm { Farm { survey: ground, fields: [] } }

// What this arm would water from this plot, or none if it doesn't fit there. An edge shortens a
// sweep, but a neighbor rules it out, which keeps the slices along the edges.
pub fn fit(ground: Survey, neighbors: [Field], plot: Plot, arm: Arm) -> Sector? {
  area = try ground.widest_sector(plot, arm)
  if not has_room(neighbors, area) { return none }

  // The survey has already steered round the roads. Checking again means that it needn't be
  // trusted.
  if not ground.painting.roads.all(road => area.clears(road)) { return none }
  area
}

pub fn has_room(neighbors: [Field], area: Sector) -> Bool {
  neighbors.all(neighbor => are_apart(neighbor.area, area))
}

// Builds a pivot with the longest arm that fits here, if any does.
pub fn Farm.build_at(edit self, plot: Plot) -> Sector? {
  claim if result is none {
    every arm in @survey.arms { fit(@survey, @fields, plot, arm) is none }
  }

  claim identical(@survey, old @survey)
  claim @fields.size == old @fields.size + if result is none { 0 } else { 1 }

  for arm in Arm.all {
    if not @survey.arms.has(arm) { continue }
    area = fit(@survey, @fields, plot, arm) else continue
    @fields.push(Field { plot, area, crop: most_painted(@survey.painting, area) })
    return area
  }

  none
}

pub proof fn no_spot_is_watered_twice(farm: Farm, earlier: Int, later: Int, spot: Point) {
  require 0 <= earlier < later < farm.fields.size
  claim not (is_watered(farm.fields[earlier].area, spot)
    and is_watered(farm.fields[later].area, spot))

  spacing.no_spot_is_shared(farm.fields[earlier].area, farm.fields[later].area, spot)
}

pub proof fn no_road_is_watered(
  farm: Farm,
  field: Field,
  road: Segment,
  share: Share,
  spot: Point,
) {
  require farm.fields.has(field) and farm.survey.painting.roads.has(road)
  require is_on_road(road, share, spot)
  claim not is_watered(field.area, spot)

  spacing.road_stays_dry(field.area, road, share, spot)
}

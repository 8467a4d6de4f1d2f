// A farm, and the rules that it always keeps. planner.stet chooses where to build, but the only way
// to build is `Farm.build_at`, so no choice of its can break them.
import ./crop { Crop }
import ./geometry { Point, Segment }
import ./land { Plot }
import ./majority { is_most_painted, most_painted }
import ./reach { may_take, sector_at, takes }
import ./room { leave_room }
import ./sector { Arm, Sector, Sweep, are_apart, is_watered }
import ./spacing { Share, is_on_road }
import ./survey { Survey }

// The pivot stands in the middle of `plot`.
pub data Field { plot: Plot, area: Sector, crop: Crop }

pub type Farm { pub readonly survey: Survey, pub readonly fields: List<Field> }
  claim keeps_the_rules(@survey, @fields)

// The three rules in README.md.
pub spec fn keeps_the_rules(ground: Survey, fields: [Field]) -> Bool {
  keep_their_distance(ground, fields)
    and have_the_longest_arms(ground, fields)
    and every field in fields { is_most_painted(ground.painting, field.area, field.crop) }
}

// Fields keep off each other, and off the roads.
spec fn keep_their_distance(ground: Survey, fields: [Field]) -> Bool {
  every i, field in fields {
    (every earlier in 0..i { are_apart(fields[earlier].area, field.area) })
      and every road in ground.painting.roads { field.area.clears(road) }
  }
}

// Each arm is a listed one, and turns as far as the roads and the paint allow. No longer one fitted
// at its center, even before the later fields were there.
spec fn have_the_longest_arms(ground: Survey, fields: [Field]) -> Bool {
  every i, field in fields {
    ground.arms.has(field.area.arm)
      and field.area.center == land.middle_of(field.plot)
      and takes(ground, field.plot, field.area.arm, field.area.sweep)
      and every longer in ground.arms {
        if longer.meters > field.area.arm.meters {
          not fits(ground, fields[..i], field.plot, longer)
        }
      }
  }
}

// An arm fits if any of its openings is wide enough, and meets no other field.
pub spec fn fits(ground: Survey, neighbors: [Field], plot: Plot, arm: Arm) -> Bool {
  opaque

  any sweep: Sweep { fits_in(ground, neighbors, plot, arm, sweep) }
}

spec fn fits_in(ground: Survey, neighbors: [Field], plot: Plot, arm: Arm, sweep: Sweep) -> Bool {
  may_take(ground, plot, arm, sweep)
    and every neighbor in neighbors { leave_room(neighbor.area, sector_at(plot, arm, sweep)) }
}

pub fn Farm.new(take ground: Survey) -> Farm { Farm { survey: ground, fields: [] } }

// What this arm would water from this plot, or none if it doesn't fit there. An edge shortens a
// sweep, but a neighbor rules it out, which keeps the slices along the edges.
pub fn fit(ground: Survey, neighbors: [Field], plot: Plot, arm: Arm) -> Sector? {
  claim if fits(ground, neighbors, plot, arm) { result is not none }
  claim if result is some(found) {
    found == sector_at(plot, arm, found.sweep)
      and takes(ground, plot, arm, found.sweep)
      and (every neighbor in neighbors { are_apart(neighbor.area, found) })
      and every road in ground.painting.roads { found.clears(road) }
  }

  area = try ground.widest_sector(plot, arm)
  if not has_room(neighbors, area) { return none }
  area
}

pub fn has_room(neighbors: [Field], area: Sector) -> Bool {
  claim if result {
    every neighbor in neighbors { are_apart(neighbor.area, area) }
  } else {
    any neighbor in neighbors { not leave_room(neighbor.area, area) }
  }

  for neighbor in neighbors {
    if not are_apart(neighbor.area, area) { return false }
  }

  true
}

// Builds a pivot with the longest arm that fits here, if any does.
pub fn Farm.build_at(edit self, plot: Plot) -> Sector? {
  claim if result is none {
    every arm in @survey.arms { not fits(@survey, @fields, plot, arm) }
  }

  claim identical(@survey, old @survey)
  claim @fields.size == old @fields.size + if result is none { 0 } else { 1 }

  for tried, arm in Arm.all {
    invariant every longer in @survey.arms {
      if Int(longer) < tried { not fits(@survey, @fields, plot, longer) }
    }

    if not @survey.arms.has(arm) { continue }
    area = fit(@survey, @fields, plot, arm) else continue
    @fields.push(Field { plot, area, crop: most_painted(@survey.painting, area) })
    return area
  }

  none
}

pub proof fn no_spot_is_watered_twice(
  ground: Survey,
  fields: [Field],
  earlier: Int,
  later: Int,
  spot: Point,
) {
  require keeps_the_rules(ground, fields)
  require 0 <= earlier < later < fields.size
  claim not (is_watered(fields[earlier].area, spot) and is_watered(fields[later].area, spot))

  spacing.no_spot_is_shared(fields[earlier].area, fields[later].area, spot)
}

pub proof fn no_road_is_watered(
  ground: Survey,
  fields: [Field],
  field: Field,
  road: Segment,
  share: Share,
  spot: Point,
) {
  require keeps_the_rules(ground, fields)
  require fields.has(field) and ground.painting.roads.has(road)
  require is_on_road(road, share, spot)
  claim not is_watered(field.area, spot)

  spacing.road_stays_dry(field.area, road, share, spot)
}

// A farm, and the rules that its fields keep. planner.stet chooses where to build, but its only way
// to build is `Farm.build_at`, so no choice of its can break them.
import ./circle { Circle }
import ./crop { Crop }
import ./geometry { Point, Segment }
import ./land { Plot }
import ./majority { is_most_painted, most_painted }
import ./proofs/reach { is_widest_left, may_take, outranks, sector_at }
import ./proofs/room { leave_room }
import ./proofs/spacing { Share, is_on_road }
import ./sector { Arm, Sector, Sweep, are_apart, is_watered }
import ./survey { Survey }

// The pivot stands in the middle of `plot`.
pub data Field { plot: Plot, area: Sector, crop: Crop, is_planted: Bool = false }

pub type Farm { pub readonly survey: Survey, pub readonly fields: List<Field> }
  claim fields_keep_their_rules(@survey, @fields)

// README.md's rules 1 to 3, and that each planted circle is a field. The rules for strokes are
// claims in painting.stet, and those for earlier paintings are in shelf.stet.
pub spec fn fields_keep_their_rules(ground: Survey, fields: [Field]) -> Bool {
  keep_their_distance(ground, fields)
    and stand_as_planted(ground, fields)
    and have_the_longest_arms(ground, fields)
    and every field in fields { is_most_painted(ground.painting, field.area, field.crop) }
}

// Fields keep off each other, and off the roads.
spec fn keep_their_distance(ground: Survey, fields: [Field]) -> Bool {
  every i, field in fields {
    (every earlier in 0..i { are_apart(fields[earlier].area, field.area) })
      and every road in ground.painting.roads { field.area.clears(road) }
  }
}

// The first fields are the planted circles, and no others count as planted.
spec fn stand_as_planted(ground: Survey, fields: [Field]) -> Bool {
  circles = ground.painting.circles
  circles.size <= fields.size and every i, field in fields {
    if i < circles.size { stands_for(ground, field, circles[i]) } else { not field.is_planted }
  }
}

// Only the roads have a say in a planted field's shape.
spec fn stands_for(ground: Survey, field: Field, planted: Circle) -> Bool {
  field.is_planted
    and field.plot == planted.plot
    and field.area == sector_at(planted.plot, planted.arm, field.area.sweep)
    and is_widest_left(ground.painting.roads, planted.plot, planted.arm, field.area.sweep)
}

// Each packed field was the best that its center could have, even before the later fields were
// there.
spec fn have_the_longest_arms(ground: Survey, fields: [Field]) -> Bool {
  every i in ground.painting.circles.size..fields.size { was_best(ground, fields, i, fields[i]) }
}

// The arm is a listed one, and turns through one of its openings. Whatever would have been better
// had one of the first `built` fields in its way.
spec fn was_best(ground: Survey, fields: [Field], built: Int, field: Field) -> Bool {
  require 0 <= built <= fields.size

  ground.arms.has(field.area.arm)
    and field.area.center == land.middle_of(field.plot)
    and may_take(ground, field.plot, field.area.arm, field.area.sweep)
    and every arm: Arm {
      every sweep: Sweep {
        if is_better(ground, arm, sweep, field.area) and may_take(ground, field.plot, arm, sweep) {
          any earlier in 0..built {
            not leave_room(fields[earlier].area, sector_at(field.plot, arm, sweep))
          }
        }
      }
    }
}

// A longer listed arm in any opening, or the same arm in one that it prefers.
spec fn is_better(ground: Survey, arm: Arm, sweep: Sweep, built: Sector) -> Bool {
  (ground.arms.has(arm) and arm.meters > built.arm.meters)
    or (arm == built.arm and outranks(sweep, built.sweep))
}

// An arm fits in an opening that's wide enough, and meets no other field.
pub spec fn fits(ground: Survey, neighbors: [Field], plot: Plot, arm: Arm, sweep: Sweep) -> Bool {
  may_take(ground, plot, arm, sweep)
    and every neighbor in neighbors { leave_room(neighbor.area, sector_at(plot, arm, sweep)) }
}

// A new farm has the planted circles, and nothing else.
pub fn Farm.new(take ground: Survey) -> Farm {
  claim identical(result.survey, ground)

  var fields = List<Field>()
  for done, planted in ground.painting.circles {
    invariant fields.size == done and keep_their_distance(ground, fields)
    invariant every i, field in fields { stands_for(ground, field, ground.painting.circles[i]) }

    area = planted.area_among(ground.painting.roads) else panic("a planted circle has no opening")
    if not has_room(fields, area) { panic("two planted circles overlap") }
    crop = most_painted(ground.painting, area)
    fields.push(Field { plot: planted.plot, area, crop, is_planted: true })
  }

  Farm { survey: ground, fields }
}

// What this arm would water from this plot, or none if it doesn't fit there. An edge shortens an
// opening, but a neighbor rules it out, which keeps the slices along the edges.
pub fn fit(ground: Survey, neighbors: [Field], plot: Plot, arm: Arm) -> Sector? {
  claim every sweep: Sweep {
    if fits(ground, neighbors, plot, arm, sweep) {
      result is some(found) and not outranks(sweep, found.sweep)
    }
  }

  claim if result is some(found) {
    found == sector_at(plot, arm, found.sweep)
      and may_take(ground, plot, arm, found.sweep)
      and (every neighbor in neighbors { are_apart(neighbor.area, found) })
      and every road in ground.painting.roads { found.clears(road) }
  }

  openings = ground.openings(plot, arm)
  for tried, sweep in openings {
    invariant every blocked in openings[..tried] { not fits(ground, neighbors, plot, arm, blocked) }

    area = Sector { center: land.middle_of(plot), arm, sweep }
    if has_room(neighbors, area) { return area }
  }

  none
}

pub fn has_room(neighbors: [Field], area: Sector) -> Bool {
  claim if result {
    every neighbor in neighbors { are_apart(neighbor.area, area) }
  } else {
    any neighbor in neighbors { not leave_room(neighbor.area, area) }
  }

  for neighbor in neighbors {
    if not are_apart(neighbor.area, area) { return false }
  }

  true
}

// Builds a pivot with the longest arm that fits here, if any does.
pub fn Farm.build_at(edit self, plot: Plot) -> Sector? {
  claim if result is none {
    every arm in @survey.arms {
      every sweep: Sweep { not fits(@survey, @fields, plot, arm, sweep) }
    }
  }

  claim identical(@survey, old @survey)
  claim @fields.size == old @fields.size + if result is none { 0 } else { 1 }

  for tried, arm in Arm.all {
    invariant every longer in @survey.arms {
      if Int(longer) < tried {
        every sweep: Sweep { not fits(@survey, @fields, plot, longer, sweep) }
      }
    }

    if not @survey.arms.has(arm) { continue }
    area = fit(@survey, @fields, plot, arm) else continue
    field = Field { plot, area, crop: most_painted(@survey.painting, area) }
    add_field(@survey, edit @fields, field)
    return area
  }

  none
}

// This has a function to itself because its proof is too slow among a Farm's other rules.
fn add_field(ground: Survey, edit fields: List<Field>, take field: Field) {
  proved require have_the_longest_arms(ground, fields)
  proved require was_best(ground, fields, fields.size, field)
  claim have_the_longest_arms(ground, fields) and fields == old fields + [field]

  fields.push(field)
}

pub proof fn no_spot_is_watered_twice(
  ground: Survey,
  fields: [Field],
  earlier: Int,
  later: Int,
  spot: Point,
) {
  require fields_keep_their_rules(ground, fields)
  require 0 <= earlier < later < fields.size
  claim not (is_watered(fields[earlier].area, spot) and is_watered(fields[later].area, spot))

  spacing.no_spot_is_shared(fields[earlier].area, fields[later].area, spot)
}

pub proof fn no_center_has_two_fields(ground: Survey, fields: [Field], earlier: Int, later: Int) {
  require fields_keep_their_rules(ground, fields)
  require 0 <= earlier < later < fields.size
  claim fields[earlier].area.center != fields[later].area.center

  no_spot_is_watered_twice(ground, fields, earlier, later, fields[earlier].area.center)
}

pub proof fn no_road_is_watered(
  ground: Survey,
  fields: [Field],
  field: Field,
  road: Segment,
  share: Share,
  spot: Point,
) {
  require fields_keep_their_rules(ground, fields)
  require fields.has(field) and ground.painting.roads.has(road)
  require is_on_road(road, share, spot)
  claim not is_watered(field.area, spot)

  spacing.road_stays_dry(field.area, road, share, spot)
}

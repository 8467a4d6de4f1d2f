// Chooses where the pivots go. The same survey always gives the same farm.
import ./farm { Farm, has_room }
import ./land { Plot }
import ./sector { Arm, Sector, spoke }
import ./survey { Survey }

// Round the planted circles, packs in the longest arm wherever it will go, then the next longest,
// and so on.
pub fn plan(ground: Survey) -> Farm {
  claim identical(result.survey, ground)

  var planned = Farm(ground)
  var watered = WateredPlots {}
  for field in planned.fields { watered.add(field.area) }

  for arm in Arm.all {
    if not ground.arms.has(arm) { continue }

    for (plot, area) in candidates(ground, arm, watered) {
      if watered.are_in_the_way_of(area) or not has_room(planned.fields, area) { continue }
      if planned.build_at(plot) is some(built) { watered.add(built) }
    }
  }

  planned
}

// Full circles come first, and then the slices from the widest to the narrowest. Equal ones stay in
// reading order, which stacks them snugly against each other.
fn candidates(ground: Survey, arm: Arm, watered: WateredPlots) -> List<(Plot, Sector)> {
  var found = List<(Plot, Sector)>()
  for plot in 0..land.plot_count {
    if watered.is_wet[plot] { continue }
    for sweep in ground.openings(plot, arm) {
      area = Sector { center: land.middle_of(plot), arm, sweep }
      if not watered.are_in_the_way_of(area) { found.push((plot, area)) }
    }
  }

  found.sort_by(((_, area)) => -area.sweep.count)
  found
}

// The plots whose middles already get water. They rule out most candidates far sooner than
// comparing shapes would, and never rule out one that fits.
type WateredPlots { is_wet: List<Bool> = List.filled(land.plot_count, false) }

fn WateredPlots.add(edit self, area: Sector) {
  for plot in land.plots_in_disc(area.center, area.arm.meters) {
    if area.waters(land.middle_of(plot)) { @is_wet[plot] = true }
  }
}

fn WateredPlots.are_in_the_way_of(self, area: Sector) -> Bool {
  for step in reverse 0..=area.arm.meters / land.plot_meters {
    for wedge in area.sweep.first..=area.sweep.end() {
      plot = land.plot_at(area.center.plus(spoke(wedge).times(step))) else continue
      if @is_wet[plot] and area.waters(land.middle_of(plot)) { return true }
    }
  }

  false
}

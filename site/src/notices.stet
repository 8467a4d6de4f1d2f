// What the page says when the map alone wouldn't explain what has happened.
import widgets/toasts
import ./circle { Refusal }
import ./painting { OnRoad }

pub fn nothing_planted(refusals: [Refusal]) {
  reasons = refusals.map(why => why.would).join(", or ")
  toasts.show("Nothing was planted. A circle there would {reasons}.", kind: :warning)
}

pub fn road_unplanted(count: Int) {
  toasts.show(
    "That road unplanted {count.with_noun("circle", "circles")}, by leaving no opening of the least sweep.",
    kind: :warning,
  )
}

pub fn nothing_flooded(which: OnRoad) {
  toasts.show("{which.label} is on a road, so nothing was flooded there.", kind: :warning)
}

pub fn no_room_for_other_tab() {
  toasts.show(
    "Your changes couldn't be saved. There's no room to set aside another tab's painting.",
    kind: :error,
  )
}

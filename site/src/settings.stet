// How the person wants the farm laid out. These are kept between visits, as the painting is.
import json { Json }
import storage
import ./sector { Arm }

// With nothing longer than the arms after these, there would be more fields than a browser can
// draw.
pub const longest_arm_choices: List<Arm> = [:m400, :m300, :m200, :m150]

data Settings { longest_arm: Arm = :m400, stops_at_colors: Bool = true }
Settings is Json

live kept = storage.slot("settings", Settings {})

pub live longest_arm = @kept.value.longest_arm
pub live arms = Arm.all.filter(arm => arm.meters <= @longest_arm.meters)
pub live stops_at_colors = @kept.value.stops_at_colors

pub fn set_longest_arm(arm: Arm) { @kept.change(it => it.longest_arm = arm) }

pub fn set_stops_at_colors(stops: Bool) { @kept.change(it => it.stops_at_colors = stops) }

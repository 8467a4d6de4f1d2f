// The turning year, and what it does to the colors of the land.
import colors { Color, rgb }
import ./crop { Crop }

pub const season_seconds = 15.0

// A season looks the same for most of its length, and fades into the next over this much of it.
const fade_seconds = 6.0

// A fade repaints every field, so it goes in steps and not at every frame.
const fade_steps = 48.0

// Every crop leans toward `cast` by `lean`. `rows` is what shows between its rows, such as young
// leaves or snow, in rings that are `row_meters` wide.
pub table Season | label: Str | cast: Color | lean: F64 | rows: Color | row_meters: F64
    | snow: F64 {
  spring | "Spring" | rgb(170, 220, 120) | 0.1  | rgb(92, 170, 64).with_alpha(135)   | 14.0 | 0.0
  summer | "Summer" | rgb(20, 100, 40)   | 0.06 | rgb(22, 90, 38).with_alpha(90)     | 10.0 | 0.0
  autumn | "Autumn" | rgb(255, 255, 255) | 0.0  | rgb(150, 92, 14).with_alpha(85)    | 10.0 | 0.0
  winter | "Winter" | rgb(176, 180, 190) | 0.2  | rgb(255, 255, 255).with_alpha(165) | 16.0 | 0.72
}

// A time of year, at which `season` has faded into the next by a share of `fade`.
pub data TimeOfYear { season: Season, fade: F64 }

pub fn time_of_year(seconds: F64) -> TimeOfYear {
  seasons_gone = (seconds / season_seconds).floor().to_int_clamped()
  seconds_left = season_seconds - seconds.floor_mod(season_seconds)
  fade = (max(1.0 - seconds_left / fade_seconds, 0.0) * fade_steps).floor() / fade_steps
  TimeOfYear { season: Season.all[seasons_gone.floor_mod(Season.all.size)], fade }
}

fn TimeOfYear.next(self) -> Season { Season.all[(Int(@season) + 1) % Season.all.size] }

pub fn TimeOfYear.color_of(self, grown: Crop) -> Color {
  mix(
    mix(grown.color, @season.cast, @season.lean),
    mix(grown.color, @next().cast, @next().lean),
    @fade,
  )
}

pub fn TimeOfYear.rows(self) -> Color { mix(@season.rows, @next().rows, @fade) }

pub fn TimeOfYear.row_meters(self) -> F64 { between(@season.row_meters, @next().row_meters, @fade) }

// How thickly the desert is covered, from 0 to 1.
pub fn TimeOfYear.snow(self) -> F64 { between(@season.snow, @next().snow, @fade) }

pub fn lightened(color: Color, amount: F64) -> Color {
  (lightness, a, b) = color.to_oklab()
  colors.oklab(lightness + amount, a, b)
}

fn mix(from: Color, to: Color, share: F64) -> Color {
  (start, end) = (from.to_oklab(), to.to_oklab())
  alpha = between(F64(from.alpha()), F64(to.alpha()), share).to_int_clamped(0, 255)
  colors.oklab(
    between(start.0, end.0, share),
    between(start.1, end.1, share),
    between(start.2, end.2, share),
  ).with_alpha(u8(alpha))
}

fn between(from: F64, to: F64, share: F64) -> F64 { from + (to - from) * share }

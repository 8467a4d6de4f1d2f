// The turning year, and what it does to the colors of the land.
import colors { Color, rgb }
import ./crop { Crop }

pub const season_seconds = 15.0

// A fade repaints every field, so it goes in steps and not at every frame.
const fade_steps = 48.0

const soil = rgb(172, 134, 92)

// Every crop leans toward `cast` by `lean`. `rows` is what shows between its rows, such as soil or
// snow, in rings that are `row_meters` wide, out of every 50. A season looks the same until its
// last `fade_seconds`, in which it fades into the next. For summer that's all of it, as the rows
// fill in.
pub table Season | label: Str | cast: Color | lean: F64 | rows: Color | row_meters: F64 | snow: F64
    | fade_seconds: F64 {
  spring | "Spring" | rgb(170, 220, 120) | 0.02 | soil                               | 31.0 | 0.0  | 6.0
  summer | "Summer" | rgb(20, 100, 40)   | 0.06 | soil                               | 18.0 | 0.0  | 15.0
  autumn | "Autumn" | rgb(255, 255, 255) | 0.0  | rgb(150, 92, 14).with_alpha(85)    | 10.0 | 0.0  | 6.0
  winter | "Winter" | rgb(176, 180, 190) | 0.2  | rgb(255, 255, 255).with_alpha(165) | 16.0 | 0.72 | 6.0
}

// There's so much soil in spring that one shade of it would make some crops pass for others from
// afar. So each crop's is lighter or darker, and far enough from the crop for the rows to show.
table soil_shade(grown: Crop) -> F64 {
  :alfalfa   => -0.08
  :lettuce   => -0.09
  :sunflower => 0.1
  :marigold  => -0.08
  :chile     => -0.06
  :clover    => 0.02
  :lavender  => -0.04
  :flax      => -0.015
  :cotton    => 0.19
  :sorghum   => -0.19
}

fn Season.rows_of(self, grown: Crop) -> Color {
  if @rows == soil { lightened(soil, soil_shade(grown)) } else { @rows }
}

// A time of year, at which `season` has faded into the next by a share of `fade`.
pub data TimeOfYear { season: Season, fade: F64 }

pub fn time_of_year(seconds: F64) -> TimeOfYear {
  seasons_gone = (seconds / season_seconds).floor().to_int_clamped()
  seconds_left = season_seconds - seconds.floor_mod(season_seconds)
  season = Season.all[seasons_gone.floor_mod(Season.all.size)]
  fade = (max(1.0 - seconds_left / season.fade_seconds, 0.0) * fade_steps).floor() / fade_steps
  TimeOfYear { season, fade }
}

fn TimeOfYear.next(self) -> Season { Season.all[(Int(@season) + 1) % Season.all.size] }

pub fn TimeOfYear.color_of(self, grown: Crop) -> Color {
  mix(
    mix(grown.color, @season.cast, @season.lean),
    mix(grown.color, @next().cast, @next().lean),
    @fade,
  )
}

pub fn TimeOfYear.rows_of(self, grown: Crop) -> Color {
  mix(@season.rows_of(grown), @next().rows_of(grown), @fade)
}

pub fn TimeOfYear.row_meters(self) -> F64 { between(@season.row_meters, @next().row_meters, @fade) }

// How thickly the desert is covered, from 0 to 1.
pub fn TimeOfYear.snow(self) -> F64 { between(@season.snow, @next().snow, @fade) }

pub fn lightened(color: Color, amount: F64) -> Color {
  (lightness, a, b) = color.to_oklab()
  colors.oklab(lightness + amount, a, b)
}

fn mix(from: Color, to: Color, share: F64) -> Color {
  (start, end) = (from.to_oklab(), to.to_oklab())
  alpha = between(F64(from.alpha()), F64(to.alpha()), share).to_int_clamped(0, 255)
  colors.oklab(
    between(start.0, end.0, share),
    between(start.1, end.1, share),
    between(start.2, end.2, share),
  ).with_alpha(u8(alpha))
}

fn between(from: F64, to: F64, share: F64) -> F64 { from + (to - from) * share }

import colors
import ./crop { Crop }
import ./farm { Field }
import ./land
import ./seasons { lightened, time_of_year }
import ./sector { Sector, full_turn }
import ./testing/helpers { crop_most_like }

fn darkest_and_lightest() -> (F64, F64) {
  var darkest = 0.0, lightest = 0.0
  for plot in 0..land.plot_count {
    area = Sector { center: land.middle_of(plot), arm: :m400, sweep: full_turn }
    pivot = Pivot { field: Field { plot, area, crop: :flax }, starts_at: 0.0 }
    for shade in [of_field(pivot), of_late_part(pivot)] {
      (darkest, lightest) = (min(darkest, shade), max(lightest, shade))
    }
  }

  (darkest, lightest)
}

test "all year, even the lightest and darkest shades look more like their crop than like any other" {
  (darkest, lightest) = darkest_and_lightest()
  for seconds in 0..60 {
    now = time_of_year(F64(seconds))
    for grown in Crop.all {
      expect crop_most_like(lightened(now.color_of(grown), darkest), now) == grown
      expect crop_most_like(lightened(now.color_of(grown), lightest), now) == grown
    }
  }
}

// Autumn's colors are those of the paint.
test "blurred together with its soil, a growing field still looks most like its own paint" {
  (darkest, lightest) = darkest_and_lightest()
  for seconds in 0..=30 {
    now = time_of_year(F64(seconds))
    for grown in Crop.all {
      share = now.row_meters() / 50.0 * F64(now.rows_of(grown).alpha()) / 255.0
      for shade in [darkest, lightest] {
        (leaves, soil) =
          (lightened(now.color_of(grown), shade).to_oklab(), now.rows_of(grown).to_oklab())
        blurred = colors.oklab(
          leaves.0 + (soil.0 - leaves.0) * share,
          leaves.1 + (soil.1 - leaves.1) * share,
          leaves.2 + (soil.2 - leaves.2) * share,
        )
        expect crop_most_like(blurred, time_of_year(30.0)) == grown
      }
    }
  }
}

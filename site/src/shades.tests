import ./crop { Crop }
import ./farm { Field }
import ./helpers { crop_most_like }
import ./land
import ./seasons { lightened, time_of_year }
import ./sector { Sector, full_turn }

test "all year, even the lightest and darkest shades look more like their crop than like any other" {
  var darkest = 0.0, lightest = 0.0
  for plot in 0..land.plot_count {
    area = Sector { center: land.middle_of(plot), arm: :m400, sweep: full_turn }
    pivot = Pivot { field: Field { plot, area, crop: :flax }, starts_at: 0.0 }
    for shade in [of_field(pivot), of_late_part(pivot)] {
      (darkest, lightest) = (min(darkest, shade), max(lightest, shade))
    }
  }

  for seconds in 0..60 {
    now = time_of_year(F64(seconds))
    for grown in Crop.all {
      expect crop_most_like(lightened(now.color_of(grown), darkest), now) == grown
      expect crop_most_like(lightened(now.color_of(grown), lightest), now) == grown
    }
  }
}

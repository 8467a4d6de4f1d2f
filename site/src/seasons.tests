test "the seasons come in order, and come round again" {
  seen = [0.0, 14.9, 15.0, 30.0, 45.0, 60.0].map(seconds => time_of_year(seconds).season)
  expect seen == [:spring, :spring, :summer, :autumn, :winter, :spring]
}

test "snow falls at the end of autumn, and melts at the end of winter" {
  depths = [39.0, 42.0, 45.0, 57.0, 60.0].map(seconds => time_of_year(seconds).snow())
  expect depths == [0.0, 0.36, 0.72, 0.36, 0.0]
}

test "in autumn a crop has the color that it was painted in" (grown: Crop) {
  expect time_of_year(30.0).color_of(grown) == grown.color
}

test "all year, a crop looks more like its own paint than like any other" (
  grown: Crop,
  seconds: u8,
) {
  (lightness, a, b) = time_of_year(F64(seconds)).color_of(grown).to_oklab()
  nearest = Crop.all.min_by(other => {
    paint = other.color.to_oklab()
    (paint.0 - lightness).hypot(paint.1 - a).hypot(paint.2 - b)
  })

  expect nearest == grown
}

test "in spring most of a field is soil, and its rows fill in all through summer" {
  expect time_of_year(0.0).row_meters() > 30.0
  for grown in Crop.all {
    between_rows = time_of_year(0.0).rows_of(grown)
    expect between_rows.alpha() == 255
      and between_rows.red() > between_rows.green() > between_rows.blue()
  }

  for seconds in 10..=30 {
    expect time_of_year(F64(seconds)).row_meters() < time_of_year(F64(seconds - 1)).row_meters()
  }

  expect time_of_year(30.0).row_meters() == 10.0
}

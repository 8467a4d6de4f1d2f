test "the seasons come in order, and come round again" {
  seen = [0.0, 14.9, 15.0, 30.0, 45.0, 60.0].map(seconds => time_of_year(seconds).season)
  expect seen == [:spring, :spring, :summer, :autumn, :winter, :spring]
}

test "snow falls at the end of autumn, and melts at the end of winter" {
  depths = [39.0, 42.0, 45.0, 57.0, 60.0].map(seconds => time_of_year(seconds).snow())
  expect depths == [0.0, 0.36, 0.72, 0.36, 0.0]
}

test "in autumn a crop has the color that it was painted in" (grown: Crop) {
  expect time_of_year(30.0).color_of(grown) == grown.color
}

test "all year, a crop looks more like its own paint than like any other" (
  grown: Crop,
  seconds: u8,
) {
  (lightness, a, b) = time_of_year(F64(seconds)).color_of(grown).to_oklab()
  nearest = Crop.all.min_by(other => {
    paint = other.color.to_oklab()
    (paint.0 - lightness).hypot(paint.1 - a).hypot(paint.2 - b)
  })

  expect nearest == grown
}

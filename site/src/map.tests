// Holds what the map draws to the rules, by measuring the opening example.
import colors
import test_tabs { wait }
import ./farm { Field }
import ./layout { Layout, lay_out }
import ./samples { Sample }
import ./seasons { Season, time_of_year }
import ./sector { Arm }
import ./survey { Survey }
import ./testing/helpers { crop_most_like }
import ./testing/picture { Mark, with_class }
import ./testing/protractor { Fan, Spot, fan_of, spot_at }
import ./testing/tracing { Trace, rounding }
import ./testing/visitor { open_page }

with test_tabs

fn opening_layout() -> Layout { lay_out(Survey { painting: Sample.sunrise.paint() }) }

// `details` are whatever is drawn on the field, such as its rings and its late-sown part.
data DrawnField { body: Mark, details: List<Mark> = [] }

fn layer_with(marks: [Mark], name: Str) -> List<Mark> {
  layer = with_class(marks, name).layer
  found = marks.filter(mark => mark.layer == layer and mark.tag is not "svg" | "g")

  // Anything else wouldn't be measured rightly.
  expect found.all(
    mark => mark.tag == "path" and mark.get("transform") == "" and mark.get("style") == ""
  )
  found
}

fn drawn_fields(marks: [Mark]) -> List<DrawnField> {
  var found = List<DrawnField>()
  for mark in layer_with(marks, "field") {
    if mark.has_class("field") {
      found.push(DrawnField { body: mark })
    } else {
      found[found.size - 1].details.push(mark)
    }
  }

  found
}

type Progress = dry | part_way | watered

// The water has either reached just as far as the arm, or else covers the whole field.
fn measure(drawn: DrawnField, field: Field, tip: Spot) -> Progress {
  if drawn.body.traces().is_empty() {
    expect drawn.details.all(detail => detail.traces().is_empty())
    return :dry
  }

  [body] = drawn.body.traces() else panic("a field should be one shape")
  var whole = fan_of(field.area)
  if field.area.sweep.is_full() { whole.start = whole.center.bearing_of(body.corners[0]) }

  // The degree that's added and taken off allows for the rounding of a circle's start.
  passed = Fan {
    ..whole,
    turn: max((whole.center.bearing_of(tip) - whole.start + 1.0).floor_mod(360.0) - 1.0, 0.0),
  }

  (wet, progress) = if body.fills(whole) {
    (whole, Progress.watered)
  } else {
    (passed, Progress.part_way)
  }

  expect body.fills(wet) and drawn.body.line_width() == 7.0
  for detail in drawn.details {
    inset = Fan { ..wet, radius: wet.radius - detail.line_width() / 2.0 }
    expect detail.traces().all(part => part.is_inside(inset))
      and detail.get("stroke-linecap") == "butt"
  }

  progress
}

fn measure_all(marks: [Mark], fields: [Field]) -> List<Progress> {
  (drawn, arms) = (drawn_fields(marks), with_class(marks, "arms").traces())
  expect drawn.size == fields.size and arms.size == fields.size

  var progress = List<Progress>()
  for i, field in fields {
    fan = fan_of(field.area)
    [pivot, tip] = arms[i].corners else panic("an arm should be one line")
    expect pivot == fan.center
      and pivot.meters_to(tip).is_near(fan.radius, 0.1)
      and fan.meters_to(tip) < 0.1
    progress.push(measure(drawn[i], field, tip))
  }

  for mark in layer_with(marks, "arms") {
    if not mark.has_class("arms") {
      expect mark.traces().all(damp => is_in_its_field(damp, fields))
    }
  }

  progress
}

fn is_in_its_field(sliver: Trace, fields: [Field]) -> Bool {
  fields.any(
    field => sliver.corners.has(spot_at(field.area.center)) and sliver.is_inside(fan_of(field.area))
  )
}

test "each field is drawn as it was planned, and nothing shows outside it or ahead of its arm" {
  set_time_limit(2m)
  fields = opening_layout().fields
  expect Arm.all.all(arm => fields.any(field => field.area.arm == arm))
  expect fields.any(field => field.area.sweep.end() > 24)

  tab = open_page()
  expect measure_all(picture.save(tab), fields).all(progress => progress == :dry)

  // No arm is quick enough to have finished by now.
  wait(1500ms)
  early = measure_all(picture.save(tab), fields)
  expect early.has(:part_way) and not early.has(:watered)
  wait(2500ms)
  expect measure_all(picture.save(tab), fields).has(:part_way)
  wait(5s)
  expect measure_all(picture.save(tab), fields).all(progress => progress == :watered)
}

fn watered_picture() -> List<Mark> {
  tab = open_page()
  wait(9s)
  picture.save(tab)
}

fn pieces_of(mark: Mark) -> List<(Spot, Spot)> {
  mark.traces().flat_map(
    line => List.filled_by(line.corners.size - 1, i => (line.corners[i], line.corners[i + 1]))
  )
}

test "a road is drawn 80 m wide where it was laid, and over no field" {
  set_time_limit(2m)
  marks = watered_picture()
  route = with_class(marks, "roads")
  pieces = pieces_of(route)
  expect pieces == Sample.sunrise.paint().roads.map(road => (spot_at(road.from), spot_at(road.to)))

  coats = layer_with(marks, "roads").filter(mark => mark.get("d") == route.get("d"))
  expect coats.any(coat => coat.line_width() == 80.0)
  for coat in coats {
    // A square end or a mitered bend would stick out further.
    expect coat.get("stroke-linecap") == "round" and coat.get("stroke-linejoin") == "round"
    expect coat.line_width() <= 80.0 and coat.get("fill") == "none"
  }

  for drawn in drawn_fields(marks) {
    for spot in drawn.body.traces()[0].spots {
      expect pieces.all(((from, to)) => spot.meters_to_line(from, to) >= 40.0 - rounding)
    }
  }
}

test "the tracks that are drawn run from center to center, and link them all" {
  set_time_limit(2m)
  marks = watered_picture()
  centers = with_class(marks, "arms").traces().map(arm => arm.corners[0])
  var reached: List<Spot> = [centers[0]]
  for (from, to) in pieces_of(with_class(marks, "tracks")) {
    expect reached.has(from)
    reached.push(to)
  }

  expect reached.size == centers.size and centers.all(center => reached.has(center))
}

fn color_of(mark: Mark, name: Str) -> colors.Color {
  colors.parse(mark.get(name)) else panic("that isn't a color")
}

test "a track is solid brown, darker than the sand, and wider than an arm" {
  set_time_limit(2m)
  marks = watered_picture()
  (all, long) = (with_class(marks, "tracks"), with_class(marks, "long-tracks"))
  expect pieces_of(long) == pieces_of(all).filter(((from, to)) => from.meters_to(to) > 200.0)
  arm_width = with_class(marks, "arms").line_width()
  expect all.line_width() > 1.5 * arm_width and long.line_width() > 2.5 * arm_width
  sand = marks.first_where(mark => mark.get("filter") == "url(#sand)") else panic("there's no sand")
  for track in [all, long] {
    dirt = color_of(track, "stroke")
    expect dirt.red() > dirt.green() > dirt.blue() and track.get("stroke-opacity") == ""
    expect dirt.to_oklab().0 < color_of(sand, "fill").to_oklab().0 - 0.2
  }
}

test "in every season, each part of a field looks like the crop that it was given" {
  set_time_limit(2m)
  (fields, tab) = (opening_layout().fields, open_page())
  tab.click("Pause")
  for season in Season.all {
    tab.click(season.label)
    (drawn, now) = (drawn_fields(picture.save(tab)), time_of_year(15.0 * F64(Int(season))))
    for i, field in fields {
      for mark in [drawn[i].body]
          + drawn[i].details.filter(detail => detail.get("fill") != "none") {
        expect colors.parse(mark.get("fill")) is some(fill)
          and crop_most_like(fill, now) == field.crop
      }
    }
  }
}

test "in spring, each field is drawn with wide rings of its own crop's soil" {
  set_time_limit(2m)
  (fields, tab) = (opening_layout().fields, open_page())
  wait(9s)
  tab.click("Pause")
  tab.click("Spring")
  for i, drawn in drawn_fields(picture.save(tab)) {
    rings = drawn.details[drawn.details.size - 1]
    expect rings.traces().size == fields[i].area.arm.meters / 50 and rings.line_width() > 30.0
    expect colors.parse(rings.get("stroke")) == time_of_year(0.0).rows_of(fields[i].crop)
  }
}

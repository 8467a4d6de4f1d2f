// The fields, and the arms that water them.
import ./clock
import ./crop { Crop }
import ./farmland
import ./geometry { Segment }
import ./seasons { lightened }
import ./shades
import ./shapes
import ./watering { Pivot }

// This stops changing once the newest fields are watered, and from then on a frame costs them
// nothing.
live watering_time = min(clock.seconds, farmland.all_watered_at)

live crop_colors = Crop.all.map(grown => clock.time_of_year.color_of(grown))
live row_colors = Crop.all.map(grown => clock.time_of_year.rows_of(grown))

pub view Fields() {
  <g stroke-width={clock.time_of_year.row_meters()} stroke-linecap="butt">
    for pivot in farmland.pivots key pivot.field.plot { <WateredField pivot={pivot}/> }
  </g>
}

// Part of a real field is often sown later than the rest.
view WateredField(pivot: Pivot) {
  live area = pivot.course()
  live share = pivot.watered_share(@watering_time)
  live color = @crop_colors[Int(pivot.field.crop)]
  live late_share = if @area.arm.meters >= 300 {
    (pivot.quirk(2) * 8.0 - 3.0).floor() / 8.0
  } else {
    0.0
  }

  <path
    class="field {pivot.field.crop.name}"
    d={shapes.slice(@area, @share)}
    fill="{lightened(@color, shades.of_field(pivot))}"
    stroke="#2a1a0866"
    stroke-width="7"
  />
  if @late_share > 0.0 {
    <path
      d={shapes.sliver(@area, 0.0, min(@share, @late_share))}
      fill="{lightened(@color, shades.of_late_part(pivot))}"
      stroke="none"
    />
  }
  <path d={shapes.rings(@area, @share)} stroke="{@row_colors[Int(pivot.field.crop)]}"/>
}

// All the arms are one path, which is far cheaper to change at every frame than one for each.
pub view Arms() {
  live booms = farmland.pivots
    .map(pivot => shapes.boom(pivot.course(), pivot.arm_share(clock.seconds)))
    .join("")

  <path d={damp_ground(1.6)} fill="#04202c" fill-opacity="0.12"/>
  <path d={damp_ground(0.5)} fill="#e4f6ff" fill-opacity="0.3"/>
  <path
    class="arms"
    d={@booms}
    stroke="white"
    stroke-opacity="0.85"
    stroke-width="9"
    stroke-linecap="butt"
  />
}

// Behind the shortest arms this would be too small to see.
fn damp_ground(seconds: F64) -> Text {
  var path = ""
  for pivot in farmland.pivots {
    if pivot.field.area.arm.meters < 200 { continue }
    (from, to) = pivot.damp_shares(clock.seconds, seconds)
    path.add(shapes.sliver(pivot.course(), from, to))
  }

  path
}

// The concrete pad that each pivot stands on.
pub view Pads() {
  live centers = farmland.built.fields.map(field => field.area.center)

  <path
    d={shapes.lines(@centers.map(center => Segment { from: center, to: center }))}
    stroke="#fff8e8"
    stroke-width="19"
  />
}

// The fields, and the arms that water them.
import ./clock
import ./farmland
import ./geometry { Segment }
import ./shapes
import ./watering { Pivot }

// This stops changing once the newest fields are watered, and from then on a frame costs them
// nothing.
live watering_time = min(clock.seconds, farmland.all_watered_at)

pub view Fields() {
  <g stroke="#2a1a08" stroke-opacity="0.35" stroke-width="7">
    for pivot in farmland.pivots key pivot.field.plot { <WateredField pivot={pivot}/> }
  </g>
}

view WateredField(pivot: Pivot) {
  live share = pivot.watered_share(@watering_time)

  <path
    class="field {pivot.field.crop.name}"
    d={shapes.slice(pivot.course(), @share)}
    fill="{pivot.field.crop.color}"
  />
}

// All the arms are one path, which is far cheaper to change at every frame than one for each.
pub view Arms() {
  live booms = farmland.pivots
    .map(pivot => shapes.boom(pivot.course(), pivot.arm_share(clock.seconds)))
    .join("")

  <path
    class="arms"
    d={@booms}
    stroke="white"
    stroke-opacity="0.9"
    stroke-width="11"
    stroke-linecap="butt"
  />
}

// The concrete pad that each pivot stands on.
pub view Pads() {
  live centers = farmland.built.fields.map(field => field.area.center)

  <path
    d={shapes.lines(@centers.map(center => Segment { from: center, to: center }))}
    stroke="#fff8e8"
    stroke-width="22"
  />
}

// Shows which circles are planted, what would be, and where the mirror stands. These are drawn over
// the map and not on it, so they're never in the saved picture.
import ./crop { Crop }
import ./geometry { Point }
import ./keeping
import ./land
import ./mirror
import ./sector { Arm, Sector, full_turn }
import ./shapes
import ./stroke { Stroke }
import ./studio

// The whole rim is marked even where a road cuts it, since refusals and the eraser go by that.
pub view PlantedRims() {
  live rims = keeping.canvas.circles.map(planted => shapes.slice(planted.whole(), 1.0)).join("")

  <Line d={@rims} stroke="#1c1206cc" stroke-width="2.5"/>
  <Line
    class="planted"
    d={@rims}
    stroke="white"
    stroke-width="1.5"
    stroke-dasharray="4 3"
    stroke-linecap="butt"
  />
}

// The dark edge shows on snow and cotton, and the white on dark crops.
pub view MiddleLine() {
  route = "M{land.width / 2} 0V{land.height}"

  <g stroke-dasharray="7 6" stroke-linecap="butt">
    <Line d={route} stroke="#1c120699" stroke-width="3"/>
    <Line class="middle" d={route} stroke="white" stroke-width="1.5"/>
  </g>
}

// Its width is in pixels, since one in meters would vanish on a phone.
view Line(...path) {<path vector-effect="non-scaling-stroke" .../>}

// What this stroke would plant, if it were let go now.
pub view Preview(stroke: Stroke, paint: Crop, arm: Arm) {
  live outline = keeping.canvas.circles_along(stroke, arm)
    .filter_map(next => next.area_among(keeping.canvas.roads))
    .map(area => shapes.slice(area, 1.0))
    .join("")

  if @outline != "" {
    <Line
      d={@outline}
      fill="{paint.color}"
      fill-opacity={if studio.stroke is none { 0.25 } else { 0.8 }}
      stroke="#0006"
      stroke-width="3"
    />
    <Line class="preview" d={@outline} stroke="white" stroke-width="1.5"/>
  } else if stroke.points.last() is some(spot) {
    center = land.middle_near(spot)
    <Refused center={center} arm={arm}/>
    if stroke.is_mirrored { <Refused center={mirror.spot(center)} arm={arm}/> }
  }
}

view Refused(center: Point, arm: Arm) {
  live outline = shapes.crossed_out(Sector { center, arm, sweep: full_turn })

  <Line d={@outline} stroke="#fffc" stroke-width="3"/>
  <Line class="refused" d={@outline} stroke="#d11a1a" stroke-width="1.5"/>
}

// Shows which circles are planted, and what would be. These are drawn over the map and not on it,
// so they're never in the saved picture.
import ./crop { Crop }
import ./geometry { Point }
import ./land
import ./painting { Stroke }
import ./sector { Arm, Sector, full_turn }
import ./shapes
import ./studio

// The whole rim is marked even where a road cuts it, since refusals and the eraser go by that.
pub view PlantedRims() {
  live rims = studio.canvas.circles.map(planted => shapes.slice(planted.whole(), 1.0)).join("")

  <path d={@rims} stroke="#1c1206" stroke-opacity="0.8" stroke-width="26"/>
  <path
    class="planted"
    d={@rims}
    stroke="white"
    stroke-width="18"
    stroke-dasharray="45 40"
    stroke-linecap="butt"
  />
}

// What this stroke would plant, if it were let go now.
pub view Preview(stroke: Stroke, paint: Crop, arm: Arm) {
  live outline = studio.canvas.circles_along(stroke, arm)
    .filter_map(next => next.area_among(studio.canvas.roads))
    .map(area => shapes.slice(area, 1.0))
    .join("")

  if @outline != "" {
    <path
      d={@outline}
      fill="{paint.color}"
      fill-opacity={if studio.stroke is none { 0.25 } else { 0.8 }}
      stroke="#0006"
      stroke-width="36"
    />
    <path class="preview" d={@outline} stroke="white" stroke-width="16"/>
  } else if stroke.points.last() is some(spot) {
    <Refused center={land.middle_near(spot)} arm={arm}/>
  }
}

view Refused(center: Point, arm: Arm) {
  live outline = shapes.crossed_out(Sector { center, arm, sweep: full_turn })

  <path d={@outline} stroke="#fffc" stroke-width="36"/>
  <path class="refused" d={@outline} stroke="#d11a1a" stroke-width="18"/>
}

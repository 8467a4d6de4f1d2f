// The land, as it's seen from the air.
import ./farmland
import ./land
import ./sector { road_half_width }
import ./shapes
import ./studio

pub view AerialView() {
  <svg viewBox="0 0 {land.width} {land.height}" role="img" aria-label="The land">
    <rect width={land.width} height={land.height} fill="#d9b98a"/>
    for field in farmland.fields key field.plot {
      <path class="field" d={shapes.slice(field.area, 1.0)} fill="{field.crop.color}"/>
    }
    <path
      d={shapes.lines(studio.canvas.roads)}
      fill="none"
      stroke="#4d4742"
      stroke-width={2 * road_half_width}
    />
  </svg>
}

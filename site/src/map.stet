// The land, as it's seen from the air.
import ./crop { Crop }
import ./desert { Desert }
import ./farmland
import ./irrigation { Arms, Fields, Pads }
import ./land
import ./sector { road_half_width }
import ./shapes
import ./clock

pub view AerialView() {
  <div class="aerial-view">
    <Layer><Desert/></Layer>
    <Layer><Snow/></Layer>
    <Layer><Soil/></Layer>
    <Layer><Fields/></Layer>
    <Layer><ServiceTracks/><Roads/><Pads/></Layer>
    <Layer><Arms/></Layer>
  </div>
}

// The map is a stack of drawings, so that a change to one doesn't make the browser repaint the
// rest.
pub view Layer(children: view()) {
  <svg
    class="layer"
    viewBox="0 0 {land.width} {land.height}"
    fill="none"
    stroke-linecap="round"
    stroke-linejoin="round"
    aria-hidden="true"
  >
    children()
  </svg>
}

view Snow() {
  <rect
    class="snow"
    width={land.width}
    height={land.height}
    fill="#f1f5fb"
    fill-opacity={clock.time_of_year.snow()}
  />
}

// The paint stays as a stain on the ground, which holds the picture together between the fields.
view Soil() {
  <filter id="soft-edge"><feGaussianBlur stdDeviation="32"/></filter>
  <g filter="url(#soft-edge)">
    for paint in Crop.all {
      outline = shapes.patches(farmland.built.survey.painting, paint)
      <path d={outline} fill="#5c3d1e" fill-opacity="0.13"/>
      <path d={outline} fill="{paint.color}" fill-opacity="0.22"/>
    }
  </g>
}

// The dark edge is what makes a track show on sand or snow.
view ServiceTracks() {
  live route = shapes.lines(farmland.built.tracks)

  <path d={@route} stroke="#4a3012" stroke-opacity="0.2" stroke-width="22"/>
  <path class="tracks" d={@route} stroke="#ecd5a4" stroke-opacity="0.7" stroke-width="9"/>
}

view Roads() {
  live route = shapes.lines(farmland.built.survey.painting.roads)

  <path d={@route} stroke="#efe0c0" stroke-width={2 * road_half_width}/>
  <path class="roads" d={@route} stroke="#4a4542" stroke-width="58"/>
  <path d={@route} stroke="#f2d377" stroke-width="7" stroke-dasharray="50 60"/>
}

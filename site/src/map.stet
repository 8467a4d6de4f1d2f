// The land, as it's seen from the air.
import ./crop { Crop }
import ./desert { Desert }
import ./farmland
import ./geometry { distance }
import ./irrigation { Arms, Fields, Pads }
import ./land
import ./sector { road_half_width }
import ./shapes
import ./clock

pub view AerialView() {
  <div class="aerial-view">
    <Layer><Desert/></Layer>
    <Layer><Snow/></Layer>
    <Layer><Soil/></Layer>
    <Layer><Fields/></Layer>
    <Layer><ServiceTracks/><Roads/><Pads/></Layer>
    <Layer><Arms/></Layer>
  </div>
}

// The map is a stack of drawings, so that a change to one doesn't make the browser repaint the
// rest.
pub view Layer(children: view()) {
  <svg
    class="layer"
    viewBox="0 0 {land.width} {land.height}"
    fill="none"
    stroke-linecap="round"
    stroke-linejoin="round"
    aria-hidden="true"
  >
    children()
  </svg>
}

view Snow() {
  <rect
    class="snow"
    width={land.width}
    height={land.height}
    fill="#f1f5fb"
    fill-opacity={clock.time_of_year.snow()}
  />
}

// The paint stays as a stain on the ground, which holds the picture together between the fields.
view Soil() {
  <filter id="soft-edge"><feGaussianBlur stdDeviation="32"/></filter>
  <g filter="url(#soft-edge)">
    for paint in Crop.all {
      outline = shapes.patches(farmland.built.survey.painting, paint)
      <path d={outline} fill="#5c3d1e" fill-opacity="0.13"/>
      <path d={outline} fill="{paint.color}" fill-opacity="0.22"/>
    }
  </g>
}

// Brown shows on sand, snow and pale crops, and the dusty verge on dark ones. A track is far wider
// than an arm, except for a short one, which would hide the small fields that it links.
view ServiceTracks() {
  live route = shapes.lines(farmland.built.tracks)
  live long_stretches =
    shapes.lines(farmland.built.tracks.filter(track => distance(track.from, track.to) > 200.0))

  <path d={@long_stretches} stroke="#d9b67e" stroke-opacity="0.75" stroke-width="38"/>
  <path d={@route} stroke="#d9b67e" stroke-opacity="0.5" stroke-width="22"/>
  <g stroke="#8c6136">
    <path class="long-tracks" d={@long_stretches} stroke-width="24"/>
    <path class="tracks" d={@route} stroke-width="14"/>
  </g>
}

view Roads() {
  live route = shapes.lines(farmland.built.survey.painting.roads)

  <path d={@route} stroke="#efe0c0" stroke-width={2 * road_half_width}/>
  <path class="roads" d={@route} stroke="#4a4542" stroke-width="58"/>
  <path d={@route} stroke="#f2d377" stroke-width="7" stroke-dasharray="50 60"/>
}

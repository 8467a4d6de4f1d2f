// The menu of paintings to start from: the examples, and then the person's own earlier ones.
import icons { Icon }
import widgets/menus
import ./crop { Crop }
import ./earlier
import ./figures
import ./land
import ./painting { Painting }
import ./replacing
import ./samples { Sample }
import ./shapes

pub view ExamplesMenu() {
  <menus.Menu class="ghost">
    view label() { <Icon name={icons.images}/> "Examples" }
    for sample in Sample.all {
      <menus.MenuItem on.click={replacing.start_from(sample.paint())}>
        {sample.label}
      </menus.MenuItem>
    }
    if not earlier.entries.is_empty() { <hr/><EarlierPaintings/> }
  </menus.Menu>
}

view EarlierPaintings() {
  <div
    class="earlier"
    role="group"
    aria-labelledby="earlier-title"
    aria-describedby="earlier-limit"
  >
    <p id="earlier-title">"Your earlier paintings"</p>
    <p id="earlier-limit" class="limit">"The last five are kept."</p>
    for i, entry in earlier.entries key i {
      <menus.MenuItem on.click={replacing.start_from(entry.canvas)}>
        <Thumbnail canvas={entry.canvas}/>
        <span class="words">
          <span class="name">{name_of(entry.canvas)}</span>
          <small>{details_of(entry.canvas)}</small>
        </span>
      </menus.MenuItem>
    }
  </div>
}

// For someone who can't see the picture, or who finds an item by typing.
fn name_of(canvas: Painting) -> Text {
  crops = Crop.all
    .filter(paint => canvas.plots.has(paint))
    .sorted_by(paint => -canvas.plots.count(other => other == paint))
  match crops {
    [] => "Roads"
    [only] => only.label
    [most, ..] => "{most.label} and more"
  }
}

// Two paintings that differ only in their planted circles have the same picture.
fn details_of(canvas: Painting) -> Text {
  painted = "{figures.format(figures.painted_hectares(canvas))} ha"
  if canvas.circles.is_empty() {
    painted
  } else {
    "{painted}, {canvas.circles.size.with_commas()} planted"
  }
}

// The roads are drawn far too wide, or they wouldn't show.
view Thumbnail(canvas: Painting) {
  <svg class="thumbnail" viewBox="0 0 {land.width} {land.height}" aria-hidden="true">
    for paint in Crop.all {
      <path d={shapes.patches(canvas, paint)} fill="{paint.color}"/>
    }
    <path d={shapes.lines(canvas.roads)} fill="none" stroke="#4a4542" stroke-width="180"/>
  </svg>
}

// The tools and the crop colors.
import icons { Icon }
import ./crop { Crop }
import ./studio { Tool }

fn icon_of(tool: Tool) -> icons.Drawing {
  match tool {
    :brush => icons.brush
    :road => icons.route
    :eraser => icons.eraser
  }
}

pub view Toolbox() {
  <aside aria-label="Toolbox">
    <div class="tools" role="group" aria-label="Tools">
      for tool in Tool.all {
        <button class="plain" aria-pressed={studio.tool == tool} on.click={studio.pick_tool(tool)}>
          <Icon name={icon_of(tool)}/>
          {tool.label}
        </button>
      }
    </div>
    <div class="crops" role="group" aria-label="Crops">
      for choice in Crop.all {
        <button
          class="plain"
          aria-pressed={studio.color == choice}
          on.click={studio.pick_color(choice)}
        >
          <span class="swatch" style.background-color="{choice.color}"></span>
          {choice.label}
        </button>
      }
    </div>
    <div class="setting">
      <div class="caption">
        <label for="brush-width">"Brush width"</label>
        <output for="brush-width">"{studio.brush_meters.with_commas()} m"</output>
      </div>
      <input
        id="brush-width"
        type="range"
        min="200"
        max="3000"
        step="100"
        value={studio.brush_meters}
        on.input={studio.resize_brush(value)}
      />
    </div>
  </aside>
}

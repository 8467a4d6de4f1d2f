// The tools, the crop colors and the farm's settings.
import icons { Icon }
import ./crop { Crop }
import ./sector { Arm }
import ./settings
import ./studio { Tool }

fn icon_of(tool: Tool) -> icons.Drawing {
  match tool {
    :brush => icons.brush
    :circle => icons.circle_dot
    :fill => icons.paint_bucket
    :road => icons.route
    :eraser => icons.eraser
    :look => icons.binoculars
  }
}

pub view Toolbox() {
  <aside aria-label="Toolbox">
    <Tools/>
    <Mirror/>
    <Crops/>
    if studio.tool == :circle { <ArmLength/> } else { <BrushWidth/> }
    <hr/>
    <LongestArm/>
    <ColorEdges/>
  </aside>
}

view Tools() {
  <div class="tools" role="group" aria-label="Tools">
    for tool in Tool.all {
      <button class="plain" aria-pressed={studio.tool == tool} on.click={studio.pick_tool(tool)}>
        <Icon name={icon_of(tool)}/>
        {tool.label}
      </button>
    }
  </div>
}

view Mirror() {
  <label class="caption">
    "Mirror"
    <input
      type="checkbox"
      role="switch"
      checked={studio.is_mirrored}
      on.change={studio.set_mirrored(checked)}
    />
  </label>
}

view Crops() {
  <div class="crops" role="group" aria-label="Crops">
    for choice in Crop.all {
      <button
        class="plain"
        aria-pressed={studio.chosen_crop == choice}
        on.click={studio.pick_crop(choice)}
      >
        <span class="swatch" style.background-color="{choice.color}"></span>
        {choice.label}
      </button>
    }
  </div>
}

view BrushWidth() {
  <div class="setting">
    <div class="caption">
      <label for="brush-width">"Brush width"</label>
      <output for="brush-width">"{studio.brush_meters.with_commas()} m"</output>
    </div>
    <input
      id="brush-width"
      type="range"
      min={studio.narrowest_brush}
      max={studio.widest_brush}
      step="100"
      disabled={not studio.tool_has_width}
      value={studio.brush_meters}
      on.input={studio.resize_brush(value)}
    />
  </div>
}

view ArmLength() {
  <div class="setting">
    <div class="caption" id="arm-length">"Arm length"</div>
    <div class="segmented lengths" role="group" aria-labelledby="arm-length">
      for arm in Arm.all {
        <button
          aria-label="{arm.meters} m circle"
          aria-pressed={studio.circle_arm == arm}
          on.click={studio.pick_circle_arm(arm)}
        >
          "{arm.meters} m"
        </button>
      }
    </div>
  </div>
}

view LongestArm() {
  <div class="setting">
    <div class="caption" id="longest-arm">"Longest arm"</div>
    <div class="segmented" role="group" aria-labelledby="longest-arm">
      for arm in settings.longest_arm_choices {
        <button aria-pressed={settings.longest_arm == arm} on.click={settings.set_longest_arm(arm)}>
          "{arm.meters} m"
        </button>
      }
    </div>
    <small>"Lengths: {settings.arms.map(arm => "{arm.meters}").join(", ")} m"</small>
  </div>
}

view ColorEdges() {
  <div class="setting">
    <label class="caption">
      "Stop at color edges"
      <input
        type="checkbox"
        role="switch"
        checked={settings.stops_at_colors}
        on.change={settings.set_stops_at_colors(checked)}
      />
    </label>
    <small>
      if settings.stops_at_colors {
        "Arms turn back where the color changes, which keeps outlines sharp."
      } else {
        "Circles span colors, and each takes the one most painted beneath it."
      }
    </small>
  </div>
}

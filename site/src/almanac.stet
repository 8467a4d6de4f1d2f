// The farm in figures, and the rules that it was laid out by.
import fields { Fields }
import extra/data_table { column }
import ./crop { Crop }
import ./farmland
import ./figures
import ./sector { Arm, wedges_per_turn }
import ./settings

pub data CropRow { name: Text, grown: Crop, fields: Int, hectares: F64 }
pub CropRow is Fields

pub data ArmRow { meters: Int, least_degrees: Int, circles: Int, slices: Int }
pub ArmRow is Fields

fn crop_row(grown: Crop) -> CropRow? {
  sown = farmland.built.fields.filter(field => field.crop == grown)
  if sown.is_empty() { return none }
  CropRow { name: grown.label, grown, fields: sown.size, hectares: figures.hectares(sown) }
}

// A planted circle may be longer than the longest arm that's packed.
fn is_in_use(arm: Arm) -> Bool {
  settings.arms.has(arm)
    or farmland.built.survey.painting.circles.any(planted => planted.arm == arm)
}

fn arm_row(arm: Arm) -> ArmRow {
  fitted = farmland.built.fields.filter(field => field.area.arm == arm)
  circles = fitted.count(field => field.area.sweep.is_full())
  least_degrees = arm.fewest_wedges * 360 / wedges_per_turn
  ArmRow { meters: arm.meters, least_degrees, circles, slices: fitted.size - circles }
}

pub view Almanac() {
  <div class="almanac">
    <Totals/>
    <div class="columns">
      <section class="by-crop"><h2>"The harvest"</h2><CropTable/></section>
      <section class="by-arm"><h2>"The arms"</h2><ArmTable/></section>
      <section><h2>"The rules of the land"</h2><Rules/></section>
    </div>
  </div>
}

view Totals() {
  <dl class="stats">
    <div><dt>"Pivots"</dt><dd>{farmland.built.fields.size.with_commas()}</dd></div>
    <Total
      label="Painted"
      amount={figures.painted_hectares(farmland.built.survey.painting)}
      unit="ha"
    />
    <Total label="Watered" amount={figures.hectares(farmland.built.fields)} unit="ha"/>
    <Total label="Service tracks" amount={figures.kilometers(farmland.built.tracks)} unit="km"/>
  </dl>
}

view Total(label: Str, amount: F64, unit: Str) {
  <div><dt>{label}</dt><dd>"{figures.format(amount)} {unit}"</dd></div>
}

view CropTable() {
  live columns = [
    column("name", "Crop"), column("fields", "Fields"), column("hectares", "Hectares"),
  ]
  live rows = Crop.all.filter_map(grown => crop_row(grown))
  live table = data_table.table(@rows, row => row.name, @columns, default_sort: "-hectares")

  if @rows.is_empty() {
    <p class="empty">"Nothing grows here yet. Pick a crop, and paint a broad stroke."</p>
  } else {
    <data_table.Table table={@table} label="The harvest" cards={false}>
      view cell(row, name) {
        match name {
          "name" => <span class="crop">
            <span class="swatch" style.background-color="{row.grown.color}"></span>{row.name}
          </span>
          "hectares" => "{figures.format(row.hectares)}"
          else => "{@table.cell_text(row, name)}"
        }
      }
    </data_table.Table>
  }
}

view ArmTable() {
  live columns = [
    column("meters", "Length"), column("least_degrees", "Least sweep"),
    column("circles", "Circles"), column("slices", "Slices"),
  ]
  live rows = Arm.all.filter(arm => is_in_use(arm)).map(arm => arm_row(arm))
  live table = data_table.table(@rows, row => "{row.meters}", @columns, default_sort: "-meters")

  <data_table.Table table={@table} label="The arms" cards={false}>
    view cell(row, name) {
      match name {
        "meters" => "{row.meters} m"
        "least_degrees" => "{row.least_degrees}°"
        else => "{@table.cell_text(row, name)}"
      }
    }
  </data_table.Table>
}

view Rules() {
  <ol>
    <li>"No ground is watered twice, and no water falls on a road."</li>
    <li>
      "Arms come only in the listed lengths. The longest go in first, and a shorter one is used only where no longer one fits at that center."
    </li>
    <li>
      "An opening is an unbroken sweep that roads and the paint's edges leave an arm, taken as wide as it goes. An arm fits if any of its openings is its least sweep or more, and meets no other field."
    </li>
    <li>
      "It takes the widest of those, or of two as wide, the one that starts sooner, clockwise from the east. A neighbor never shortens an opening, and a center has one field at most."
    </li>
    <li>"Each field takes the color most painted beneath it."</li>
    <li>
      "A circle planted by hand is built first, and the rest are packed round it. Its rim is its only paint edge, so no longer arm fits there, and neither other colors nor the settings change its shape. Taken whole, it can't reach off the land or overlap another planted circle."
    </li>
    <li>
      "Roads cut a planted circle like any field. It stays until you erase any of its plots, or lay a road that leaves it no opening of its least sweep."
    </li>
  </ol>
}

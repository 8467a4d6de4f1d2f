import colors { Color, rgb }

// The crops that there are to paint with. `color` is how one looks when it's ripe.
pub table Crop | label: Str  | color: Color {
  alfalfa      | "Alfalfa"   | rgb(36, 104, 60)
  lettuce      | "Lettuce"   | rgb(127, 181, 68)
  sunflower    | "Sunflower" | rgb(243, 198, 35)
  marigold     | "Marigold"  | rgb(232, 130, 42)
  chile        | "Chile"     | rgb(194, 55, 43)
  clover       | "Clover"    | rgb(226, 138, 164)
  lavender     | "Lavender"  | rgb(125, 94, 176)
  flax         | "Flax"      | rgb(74, 144, 200)
  cotton       | "Cotton"    | rgb(248, 245, 234)
  sorghum      | "Sorghum"   | rgb(72, 48, 43)
}

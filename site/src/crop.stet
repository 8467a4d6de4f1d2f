import colors { Color, rgb }

// The crops that there are to paint with. `color` is how one looks when it's ripe.
pub table Crop | label: Str  | color: Color {
  alfalfa      | "Alfalfa"   | rgb(30, 96, 56)
  lettuce      | "Lettuce"   | rgb(108, 164, 56)
  sunflower    | "Sunflower" | rgb(243, 198, 35)
  marigold     | "Marigold"  | rgb(232, 118, 30)
  chile        | "Chile"     | rgb(186, 40, 38)
  clover       | "Clover"    | rgb(226, 138, 164)
  lavender     | "Lavender"  | rgb(125, 94, 176)
  flax         | "Flax"      | rgb(58, 130, 200)
  cotton       | "Cotton"    | rgb(248, 245, 234)
  sorghum      | "Sorghum"   | rgb(72, 48, 43)
}

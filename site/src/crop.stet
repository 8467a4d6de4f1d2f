// The crops that there are to paint with. `color` is how one looks when it's ripe.
pub table Crop | label: Str  | color: Int {
  alfalfa      | "Alfalfa"   | 0x24683c
  lettuce      | "Lettuce"   | 0x7fb544
  sunflower    | "Sunflower" | 0xf3c623
  marigold     | "Marigold"  | 0xe8822a
  chile        | "Chile"     | 0xc2372b
  clover       | "Clover"    | 0xe28aa4
  lavender     | "Lavender"  | 0x7d5eb0
  flax         | "Flax"      | 0x4a90c8
  cotton       | "Cotton"    | 0xf8f5ea
  sorghum      | "Sorghum"   | 0x48302b
}

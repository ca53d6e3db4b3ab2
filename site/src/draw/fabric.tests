// The hues that each word can mean, in degrees around the color wheel.
table is_called(word: Str, hue: Int) -> Bool {
  "red"     | 0..=14    => true
  "orange"  | 15..=35   => true
  "yellow"  | 36..=65   => true
  "green"   | 90..=150  => true
  "teal"    | 160..=190 => true
  "blue"    | 195..=220 => true
  "navy"    | 221..=245 => true
  "purple"  | 260..=295 => true
  "pink"    | 315..=337 => true
  "crimson" | 338..=355 => true
  _         | _         => false
}

test "a card calls a coat by the color that it's dyed" {
  for coat in 0..100 {
    fabric = Fabric { coat: u32(coat), patches: 0 }
    dye = fabric.dye().to_srgb()
    angle = F64((dye.g - dye.b) * 1.732).atan2(F64(dye.r * 2 - dye.g - dye.b))
    expect is_called(
      fabric.description().cut(' ').0,
      (angle * 57.3).to_int_clamped().floor_mod(360),
    )
  }
}

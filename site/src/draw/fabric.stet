// Each coat's cloth and patches follow from its number, so it can be known wherever it turns up.
import shading { Rgb, Vec2, direction, srgb }
import ./cloth { Layers, box, choose, cream, feature, ink, stitches }

const dyes: [Rgb; 10] = [
  srgb(0xd8352e), srgb(0xf07a1e), srgb(0xf2b418), srgb(0x3f9a3c), srgb(0x0f9187),
  srgb(0x1f7fd0), srgb(0x3347a8), srgb(0x8444b0), srgb(0xe0508f), srgb(0xa02348),
]

const dye_names = "red orange yellow green teal blue navy purple pink crimson".words().list()

pub data Fabric { coat: u32, patches: u32 }

pub fn Fabric.dye(self) -> Rgb { dyes[choose(@coat, 0, 10)] }

// For example, "red gingham".
pub fn Fabric.description(self) -> Text {
  "{dye_names[choose(@coat, 0, 10)]} {cloth.print_names[choose(@coat, 1, 5)]}"
}

// The print repeats once to a unit of `at`.
pub fn Fabric.color_at(self, at: Vec2, pixel: F32) -> Rgb {
  printed = if feature(@coat, 2) < 0.55 { @dye().mix(cream, 0.4) } else { @dye() * 0.4 }
  @dye().mix(printed, cloth.print(at, feature(@coat, 1), pixel))
}

// Sews on a patch, if the coat has come to need it. `at` is measured from the patch's middle.
pub fn Fabric.lay_patch(self, edit layers: Layers, patch: u32, at: Vec2, half: F32) {
  if patch >= @patches or at.length() > half * 1.6 + layers.pixel { return }
  look = @coat *% 9 +% patch +% 5_000_000
  turned = at.rotate(direction(feature(look, 1) - 0.5))
  shape = box(turned, Vec2.zero() + half, half * 0.2)
  layers.lay(shape, dyes[choose(look, 0, 10)].mix(cream, 0.15 + feature(look, 2) * 0.5))
  layers.lay(stitches(turned.x + turned.y, shape + half * 0.2, half * 0.62), ink)
}

// The sewing kit that every shader uses. The town is drawn as appliqué: shapes cut from cloth, laid
// over each other and stitched down. A shape is given by the distance to its edge, which is
// negative inside it.
import shading {
  Rgb, Rgba, Vec2, abs, black, fract, noise, random, saturate, sin, smoothstep, transparent, vec2,
}

pub const cream = shading.srgb(0xfbf1dc)
pub const ink = shading.srgb(0x33262b)
pub const gold = shading.srgb(0xffc94d)

// The layers so far at one pixel, whose width is `pixel`. Draw `color` as premultiplied.
pub data Layers { pixel: F32, color: Rgba = transparent }

pub fn Layers.lay(edit self, shape: F32, color: Rgb) { @tint(coverage(shape, @pixel), color) }

// Lays a detail of this size, which fades away when it's too small to see.
pub fn Layers.lay_fine(edit self, shape: F32, size: F32, color: Rgb) {
  @tint(coverage(shape, @pixel) * detail(size, @pixel), color)
}

pub fn Layers.tint(edit self, amount: F32, color: Rgb) {
  @color = @color.mix(color.opaque(), amount)
}

pub fn Layers.shadow(edit self, shape: F32, blur: F32) {
  @tint(smoothstep(blur, -blur, shape) * 0.42, black)
}

pub fn Layers.light(edit self, light: Rgb) { @color = @color * light.opaque() }

// Adds light without hiding anything.
pub fn Layers.glow(edit self, light: Rgb) { @color += light.with_alpha(0) }

pub fn coverage(shape: F32, pixel: F32) -> F32 { saturate(0.5 - shape / pixel) }

pub fn disk(at: Vec2, radius: F32) -> F32 { at.length() - radius }

pub fn box(at: Vec2, half: Vec2, rounding: F32) -> F32 {
  corner = at.abs() - half + rounding
  corner.max(Vec2.zero()).length() + min(max(corner.x, corner.y), 0) - rounding
}

pub fn stroke(at: Vec2, from: Vec2, to: Vec2, radius: F32) -> F32 {
  along = saturate((at - from).dot(to - from) / max((to - from).length_squared(), 0.00001))
  (at - from.mix(to, along)).length() - radius
}

// A running stitch, with one stitch to each `length` along a line that's `across` away.
pub fn stitches(along: F32, across: F32, length: F32) -> F32 {
  box(
    vec2((fract(along / length) - 0.5) * length, across),
    vec2(0.3, 0.065) * length,
    0.065 * length,
  )
}

// How much of a detail of this size to show. One that's only a pixel or two across would shimmer.
pub fn detail(size: F32, pixel: F32) -> F32 { smoothstep(size * 0.5, size * 0.2, pixel) }

// The threads and slubs of woven cloth, as a number near 1 to multiply its color by.
pub fn weave(at: Vec2, pixel: F32) -> F32 {
  threads = sin(at.x * 24) * sin(at.y * 24) * detail(0.26, pixel)
  slubs = (noise(at * vec2(0.5, 3.5)) + noise(at * vec2(3.5, 0.5)) - 1) * detail(1, pixel)
  1 + threads * 0.07 + slubs * 0.09
}

pub const print_names = ["dotted", "striped", "gingham", "zigzag", "cross-stitch"]

// How much of a printed pattern is at this place. `style` chooses dots, stripes, gingham, zigzags
// or crosses, and each repeats once to a unit.
pub fn print(at: Vec2, style: F32, pixel: F32) -> F32 {
  cell = at.map(fract) - 0.5
  (upright, level) = (coverage(abs(cell.x) - 0.25, pixel), coverage(abs(cell.y) - 0.25, pixel))
  amount = if style < 0.2 {
    coverage(disk(vec2(fract(at.x + at.y.floor() / 2) - 0.5, cell.y), 0.22), pixel)
  } else if style < 0.4 {
    coverage(abs(cell.y) - 0.15, pixel)
  } else if style < 0.6 {
    (upright + level) * 0.4
  } else if style < 0.8 {
    coverage(abs(fract(at.y + abs(cell.x)) - 0.5) - 0.15, pixel * 1.4)
  } else {
    coverage(min(box(cell, vec2(0.28, 0.07), 0), box(cell, vec2(0.07, 0.28), 0)), pixel)
  }

  shading.mix(0.25, amount, detail(1, pixel))
}

// A number from 0 to 1 for one of a thing's features, which is always the same for that thing.
pub fn feature(look: u32, which: u32) -> F32 { random(look *% 16 +% which) }

// One of `count` choices for a feature.
pub inline fn choose(look: u32, which: u32, count: Size) -> Int {
  (feature(look, which) * F32(count)).to_int_clamped(0, count - 1)
}

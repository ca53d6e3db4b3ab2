// Felt cottages, with their gables cut away to show the attics.
import shading { Quad, Rgb, Rgba, Vec2, abs, exp, fract, rgb, sin, smoothstep, srgb, vec2 }
import ../map { House }
import ../world { World }
import ./children
import ./cloth { Layers, box, choose, coverage, cream, disk, feature, stitches, stroke }
import ./cutout { Cutout }
import ./ground
import ./weather { Weather }

const walls: [Rgb; 6] = [
  srgb(0xfaf0dc), srgb(0xf1d3c0), srgb(0xd5e0dc), srgb(0xf6e3b4), srgb(0xe2d6e0), srgb(0xfdf8ee),
]

const roofs: [Rgb; 4] = [srgb(0x56657c), srgb(0x8d6350), srgb(0x54746c), srgb(0x776379)]
pub const attic = srgb(0x45363a)
const dark_pane = srgb(0x6d8799)
const lit_pane = srgb(0xffcf66)
const snow_depth: F32 = 0.5

// `warm_from` is when the last of its children gets a coat.
pub data Cottage { house: House, warm_from: F32 }

pub Cottage is Cutout {
  fn quad(self, _: Weather) -> Quad { Quad.rectangle(@house.at - vec2(0, 4.5), vec2(14, 18), 0) }

  fn color_at(self, place: Vec2, weather: Weather) -> Rgba {
    // Half of the houses are mirror images.
    at = (place - @house.at) * vec2(if feature(@house.look, 3) < 0.5 { -1 } else { 1 }, 1)
    var layers = Layers { pixel: weather.canvas_pixel }
    layers.shadow(outline(@house, at - vec2(0, 0.15)) - 0.2, 0.5)
    lay_chimney(edit layers, @house, at, weather)
    lay_walls(edit layers, @house, at)
    lay_roof(edit layers, @house, at, weather)
    layers.light(weather.light)

    // After dark, a house glows if everyone in it is warm.
    lamp = weather.dusk * smoothstep(0, 0.6, weather.time - @warm_from)
    layers.tint(coverage(panes(@house, at), weather.canvas_pixel) * lamp, lit_pane)
    spill = ((at + vec2(0, 1.4)) * vec2(0.8, 1)).length()
    layers.glow(
      rgb(0.5, 0.24, 0.02) * (lamp * lamp * exp(spill * -0.1) * smoothstep(5.6, 1.5, spill))
    )
    layers.color
  }
}

pub fn cottages(world: World) -> List<Cottage> {
  List.filled_by(world.layout.houses.size, id => {
    last = world.households[id].map(child => children.warm_from(world, child)).max()
    Cottage { house: world.layout.houses[id], warm_from: last else 0 }
  })
}

pub fn wall_color(house: House) -> Rgb { walls[choose(house.look, 0, 6)] }

// How far a place is outside the slope of the roof.
fn above_roof(house: House, at: Vec2) -> F32 {
  slope = vec2(house.roof_height, -house.half_width - 0.5).normalize_or_zero()
  vec2(abs(at.x), at.y + house.wall_height + house.roof_height).dot(slope)
}

fn outline(house: House, at: Vec2) -> F32 {
  max(max(abs(at.x) - house.half_width, at.y - 0.3), above_roof(house, at))
}

fn rafters(house: House, at: Vec2, radius: F32 = 0.52) -> F32 {
  folded = vec2(abs(at.x), at.y + house.wall_height)
  stroke(folded, vec2(0, -house.roof_height), vec2(house.half_width + 0.5, 0), radius)
}

// Whether a place in the town is on the walls or the roof, or as near them as the snow lies.
pub fn covers(house: House, place: Vec2) -> Bool {
  min(outline(house, place - house.at), rafters(house, place - house.at)) < snow_depth
}

fn window(house: House, at: Vec2) -> Vec2 {
  vec2(abs(at.x) - house.half_width * 0.58, at.y + house.wall_height * 0.56)
}

fn panes(house: House, at: Vec2) -> F32 {
  box(window(house, at).abs() - vec2(0.3, 0.36), vec2(0.25, 0.31), 0.04)
}

fn lay_walls(edit layers: Layers, house: House, at: Vec2) {
  (shape, color) = (outline(house, at), wall_color(house))
  pattern = cloth.print(at / 0.8, feature(house.look, 2), layers.pixel / 0.8)
  layers.lay(shape, color * (1 - pattern * 0.1))
  layers.lay(max(shape, stitches(at.y, abs(at.x) - house.half_width + 0.25, 0.6)), color * 0.45)
  layers.lay(box(window(house, at), vec2(0.68, 0.8), 0.1), color * 0.62)
  layers.lay(panes(house, at), dark_pane)
  layers.lay(
    max(box(at + vec2(0, 0.8), vec2(0.68, 1.8), 0.66), shape),
    roofs[choose(house.look, 4, 4)] * 1.5,
  )

  floor = at.y + house.wall_height
  layers.lay(max(shape, floor - 0.1), attic)
  layers.lay(max(shape, abs(floor + 1.7) - 0.04), cream * 0.4)
}

fn lay_roof(edit layers: Layers, house: House, at: Vec2, weather: Weather) {
  rafter = rafters(house, at)
  layers.lay(rafter, roofs[choose(house.look, 1, 4)])
  layers.lay(max(rafter + 0.2, stitches(at.y * 1.3, above_roof(house, at), 0.8)), cream * 0.8)

  drift = rafters(house, at + vec2(0, snow_depth), weather.snow * (0.46 + sin(at.x * 3) * 0.06))
  layers.tint(coverage(drift, layers.pixel) * smoothstep(0, 0.3, weather.snow), ground.snow * 1.5)
}

// The fire is lit once the leaves have turned.
fn lay_chimney(edit layers: Layers, house: House, at: Vec2, weather: Weather) {
  top = vec2(house.half_width * 0.62, -house.wall_height - house.roof_height * 0.85)
  for puff in 0..3 {
    age = fract(weather.time * 0.22 + F32(puff) / 3 + feature(house.look, 5))
    shape = disk(at - top - vec2(age * age * 1.6, age * -3.4), 0.25 + age * 0.6)
    layers.tint(coverage(shape, layers.pixel) * (1 - age) * weather.turned * 0.7, cream * 1.2)
  }

  layers.lay(box(at - top - vec2(0, 1), vec2(0.42, 1), 0.08), roofs[1] * 1.3)
}

// The ground: strips of patchwork between linen lanes, a ribbon of river, and the bare backing
// cloth that the quilt will spread over.
import shading { Rgb, Vec2, abs, floor, fract, noise, round, sin, smoothstep, srgb, vec2 }
import ../map
import ./cloth { Layers, box, choose, cream, detail, feature, stitches }
import ./weather { Weather }

const greens: [Rgb; 5] = [
  srgb(0x9dba7c), srgb(0xb4c78a), srgb(0x88ab7a), srgb(0xc3cc94), srgb(0x94b58e),
]

const straws: [Rgb; 5] = [
  srgb(0xb9b077), srgb(0xd0b87e), srgb(0xa3a573), srgb(0xcba675), srgb(0xaeb488),
]

const linen = srgb(0xeadcc0)
const trodden_snow = srgb(0xd2c4d2)
const water = srgb(0x4f8fb0)
const ice = srgb(0xa9d3e6)
const timber = srgb(0x8a6248)
const backing = srgb(0x2b2f45)
pub const snow = srgb(0xf4f7fb)

const lane_half_width: F32 = 1.75

pub fn color_at(at: Vec2, weather: Weather) -> Rgb {
  half = vec2(map.width, map.height) / 2
  outside = box(at - half, half, 0)
  weave = cloth.weave(at, weather.canvas_pixel)
  if outside > 0 { return backing_at(at, weather.canvas_pixel) * weave }

  lane =
    round((at.y - lane_half_width - map.first_lane) / map.lane_spacing).clamp(0, map.lane_count - 1)
  below_lane = at.y - map.lane_y(lane, at.x) - lane_half_width + 0.2
  from_river = at.x - map.river_x(at.y)

  var layers = Layers { pixel: weather.canvas_pixel }
  lay_field(edit layers, at, if below_lane > 0 { lane + 1 } else { lane }, weather)
  lay_river(edit layers, vec2(from_river, at.y), weather)
  lay_lane(edit layers, vec2(at.x, below_lane), from_river, weather)
  layers.light(weather.light)
  lay_binding(edit layers, at, outside)
  layers.color.rgb() * weave
}

fn lay_field(edit layers: Layers, at: Vec2, strip: F32, weather: Weather) {
  along = (at.x + at.y * sin(strip * 2.4) * 0.3) / 37 + strip * 0.37
  look = u32((floor(along) + 10 + strip * 40).to_int_clamped(0, 9999))
  from_seam = (0.5 - abs(fract(along) - 0.5)) * 37
  shade = choose(look, 0, 5)
  drifts = noise(at * 0.07) * 0.7 + noise(at * 0.5) * 0.3
  covered = smoothstep(-0.04, 0.04, weather.snow * 1.1 - 0.05 - drifts)
  color = greens[shade]
    .mix(straws[shade], weather.turned)
    .mix(snow * (0.95 + feature(look, 2) * 0.55), covered)
  layers.tint(1, color * (0.86 + 0.14 * smoothstep(0, 1.2, from_seam)))
  layers.tint(
    cloth.print(at / 2.2, feature(look, 1), layers.pixel / 2.2) * 0.14,
    cream.mix(snow * 3.4, covered),
  )
  layers.lay(stitches(at.y, from_seam - 0.6, 1.2), color.mix(cream, 0.6))
}

// `at.x` is measured from the middle of the river.
fn lay_river(edit layers: Layers, at: Vec2, weather: Weather) {
  bank = abs(at.x) - 6
  if bank > 2 { return }
  color = water.mix(ice, weather.snow)
  layers.lay(bank - 0.7 - sin(at.y * 2.6) * 0.22, cream)
  layers.lay(bank, color * (0.8 + 0.3 * smoothstep(0, -4, bank)))

  across = (at.x + sin(at.y * 0.7) * 0.35) / 2
  flow = at.y - weather.time * 1.3 + floor(across) * 1.7
  ripples = max(stitches(flow, (fract(across) - 0.5) * 2.8, 2.8), bank + 0.5)
  layers.lay(ripples, color.mix(cream, 0.45 * (1 - weather.snow)))
}

// `at.y` is measured from the middle of the lane, which is a plank bridge over the river.
fn lay_lane(edit layers: Layers, at: Vec2, from_river: F32, weather: Weather) {
  edge = abs(at.y) - lane_half_width
  layers.shadow(abs(at.y - 0.2) - lane_half_width, 0.35)
  layers.lay(edge, linen.mix(trodden_snow, weather.snow))
  layers.lay(stitches(at.x, edge + 0.35, 1.1), linen * 0.6)

  bridge = max(edge, abs(from_river) - 7.5)
  planks = 1 + sin(at.x * 6) * 0.18 * detail(1, layers.pixel)
  layers.lay(bridge, timber.mix(linen, 0.25) * planks)
  layers.lay(max(bridge, -edge - 0.35), timber * 0.7)
}

fn lay_binding(edit layers: Layers, at: Vec2, outside: F32) {
  layers.shadow(-outside - 1.8, 0.6)
  layers.lay(-outside - 1.6, cream)
  layers.lay(stitches(at.x + at.y, outside + 0.8, 1.6), timber)
}

// Chalk crosses mark where the corners of the squares will go.
fn backing_at(at: Vec2, pixel: F32) -> Rgb {
  corner = ((at / 5 + 0.5).map(fract) - 0.5) * 5
  cross = min(box(corner, vec2(0.45, 0.06), 0), box(corner, vec2(0.06, 0.45), 0))
  backing.mix(cream, cloth.coverage(cross, pixel) * 0.05)
}

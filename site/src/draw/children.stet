// The children, in their vests. Coats are drawn over them afterward.
import shading { Quad, Rgb, Rgba, Vec2, abs, rgb, sin, smoothstep, srgb, step, vec2 }
import ../stage { leg_length }
import ../trip { Spot, Trip }
import ../world { World }
import ./cloth { Layers, box, choose, coverage, disk, feature, ink, stroke }
import ./cutout { Cutout }
import ./weather { Weather }

const skins: [Rgb; 5] = [
  srgb(0xf7cfae), srgb(0xe8b088), srgb(0xc98d5e), srgb(0x9c6540), srgb(0x74492f),
]

const hairs: [Rgb; 5] = [
  srgb(0x241a1c), srgb(0x3b2620), srgb(0x66401f), srgb(0xa8501f), srgb(0xcf9c3f),
]

pub const vest = srgb(0xfdfdfb)
const trousers = srgb(0x4a4558)
const frost = srgb(0x8fc8ff)

// A time that doesn't come, for a child who has no coat to wait for.
pub const not_this_year: F32 = 1e9

// `warm_from` is when the child's coat reached them, or will.
pub data Doll { look: u32, trip: Trip, warm_from: F32 }

pub fn dolls(world: World) -> List<Doll> {
  var all = world.stage.leavers.map(actor => Doll {
    look: u32(actor.name),
    trip: actor.trip,
    warm_from: not_this_year,
  })

  for id, actor in world.stage.children {
    all.push(Doll { look: u32(actor.name), trip: actor.trip, warm_from: warm_from(world, id) })
  }

  all
}

pub fn warm_from(world: World, child: Size) -> F32 {
  world.town.coat_of[child].map(id => world.stage.coats[id].arrives) else not_this_year
}

// A child jumps for joy when a coat arrives, and now and then plays in the snow.
pub fn jump(look: u32, warm_since: F32, weather: Weather) -> Vec2 {
  warm_for = weather.time - warm_since
  delight = smoothstep(0, 0.2, warm_for) * smoothstep(2.4, 1.6, warm_for) * weather.turned
  playing = smoothstep(0.2, 0.6, sin(weather.time * 1.3 + feature(look, 5) * 40)) * weather.snow
  height = max(delight, playing * smoothstep(0, 1, warm_for) * 0.7)
  vec2(0, -abs(sin(weather.time * 7 + feature(look, 6) * 6)) * height * 0.8)
}

pub Doll is Cutout {
  fn quad(self, weather: Weather) -> Quad {
    spot = @spot(weather)
    Quad.rectangle(spot.at - vec2(0, 0.3 * spot.scale), vec2(2.6, 4.2) * spot.scale, 0)
  }

  fn color_at(self, place: Vec2, weather: Weather) -> Rgba {
    spot = @spot(weather)
    scale = max(spot.scale, 0.01)
    at = (place - spot.at) / scale
    cold = @cold(weather)
    skin = skin_color(@look).mix(frost, cold * 0.4)
    var layers = Layers { pixel: weather.canvas_pixel / scale }
    layers.shadow(disk((at - vec2(0, leg_length)) * vec2(1, 3), 0.55), 0.4)
    lay_body(edit layers, vec2(abs(at.x), at.y), skin, cold)
    lay_head(edit layers, at + vec2(0, 1.14), @look, skin, cold)
    layers.light(weather.lamplight())
    layers.color
  }
}

pub fn skin_color(look: u32) -> Rgb { skins[choose(look, 0, 5)] }

fn Doll.cold(self, weather: Weather) -> F32 { weather.snow * step(weather.time, @warm_from) }

fn Doll.spot(self, weather: Weather) -> Spot {
  spot = @trip.spot(weather.time)
  shiver = sin(weather.time * 38 + feature(@look, 4) * 6) * 0.07 * @cold(weather)
  Spot { ..spot, at: spot.at + vec2(shiver, 0) + jump(@look, @warm_from, weather) }
}

// The two sides are alike, so `at.x` is never negative. A cold child hugs themself.
fn lay_body(edit layers: Layers, at: Vec2, skin: Rgb, cold: F32) {
  layers.lay(stroke(at, vec2(0.2, 0.3), vec2(0.22, leg_length - 0.14), 0.15), trousers)
  layers.lay(stroke(at, vec2(0.2, leg_length - 0.08), vec2(0.36, leg_length - 0.08), 0.11), ink)
  torso = box(at + vec2(0, 0.1), vec2(0.38, 0.55), 0.18)
  layers.lay(torso - 0.05, trousers * 3)
  layers.lay(torso, vest.mix(frost, cold))
  hand = vec2(0.72, 0.36).mix(vec2(0.12, -0.02), cold)
  layers.lay(stroke(at, vec2(0.4, -0.42), hand, 0.12), skin)
}

fn lay_head(edit layers: Layers, at: Vec2, look: u32, skin: Rgb, cold: F32) {
  (hair, style) = (hairs[choose(look, 1, 5)], feature(look, 2))
  folded = vec2(abs(at.x), at.y)
  if style < 0.25 {
    layers.lay(disk(folded - vec2(0.58, -0.22), 0.22), hair)
  } else if style < 0.45 {
    layers.lay(box(at - vec2(0, 0.08), vec2(0.62, 0.5), 0.3), hair)
  } else if style < 0.6 {
    layers.lay(disk(at + vec2(0, 0.16), 0.68), hair)
  }

  layers.lay(disk(at, 0.53), skin)
  fringe = at.y + 0.2 + sin(at.x * 4 + style * 50) * 0.07
  layers.lay(max(disk(at, 0.58), fringe), hair)
  layers.tint(coverage(disk(folded - vec2(0.33, 0.2), 0.1), layers.pixel) * 0.3, rgb(1, 0.15, 0.15))
  layers.lay(disk(folded - vec2(0.19, 0.04), 0.055), ink)
  smile = at.y - 0.3 + at.x * at.x * (3 - cold * 6)
  layers.lay_fine(max(abs(smile) - 0.02, folded.x - 0.13), 0.4, ink)
}

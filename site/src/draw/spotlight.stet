// Lights up one coat's journey. The town goes dark but for the houses that the coat has known, a
// golden thread is sewn through them, and the coat itself is shown large in an embroidery hoop.
import gpu { Buffer }
import graphics { Frame, RenderPass, Texture }
import math
import shading { Camera2d, Quad, Rgba, Vec2, exp, smoothstep, srgb, transparent, vec2, white }
import ../journey
import ../trip { Strand }
import ../world { World }
import ./cloth { Layers, cream, disk, gold, stroke }
import ./coats
import ./cutout { Cutout }
import ./fabric { Fabric }
import ./weather { Weather }
import ./yarn

const night = srgb(0x10163a)
const wood = srgb(0xc8924e)
const sewing_seconds: F32 = 1.5

// These are in the window's pixels, so that the hoop can be read from any distance.
pub const hoop_radius: F32 = 54
pub const hoop_drop: F32 = 86

// So is the gap between two trips along the same leg of a journey.
const fan_gap: F32 = 16

// `age` is how long ago the coat was touched, in the viewer's own seconds, which never pause.
pub data Spotlight { coat: Size, age: F32 = 0 }

// A small picture of where the light falls, in its alpha.
pub fn Spotlight.pools(self, edit frame: Frame, viewport: Camera2d, world: World) -> Texture {
  centers = journey.houses(world, @coat)
      .map(house => world.layout.houses[house].middle() + vec2(0, 1))
    + [world.stage.coats[@coat].spot(F32(world.clock)).at]
  frame.render_to_texture(512, 512, transparent, (edit pass) => {
    pass.camera = viewport
    pass.draw_quads(
      Buffer.of(centers),
      :max,
      center => Quad.square(center, 11),
      (pixel, center) => {
        white.with_alpha(smoothstep(11, 4.5, (pixel.position_2d() - center).length()).powi(2))
      },
    )
  })
}

pub fn Spotlight.draw(
  self,
  edit pass: RenderPass,
  pools: Texture,
  world: World,
  window_pixel: F32,
  weather: Weather,
) {
  darkness = smoothstep(0, 0.4, @age) * (0.93 - weather.dusk * 0.1)
  pass.fill_with_alpha(
    :alpha,
    pixel => night.with_alpha(darkness * (1 - pixel.sample(pools, pixel.uv).a)),
  )
  cutout.draw(edit pass, Buffer.of(@threads(world, window_pixel)), weather)
  cutout.draw(edit pass, Buffer.of([@hoop(world, window_pixel)]), weather)
}

// `sewn` is how far along the strand the needle has got.
data Thread { strand: Strand, sewn: F32, age: F32, window_pixel: F32 }

// Of the trips between two houses, the latest lies along the yarn, since the coat may be there now.
// The others bow out to either side of it.
pub fn fanned_out(strands: [Strand], window_pixel: F32) -> List<Strand> {
  List.filled_by(strands.size, at => {
    Strand { from, to, .. } = strands[at]
    later = strands[at + 1..].count(
      other => other == Strand { from, to } or other == Strand { from: to, to: from }
    )
    side: F32 = if later % 2 == 0 { 1 } else { -1 }
    Strand { from, to, slack: side * F32((later + 1) / 2) * fan_gap * window_pixel }
  })
}

fn Spotlight.threads(self, world: World, window_pixel: F32) -> List<Thread> {
  strands = fanned_out(journey.strands(world, @coat), window_pixel)
  var sewn = math.sum_of(strands, strand => strand.length()) * @age / sewing_seconds
  var threads = List<Thread>()
  for at, strand in strands {
    // The last one stops short, so that it doesn't hide the coat.
    length = strand.length() - if at == strands.size - 1 { 1.5 } else { 0 }
    if sewn > 0 {
      threads.push(Thread { strand, sewn: min(sewn, length), age: @age, window_pixel })
    }

    sewn -= strand.length()
  }

  threads
}

Thread is Cutout {
  fn quad(self, _: Weather) -> Quad { yarn.quad_around(@strand, 20 * @window_pixel) }

  // Its stitches run in the direction that the coat went.
  fn color_at(self, place: Vec2, weather: Weather) -> Rgba {
    at = yarn.straighten(@strand, place) / @window_pixel
    shape = stroke(at, Vec2.zero(), vec2(@sewn / @window_pixel, 0), 2)
    var layers = Layers { pixel: weather.canvas_pixel / @window_pixel }
    layers.glow(gold * (0.4 * exp(shape * -0.25) * smoothstep(16, 8, shape)))
    layers.lay(shape, gold)
    layers.lay(max(shape, cloth.stitches(at.x - @age * 30, at.y, 16)), white)
    layers.color
  }
}

// `toward` is the direction from the coat to its hoop.
pub data Hoop { coat_at: Vec2, toward: Vec2, fabric: Fabric, window_pixel: F32 }

pub fn Spotlight.hoop(self, world: World, window_pixel: F32) -> Hoop {
  Hoop {
    coat_at: world.stage.coats[@coat].spot(F32(world.clock)).at,
    toward: hoop_direction(world, @coat, window_pixel),
    fabric: coats.fabric_of(world, @coat),
    window_pixel,
  }
}

// The hoop goes on whichever side of the coat leaves it farthest from the thread.
pub fn hoop_direction(world: World, coat: Size, window_pixel: F32) -> Vec2 {
  strands = journey.strands(world, coat)
  var best = vec2(0, 1), most_room: F32 = 0
  for eighth in 0..8 {
    toward = shading.direction(F32(eighth) * math.tau / 8)
    center = world.stage.coats[coat].to.at + toward * (hoop_drop * window_pixel)
    var room: F32 = 1e9
    for strand in strands { room = min(room, stroke(center, strand.from, strand.to, 0)) }

    // A near tie goes to the earlier side, so that the hoop doesn't flicker during a zoom.
    if room > most_room * 1.05 { (best, most_room) = (toward, room) }
  }

  best
}

pub Hoop is Cutout {
  fn quad(self, _: Weather) -> Quad {
    Quad.square(@coat_at + @toward * (hoop_drop * @window_pixel), hoop_drop * @window_pixel)
  }

  fn color_at(self, place: Vec2, weather: Weather) -> Rgba {
    at = ((place - @coat_at) / @window_pixel - @toward * hoop_drop) * (1.25 / hoop_radius)
    var layers = Layers { pixel: weather.canvas_pixel / @window_pixel * (1.25 / hoop_radius) }
    layers.shadow(disk(at, 1.3), 0.2)
    (along, across) = (at.dot(@toward), at.cross(@toward).abs())
    layers.lay(max(across * 0.9 - (along + 1.75) * 0.4, along), gold)
    layers.lay(disk(at, 1.25), wood)
    layers.lay(disk(at, 1.17), wood * 0.55)
    layers.lay(disk(at, 1.13), cream * cloth.weave(at * 3, layers.pixel * 3))
    coats.lay_coat(edit layers, at, @fabric)
    layers.color
  }
}

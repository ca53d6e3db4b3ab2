// The rosette on the followed coat. It's the same size in the window at any zoom.
import gpu { Buffer }
import graphics { RenderPass }
import shading { Quad, Rgba, Vec2, abs, sin, srgb, vec2, white }
import ../world { World }
import ./cloth { Layers, disk, gold, ink, stroke }
import ./cutout { Cutout }
import ./weather { Weather }

pub const violet = srgb(0x8a2be2)

// In the window's pixels.
const radius: F32 = 11

pub data Ribbon { at: Vec2, window_pixel: F32 }

// It hangs from the hem, so as not to hide the coat. From far away it hides the whole house, and
// then stays over that.
pub fn on(id: Size, world: World, window_pixel: F32) -> Ribbon {
  coat = world.stage.coats[id].spot(F32(world.clock))
  Ribbon {
    at: coat.at + vec2(0, coat.scale * 0.55 + min((radius + 2) * window_pixel, 2)),
    window_pixel,
  }
}

pub fn Ribbon.top(self) -> Vec2 { @at - vec2(0, radius * @window_pixel) }

pub fn draw(edit pass: RenderPass, world: World, window_pixel: F32, weather: Weather) {
  coat = world.followed() else return
  cutout.draw(edit pass, Buffer.of([on(coat, world, window_pixel)]), weather)
}

pub Ribbon is Cutout {
  fn quad(self, _: Weather) -> Quad { Quad.square(@at, radius * 3 * @window_pixel) }

  fn color_at(self, place: Vec2, weather: Weather) -> Rgba {
    at = (place - @at) / (@window_pixel * radius)
    folded = vec2(abs(at.x), at.y)
    notch = at.y - 2 - abs(folded.x - 0.68) * 0.9
    tails = max(stroke(folded, vec2(0.1, 0.2), vec2(0.85, 2.7), 0.36), notch)
    rosette = disk(at, 1 + sin(at.y.atan2(at.x) * 10) * 0.07)

    // It has a pale edge and a dark one, to show against both the town and the night.
    var layers = Layers { pixel: weather.canvas_pixel / (@window_pixel * radius) }
    layers.lay(min(tails, rosette) - 0.28, ink)
    layers.lay(min(tails, rosette) - 0.18, white)
    layers.lay(tails, violet * 0.7)
    layers.lay(rosette, violet)
    layers.lay(disk(at, 0.36), gold)
    layers.color
  }
}

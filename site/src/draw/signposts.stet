// The signposts, which stand on the roofs that a new tie would send the followed coat to.
import gpu { Buffer }
import graphics { RenderPass }
import shading { Quad, Rgba, Vec2, abs, srgb, vec2, white }
import ../map { House }
import ../outlook { Outlook }
import ../world { World }
import ./cloth { Layers, box, ink }
import ./cutout { Cutout }
import ./weather { Weather }

pub const green = srgb(0x00a85a)

// `at` is the middle of the board, which reaches `size` to either side. It points left or right,
// as `heading` is -1 or 1.
pub data Signpost { house: u32, at: Vec2, size: F32, heading: F32, window_pixel: F32 }

// From far away it's drawn larger, though only on a phone does it get wider than a house's plot.
fn size_at(window_pixel: F32) -> F32 { (window_pixel * 9).clamp(1.8, max(4.6, window_pixel * 5)) }

// The top of a roof's signpost.
pub fn top(house: House, window_pixel: F32) -> Vec2 {
  house.knot() - vec2(0, size_at(window_pixel) * 0.5)
}

// Each points the way that the coat would be going.
pub fn all(ahead: Outlook, world: World, window_pixel: F32) -> List<Signpost> {
  coat = world.stage.coats[world.followed() else return []].to.at
  ahead.signposts.map(house => {
    at = world.layout.houses[house].knot()
    heading: F32 = if at.x < coat.x { -1 } else { 1 }
    Signpost { house: u32(house), at, size: size_at(window_pixel), heading, window_pixel }
  })
}

pub fn draw(
  edit pass: RenderPass,
  ahead: Outlook,
  world: World,
  window_pixel: F32,
  weather: Weather,
) {
  cutout.draw(edit pass, Buffer.of(all(ahead, world, window_pixel)), weather)
}

pub Signpost is Cutout {
  fn quad(self, _: Weather) -> Quad { Quad.square(@at, @size * 1.6 + @window_pixel * 3) }

  fn color_at(self, place: Vec2, weather: Weather) -> Rgba {
    at = (place - @at) * vec2(@heading, 1) / @size
    board = max(box(at, vec2(1, 0.4), 0.04), (at.x - 1 + abs(at.y) * 1.1) * 0.67)
    post = box(at - vec2(-0.1, 0.4), vec2(0.09, 0.95), 0.04)
    edge = max(@window_pixel / @size * 0.8, 0.07)

    var layers = Layers { pixel: weather.canvas_pixel / @size }
    layers.lay(min(board - edge, post) - edge, ink)
    layers.lay(post, white)
    layers.lay(board - edge, white)
    layers.lay(board, green)
    layers.color
  }
}

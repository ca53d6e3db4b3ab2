// The hearts over the houses that a held one could be tied to. Each is a child that the tie would
// clothe.
import shading { Quad, Rgba, Vec2, abs, vec2 }
import ../prospects
import ../world { World }
import ./cloth { Layers, cream, stroke }
import ./cutout { Cutout }
import ./weather { Weather }

pub const pink = shading.srgb(0xf03a6e)

pub data Heart { house: u32, at: Vec2 }

pub fn all(world: World, held: Size) -> List<Heart> {
  var hearts = List<Heart>()
  for house, count in prospects.heart_counts(world, held) {
    for rank in 0..count {
      offset = vec2((F32(rank) - F32(count - 1) / 2) * 2, -1.9)
      hearts.push(Heart { house: u32(house), at: world.layout.houses[house].knot() + offset })
    }
  }

  hearts
}

pub Heart is Cutout {
  fn quad(self, _: Weather) -> Quad { Quad.square(@at, 1.6) }

  fn color_at(self, place: Vec2, weather: Weather) -> Rgba {
    at = vec2(abs(place.x - @at.x), place.y - @at.y)
    shape = stroke(at, vec2(-0.6, 0.8), vec2(0.42, -0.25), 0.46)
    var layers = Layers { pixel: weather.canvas_pixel }
    layers.lay(shape - 0.16, cream)
    layers.lay(shape, pink)
    layers.color
  }
}

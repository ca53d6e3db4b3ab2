// What blows across the town: petals in spring, leaves in autumn and snow in winter.
import gpu { Buffer }
import shading { Quad, Rgba, Vec2, abs, direction, fract, mix, sin, smoothstep, vec2, white }
import ../map
import ./cloth { Layers, choose, disk, feature }
import ./cutout { Cutout }
import ./trees
import ./weather { Weather }

pub data Flake { look: u32 }

pub fn flakes() -> Buffer<Flake> { Buffer.of(List.filled_by(7000, k => Flake { look: u32(k) })) }

// Each falls a short way, over and over. This is how far it has got, from 0 to 1.
fn Flake.fall(self, weather: Weather) -> F32 {
  fract(weather.time * (0.1 + feature(@look, 2) * 0.08) + feature(@look, 3))
}

pub fn Flake.at(self, weather: Weather) -> Vec2 {
  fall = @fall(weather)
  home = vec2(feature(@look, 0) * map.width, feature(@look, 1) * map.height)
  home + vec2(10, 24) * (fall - 0.5) + vec2(sin(fall * 14 + home.x), 0)
}

// Snow uses all of the flakes, and leaves and petals only a few.
pub fn Flake.radius(self, weather: Weather) -> F32 {
  share = max(weather.snow * weather.snow * 1.1, max(weather.turned, weather.blossom * 2) * 0.09)
  presence =
    smoothstep(0, 0.03, share - feature(@look, 4)) * smoothstep(0.5, 0.4, abs(@fall(weather) - 0.5))
  presence * mix(0.5, 0.14 + feature(@look, 2) * 0.18, weather.snow)
}

pub Flake is Cutout {
  fn quad(self, weather: Weather) -> Quad { Quad.square(@at(weather), @radius(weather) * 1.6) }

  fn color_at(self, place: Vec2, weather: Weather) -> Rgba {
    radius = @radius(weather)
    at = (place - @at(weather)).rotate(direction(@fall(weather) * 17))
    pointed = (1 - weather.snow) * radius
    leaf = trees.autumn_leaves[choose(@look, 5, 4)].mix(trees.blossom, weather.blossom)
    var layers = Layers { pixel: weather.canvas_pixel }
    layers.lay(
      disk(vec2(abs(at.x) + pointed, at.y), radius + pointed / 2),
      leaf.mix(white, weather.snow),
    )
    layers.color
  }
}

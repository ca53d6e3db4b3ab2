// Felt trees, which blossom, turn and drop their leaves. The firs only gather snow.
import shading { Quad, Rgb, Rgba, Vec2, abs, direction, sin, smoothstep, srgb, vec2 }
import ../map { Layout, Tree }
import ./cloth { Layers, choose, disk, feature, stroke }
import ./cutout { Cutout }
import ./ground
import ./weather { Weather }

pub const autumn_leaves: [Rgb; 4] = [srgb(0xdd8a2e), srgb(0xbf5a2c), srgb(0xe8b23a), srgb(0xa8482f)]
const summer_leaves = srgb(0x5d9452)
pub const blossom = srgb(0xf7c3cf)
const needles = srgb(0x38664f)
const bark = srgb(0x5d4233)

pub data FeltTree { tree: Tree }

pub FeltTree is Cutout {
  fn quad(self, _: Weather) -> Quad {
    Quad.square(@tree.at - vec2(0, @tree.height / 2), @tree.height * 0.6)
  }

  fn color_at(self, place: Vec2, weather: Weather) -> Rgba {
    tree = @tree

    // The tree is one unit tall here, and its top leans with the wind.
    upright = (place - tree.at) / tree.height
    at = upright
      + vec2(upright.y * upright.y * sin(weather.time * 1.1 - tree.at.x * 0.08) * 0.04, 0)
    var layers = Layers { pixel: weather.canvas_pixel / tree.height }
    layers.shadow(disk(at * vec2(1, 4), 0.2), 0.15)
    if tree.is_fir {
      lay_fir(edit layers, at, weather)
    } else {
      lay_broadleaf(edit layers, tree, at, weather)
    }

    layers.light(weather.light)
    layers.color
  }
}

pub fn far_to_near(layout: Layout) -> List<FeltTree> {
  layout.trees.sorted_by(tree => tree.at.y).map(tree => FeltTree { tree })
}

pub fn autumn_color(tree: Tree) -> Rgb { autumn_leaves[choose(tree.look, 0, 4)] }

fn lay_fir(edit layers: Layers, at: Vec2, weather: Weather) {
  layers.lay(stroke(at, Vec2.zero(), vec2(0, -0.3), 0.03), bark)
  for tier in 0..3 {
    hem = at.y + 0.14 + F32(tier) * 0.22 - sin(at.x * 50) * 0.012
    shape = max(abs(at.x) * 0.87 - (hem + 0.54 - F32(tier) * 0.07) * 0.47, hem)
    snowy = smoothstep(-0.06, -0.09, hem) * weather.snow
    layers.lay(shape, (needles * (0.8 + F32(tier) * 0.25)).mix(ground.snow * 1.3, snowy))
  }
}

fn lay_broadleaf(edit layers: Layers, tree: Tree, at: Vec2, weather: Weather) {
  from_crown = at + vec2(0, 0.63)
  scallop = abs(sin(from_crown.x.atan2(from_crown.y) * 5.5)) * 0.035
  crown = disk(from_crown * vec2(1.1, 1), (0.34 + scallop) * (1 - weather.bare))
  color = (summer_leaves * (0.7 + feature(tree.look, 1) * 0.7))
    .mix(autumn_color(tree), weather.turned)
    .mix(blossom, weather.blossom)
  dots = cloth.print(at * 9, 0, layers.pixel * 9)
  layers.shadow(crown + weather.bare * 0.05, 0.04)
  layers.lay(crown, color * (1 + dots * 0.3))

  layers.lay(stroke(at, Vec2.zero(), vec2(0, -0.84), 0.034 + at.y * 0.03), bark)
  for pair in 0..3 {
    fork = vec2(0, -0.36 - F32(pair) * 0.15)
    tip = fork + direction(-0.75) * (0.28 - F32(pair) * 0.06)
    layers.lay(stroke(vec2(abs(at.x), at.y), fork, tip, 0.011), bark)
  }
}

// What shows during a drag: the loose end of the yarn, and hearts over the houses that it could go
// to. Each is a child that the tie would clothe.
import gpu { Buffer }
import graphics { RenderPass }
import shading { Quad, Rgba, Vec2, abs, vec2 }
import ../camera { Camera }
import ../hand { Drag }
import ../prospects
import ../trip { Strand }
import ../world { World }
import ./cloth { Layers, cream, stroke }
import ./cutout { Cutout }
import ./weather { Weather }
import ./yarn { Yarn }

pub const pink = shading.srgb(0xf03a6e)

// Touching a coat in an attic holds its house for about this long, which shouldn't flash the
// hearts.
const touch_seconds = 0.15

pub fn draw(edit pass: RenderPass, drag: Drag, camera: Camera, world: World, weather: Weather) {
  held = drag.holding else return
  houses = world.layout.houses
  target = world.layout.house_near(drag.at(camera), hand.drop_reach)
  if drag.tool == :tie and (target != held or drag.age > touch_seconds) {
    cutout.draw(edit pass, Buffer.of(hearts(world, held)), weather)
  }

  if target == held { return }
  var strand = Strand { from: houses[held].knot(), to: drag.at(camera) }
  if drag.tool == :tie and target is some(house) { strand.to = houses[house].knot() }
  cutout.draw(edit pass, Buffer.of([Yarn { strand }]), weather)
}

data Heart { at: Vec2 }

fn hearts(world: World, held: Size) -> List<Heart> {
  var all = List<Heart>()
  for house, gain in prospects.gains(world, held) {
    for rank in 0..gain {
      offset = vec2((F32(rank) - F32(gain - 1) / 2) * 2, -1.9)
      all.push(Heart { at: world.layout.houses[house].knot() + offset })
    }
  }

  all
}

Heart is Cutout {
  fn quad(self, _: Weather) -> Quad { Quad.square(@at, 1.6) }

  fn color_at(self, place: Vec2, weather: Weather) -> Rgba {
    at = vec2(abs(place.x - @at.x), place.y - @at.y)
    shape = stroke(at, vec2(-0.6, 0.8), vec2(0.42, -0.25), 0.46)
    var layers = Layers { pixel: weather.pixel }
    layers.lay(shape - 0.16, cream)
    layers.lay(shape, pink)
    layers.color
  }
}

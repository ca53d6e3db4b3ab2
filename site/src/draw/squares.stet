// The quilt's squares. Each is a traditional block, pieced from one coat and some plain cloth.
import shading { Quad, Rgba, Vec2, smoothstep, vec2 }
import ../quilt
import ../world { World }
import ./cloth { Layers, box, cream, disk, feature, stitches }
import ./coats
import ./cutout { Cutout }
import ./fabric { Fabric }
import ./weather { Weather }

// Years of wear have dulled every cloth toward this color.
const faded = shading.srgb(0x6b5647)
const half_size: F32 = quilt.square_size / 2.0

// It's sewn in as its coat `arrives`.
pub data Square { at: Vec2, fabric: Fabric, arrives: F32 }

pub fn all(world: World) -> List<Square> {
  world.town.quilt.map(id => {
    trip = world.stage.coats[id]
    Square { at: trip.to.at, fabric: coats.fabric_of(world, id), arrives: trip.arrives }
  })
}

fn Square.radius(self, weather: Weather) -> F32 {
  half_size * smoothstep(@arrives - 0.6, @arrives, weather.time)
}

pub Square is Cutout {
  fn quad(self, weather: Weather) -> Quad { Quad.square(@at, @radius(weather)) }

  fn color_at(self, place: Vec2, weather: Weather) -> Rgba {
    at = (place - @at) / max(@radius(weather), 0.01)
    var layers = Layers { pixel: weather.canvas_pixel / half_size }
    layers.tint(1, @fabric.color_at(at * 3.5, layers.pixel * 3.5))
    layers.lay(motif(at, feature(@fabric.coat, 3)), cream.mix(@fabric.dye(), 0.15))
    @fabric.lay_patch(edit layers, 0, at, 0.2)
    layers.tint(0.22, faded)

    // The wadding puffs each square up, and the seams pull its edges down.
    edge = box(at, vec2(1, 1), 0.1)
    layers.lay_fine(stitches(at.x + at.y, edge + 0.13, 0.25), 0.25, cream)
    puff = (0.5 + 0.5 * smoothstep(0.04, -0.2, edge)) * (0.94 - (at.x + at.y * 2) * 0.05)
    layers.light(weather.lamplight() * (puff * cloth.weave(place, weather.canvas_pixel)))
    layers.color
  }
}

// A diamond, a star, four petals or a cross.
fn motif(at: Vec2, style: F32) -> F32 {
  (far, near) = (max(at.x.abs(), at.y.abs()), min(at.x.abs(), at.y.abs()))
  if style < 0.25 { return (far + near - 0.68) * 0.7 }
  if style < 0.55 { return max(near - 0.34, (far - near - 0.34) * 0.7) }
  if style < 0.8 { return disk(vec2(far, near - 0.66), 0.66) }
  max(near - 0.2, far - 0.6)
}

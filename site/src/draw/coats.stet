// The coats, whether they're on a child, in an attic or in the air.
import shading { Quad, Rgba, Vec2, abs, direction, sin, vec2 }
import ../trip { Spot, Trip }
import ../world { World }
import ./children { not_this_year }
import ./cloth { Layers, box, cream, disk, stroke }
import ./cutout { Cutout }
import ./fabric { Fabric }
import ./weather { Weather }

// A coat jumps when its wearer does. One that's bound for the quilt is gone once it gets there.
pub data Garment {
  fabric: Fabric,
  trip: Trip,
  wearer: u32 = 0,
  worn_from: F32 = not_this_year,
  is_worn_out: Bool = false,
}

pub fn fabric_of(world: World, id: Size) -> Fabric {
  claim result.coat == id and result.patches == world.town.coats[id].scuffs / 4

  Fabric { coat: u32(id), patches: u32(world.town.coats[id].patches()) }
}

// They overlap from left to right. Those on a long trip come last, so that they pass in front of
// the rest.
pub fn garments(world: World) -> List<Garment> {
  var resting = List<Garment>(), traveling = List<Garment>()
  for id, coat in world.town.coats {
    trip = world.stage.coats[id]
    var garment = Garment { fabric: fabric_of(world, id), trip }
    if coat.owner() is some(child) {
      (garment.wearer, garment.worn_from) = (u32(world.town.children[child].name), trip.arrives)
    }

    match coat.place {
      :worn(_) | :attic(_) => resting.push(garment)
      :on_the_way(_, _) => traveling.push(garment)
      :quilt(_) => if trip.arrives > F32(world.clock) {
        traveling.push(Garment { ..garment, is_worn_out: true })
      }
    }
  }

  resting.sort_by(garment => garment.trip.to.at.x)
  resting + traveling
}

pub Garment is Cutout {
  fn quad(self, weather: Weather) -> Quad {
    spot = @spot(weather)
    is_gone = @is_worn_out and weather.time >= @trip.arrives
    Quad.square(spot.at, if is_gone { 0 } else { spot.scale * 1.25 })
  }

  fn color_at(self, place: Vec2, weather: Weather) -> Rgba {
    spot = @spot(weather)
    scale = max(spot.scale, 0.01)
    swing = sin(weather.time * 5 + F32(@fabric.coat % 64)) * 0.2 * @trip.aloft(weather.time)
    collar = vec2(0, -0.7)
    at = ((place - spot.at) / scale - collar).rotate(direction(swing)) + collar
    var layers = Layers { pixel: weather.canvas_pixel / scale }
    lay_coat(edit layers, at, @fabric)
    layers.light(weather.lamplight())
    layers.color
  }
}

fn Garment.spot(self, weather: Weather) -> Spot {
  spot = @trip.spot(weather.time)
  Spot { ..spot, at: spot.at + children.jump(@wearer, @worn_from, weather) }
}

// Hems and elbows wear through first.
pub const patch_places: [Vec2; 9] = [
  vec2(-0.3, 0.46), vec2(0.56, -0.08), vec2(0.29, 0.24), vec2(-0.56, -0.06), vec2(-0.24, -0.24),
  vec2(0.36, 0.53), vec2(0.26, -0.3), vec2(-0.25, 0.13), vec2(0.02, 0.54),
]

// A coat that reaches about 0.8 from its middle.
pub fn lay_coat(edit layers: Layers, at: Vec2, fabric: Fabric) {
  folded = vec2(abs(at.x), at.y)
  color = fabric.color_at(at * 3.6, layers.pixel * 3.6)
  seam = fabric.dye() * 0.25
  sleeve =
    max(stroke(folded, vec2(0.38, -0.45), vec2(0.68, 0.24), 0.2), at.y - 0.5 + folded.x * 0.4)
  body = box(at - vec2(0, 0.03), vec2(0.48 + at.y * 0.13, 0.7), 0.14)
  layers.lay(min(sleeve, body) - 0.035, seam)
  layers.lay(sleeve, color * 0.72)
  layers.lay(body, color)
  layers.lay_fine(max(body, folded.x - 0.012), 0.25, seam)
  for patch in 0..9 {
    fabric.lay_patch(edit layers, u32(patch), at - patch_places[patch], 0.14)
  }

  button = (at.y / 0.28).round().clamp(-1, 1) * 0.28
  layers.lay_fine(disk(at - vec2(0, button), 0.05), 0.4, cream)
  layers.lay(
    stroke(folded, vec2(0.07, -0.55), vec2(0.27, -0.66), 0.085),
    cream.mix(fabric.dye(), 0.2),
  )
}

// The offers, as envelopes that are sealed in their coat's color. A reshuffled one turns gold.
import shading { Quad, Rgba, Vec2, abs, direction, sin, smoothstep, vec2, white }
import ../trip { Trip }
import ../world { World }
import ./children
import ./cloth { Layers, box, disk, gold, ink, stroke }
import ./coats
import ./cutout { Cutout }
import ./fabric { Fabric }
import ./weather { Weather }

pub data Envelope { trip: Trip, seal: Fabric, is_gold: Bool, ends: F32 }

// A letter waits over its child until the coat comes.
pub fn all(world: World) -> List<Envelope> {
  world.post.letters.map(letter => Envelope {
    trip: letter.trip,
    seal: coats.fabric_of(world, letter.offer.coat),
    is_gold: letter.offer.is_reshuffle,
    ends: min(
      letter.ends else children.not_this_year,
      children.warm_from(world, letter.offer.child),
    ),
  })
}

pub Envelope is Cutout {
  fn quad(self, weather: Weather) -> Quad {
    Quad.square(
      @trip.spot(weather.time).at,
      if @trip.leaves <= weather.time < @ends { 3 } else { 0 },
    )
  }

  fn color_at(self, place: Vec2, weather: Weather) -> Rgba {
    spot = @trip.spot(weather.time)
    shine = if @is_gold { @trip.aloft(weather.time) } else { 0 }
    scale = max(spot.scale, 0.01)
    tilt = sin(weather.time * 2.5 + F32(@seal.coat % 64)) * 0.2
    at = ((place - spot.at) / scale).rotate(direction(tilt))
    paper = box(at, vec2(0.66, 0.45), 0.06)

    var layers = Layers { pixel: weather.canvas_pixel / scale }
    layers.glow(gold * (shine * smoothstep(3, 0.5, (place - spot.at).length())))
    layers.lay(paper - 0.07, ink * 3)
    layers.lay(paper, if @is_gold { gold } else { white })
    layers.lay_fine(
      stroke(vec2(abs(at.x), at.y), vec2(0, 0.1), vec2(0.62, -0.4), 0.025),
      0.5,
      ink * 6,
    )
    layers.lay(disk(at - vec2(0, 0.06), 0.22), @seal.dye())
    layers.color
  }
}

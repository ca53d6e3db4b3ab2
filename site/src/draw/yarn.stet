// The family ties, as red yarn that's strung from a button on one roof to a button on another.
import math { tau }
import shading { Quad, Rgb, Rgba, Vec2, exp, saturate, sin, sqrt, srgb, vec2 }
import ../stage
import ../trip { Strand }
import ../world { World }
import ./cloth { Layers, cream, disk }
import ./cutout { Cutout }
import ./weather { Weather }

pub const red = srgb(0xc9263c)
pub const faded = srgb(0xeadfdc)

// New yarn twangs for a moment after it's `tied_at`. Yarn that `is_cut` only stays for the coats
// that were sent along it.
pub data Yarn { strand: Strand, tied_at: F32 = -99, is_cut: Bool = false }

pub fn all(world: World) -> List<Yarn> {
  var cut = List<Yarn>()
  for (a, b) in world.cut_ties() {
    cut.push(Yarn { strand: stage.strand_between(world.layout, a, b), is_cut: true })
  }

  cut + world.ties.pairs().map(((a, b)) => Yarn {
    strand: stage.strand_between(world.layout, a, b),
    tied_at: F32(world.tied_at.get((a, b)) else -99.0),
  })
}

// The quad around a strand, with a margin on every side.
pub fn quad_around(strand: Strand, margin: F32) -> Quad {
  (half, sag) = ((strand.to - strand.from) / 2, strand.sag())
  forward = half.normalize_or_zero()
  Quad {
    center: strand.from + half + sag / 2,
    across: half + forward * margin,
    down: forward.perpendicular() * (sag.length() / 2 + margin),
  }
}

// A place as if the strand were pulled straight: x is along it, and y is to one side.
pub fn straighten(strand: Strand, place: Vec2) -> Vec2 {
  forward = (strand.to - strand.from).normalize_or_zero()
  length = max(strand.length(), 0.01)
  along = (place - strand.from).dot(forward)
  share = saturate(along / length)
  slope = strand.sag().length() * (4 - 8 * share) / length
  vec2(along, (place - strand.point(share)).dot(forward.perpendicular()) / sqrt(1 + slope * slope))
}

pub Yarn is Cutout {
  fn quad(self, weather: Weather) -> Quad { quad_around(@strand, 1.6 + weather.canvas_pixel * 2) }

  fn color_at(self, place: Vec2, weather: Weather) -> Rgba {
    (length, age) = (max(@strand.length(), 0.01), min(weather.time - @tied_at, 9))
    var at = straighten(@strand, place)
    at.y += sin(saturate(at.x / length) * tau) * sin(age * 22) * exp(age * -3)
    radius = max(0.16, weather.canvas_pixel * 0.6)
    shape = cloth.stroke(at, Vec2.zero(), vec2(length, 0), radius)
    twist = sin((at.x + at.y * 1.6) * 9) * cloth.detail(0.7, weather.canvas_pixel)

    var layers = Layers { pixel: weather.canvas_pixel }
    layers.shadow(shape, 0.25)

    // Cut yarn has lost its dye and its buttons. Its gray bands show against pale cloth.
    if @is_cut {
      layers.lay(shape, faded * if sin(at.x * 2.5) > 0.3 { 0.25 } else { 1 })
      return layers.color
    }

    layers.lay(shape, red * (1 + twist * 0.35 + weather.dusk * 0.5))
    lay_button(
      edit layers,
      place - if at.x < length / 2 { @strand.from } else { @strand.to },
      0.62,
      red,
    )
    layers.color
  }
}

fn lay_button(edit layers: Layers, at: Vec2, radius: F32, color: Rgb) {
  layers.lay(disk(at, radius), color * 0.55)
  layers.lay(disk(at, radius * 0.78), color)
  layers.lay(disk(at.abs() - radius * 0.25, radius * 0.14), cream)
}

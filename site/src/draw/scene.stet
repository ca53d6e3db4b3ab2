// Draws the world, from the ground up.
import browser
import gpu { Buffer }
import graphics as g
import shading { black }
import ../aim { Sight }
import ../hand { Drag }
import ../world { World }
import ./children { Doll }
import ./coats { Garment }
import ./cutout
import ./dragging
import ./envelopes { Envelope }
import ./signposts
import ./flurry { Flake }
import ./ground
import ./houses { Cottage }
import ./blue_dots
import ./ribbon
import ./squares { Square }
import ./trees { FeltTree }
import ./weather { Weather }
import ./yarn { Yarn }

// The world as the GPU has it. Shaders work out each thing's motion from the time, so a Scene only
// has to be made again when the world's `revision` changes.
pub type Scene {
  pub readonly revision: Int,
  trees: Buffer<FeltTree>,
  cottages: Buffer<Cottage>,
  squares: Buffer<Square>,
  dolls: Buffer<Doll>,
  ties: Buffer<Yarn>,
  garments: Buffer<Garment>,
  letters: Buffer<Envelope>,
  flakes: Buffer<Flake>,
}

pub fn Scene.new(world: World) -> Scene {
  Scene {
    revision: world.revision,
    trees: Buffer.of(trees.far_to_near(world.layout)),
    cottages: Buffer.of(houses.cottages(world)),
    squares: Buffer.of(squares.all(world)),
    dolls: Buffer.of(children.dolls(world)),
    ties: Buffer.of(yarn.all(world)),
    garments: Buffer.of(coats.garments(world)),
    letters: Buffer.of(envelopes.all(world)),
    flakes: flurry.flakes(),
  }
}

pub fn Scene.draw(self, canvas: HTMLCanvasElement, sight: Sight, drag: Drag?) {
  world = sight.world
  camera = sight.camera
  var frame = g.Frame.new(canvas)
  viewport = camera.viewport()
  weather = Weather(world.clock, viewport.size.y / F32(frame.height))
  pools = if sight.lit is some(lit) { lit.pools(edit frame, viewport, world) } else { none }
  frame.render_to_screen(black, (edit pass) => {
    pass.camera = viewport
    @draw_town(edit pass, weather)
    strength = blue_dots.strength(world.clock, camera)
    if strength > 0 {
      blue_dots.draw(edit pass, @dolls, strength, camera.window_pixel(), weather)
    }

    // aim.stet looks through the rest in the opposite order.
    if (sight.lit, pools) is (some(lit), some(light)) {
      lit.draw(edit pass, light, world, camera.window_pixel(), weather)
    }

    ribbon.draw(edit pass, world, camera.window_pixel(), weather)
    if sight.ahead is some(ahead) {
      signposts.draw(edit pass, ahead, world, camera.window_pixel(), weather)
    }

    if drag is some(held) { dragging.draw(edit pass, held, sight, weather) }
  })
}

fn Scene.draw_town(self, edit pass: g.RenderPass, weather: Weather) {
  pass.fill(pixel => ground.color_at(pixel.position_2d(), weather))
  cutout.draw(edit pass, @squares, weather)
  cutout.draw(edit pass, @trees, weather)
  cutout.draw(edit pass, @cottages, weather)
  cutout.draw(edit pass, @ties, weather)
  cutout.draw(edit pass, @dolls, weather)
  cutout.draw(edit pass, @garments, weather)
  cutout.draw(edit pass, @letters, weather)
  cutout.draw(edit pass, @flakes, weather)
}

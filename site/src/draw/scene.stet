// Draws the world, from the ground up.
import browser
import graphics as g
import shading { black }
import ../camera { Camera }
import ../world { World }
import ./ground
import ./weather { Weather }

pub fn draw(canvas: HTMLCanvasElement, world: World, camera: Camera) {
  frame = g.Frame.new(canvas)
  shown = camera.shown()
  weather = Weather(world.clock, shown.size.y / F32(frame.height))
  frame.render_to_screen(black, (edit pass) => {
    pass.camera = shown
    pass.fill(pixel => ground.color_at(pixel.position_2d(), weather))
  })
}

// The page's state, and what the viewer's gestures do to it.
import extra/gestures
import ./camera { Camera }
import ./quilt
import ./world { World }

pub const seed = 1

pub var world = World(seed)
pub var camera = Camera(1.0, 1.0)

var pointers = gestures.Pointers.new()

pub fn open_camera(width: F64, height: F64) { @camera = Camera(width, height) }

// Moves everything on by one frame, in a window of this size.
pub fn step(seconds: F64, width: F64, height: F64) {
  @world.step(seconds)
  @camera.resize(width, height)
  @camera.step(seconds)
}

pub fn move_camera(motion: gestures.Motion) {
  @camera.follow(motion, quilt.reach(@world.town.quilt.size))
}

pub fn press(event: PointerEvent) { @pointers.press(event) }

pub fn move(event: PointerEvent) {
  if @pointers.move(event) is some(motion) { move_camera(motion) }
}

pub fn lift(event: PointerEvent) { @pointers.lift(event) }

pub fn cancel(event: PointerEvent) { @pointers.cancel(event) }

// Points at a world and drags across it, without a page.
import shading { Vec2 }
import ../aim { Sight }
import ../camera { Camera }
import ../draw/spotlight
import ../hand { Drag, Outcome, Tool }
import ../world { World }

pub const opening_view = Camera(1000.0, 600.0)

// The opening view, with no hoop or signposts over it.
pub fn bare_sight(world: World) -> Sight {
  Sight { world, camera: opening_view, lit: none, ahead: none }
}

pub fn drag_between(edit world: World, tool: Tool, from: Vec2, to: Vec2) -> Outcome {
  var drag = Drag.start(tool, opening_view.to_window(from), bare_sight(world))
    else panic("the drag moved the camera")
  drag.move_to(opening_view.to_window(to), opening_view, edit world)
  target = drag.target(bare_sight(world))
  drag.finish(target, edit world)
  drag.outcome
}

pub fn hoop_middle(coat: Size, world: World, camera: Camera) -> Vec2 {
  toward = spotlight.hoop_direction(world, coat, camera.window_pixel())
  world.stage.coats[coat].spot(F32(world.clock)).at
    + toward * (spotlight.hoop_drop * camera.window_pixel())
}

// What shows during a drag: the loose end of the yarn, and hearts over the houses that it could go
// to.
import gpu { Buffer }
import graphics { RenderPass }
import ../camera { Camera }
import ../hand { Drag }
import ../outlook { Outlook }
import ../trip { Strand }
import ../world { World }
import ./cutout
import ./spotlight { Spotlight }
import ./weather { Weather }
import ./yarn { Yarn }

// Touching a coat in an attic holds its house for about this long, which shouldn't flash the
// hearts.
const touch_seconds = 0.15

pub fn draw(
  edit pass: RenderPass,
  drag: Drag,
  camera: Camera,
  world: World,
  lit: Spotlight?,
  ahead: read Outlook?,
  weather: Weather,
) {
  held = drag.holding else return
  houses = world.layout.houses
  hearts = drag.hearts(world)
  target = drag.target(hearts, camera, world, lit, ahead)
  if drag.tool == :tie and (target != held or drag.age > touch_seconds) {
    cutout.draw(edit pass, Buffer.of(hearts), weather)
  }

  if target == held { return }
  var strand = Strand { from: houses[held].knot(), to: drag.at(camera) }
  if drag.tool == :tie and target is some(house) { strand.to = houses[house].knot() }
  cutout.draw(edit pass, Buffer.of([Yarn { strand }]), weather)
}

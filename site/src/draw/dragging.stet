// What shows during a drag: the loose end of the yarn, and hearts over the houses that it could go
// to.
import gpu { Buffer }
import graphics { RenderPass }
import ../aim { Sight }
import ../hand { Drag }
import ../trip { Strand }
import ./cutout
import ./weather { Weather }
import ./yarn { Yarn }

// Touching a coat in an attic holds its house for about this long, which shouldn't flash the
// hearts.
const touch_seconds = 0.15

pub fn draw(edit pass: RenderPass, drag: Drag, sight: Sight, weather: Weather) {
  held = drag.holding else return
  houses = sight.world.layout.houses
  target = drag.target(sight)
  if drag.tool == :tie and (target.house != held or drag.age > touch_seconds) {
    cutout.draw(edit pass, Buffer.of(target.hearts), weather)
  }

  if target.house == held { return }
  var strand = Strand { from: houses[held].knot(), to: drag.at(sight.camera) }
  if drag.tool == :tie and target.house is some(house) { strand.to = houses[house].knot() }
  cutout.draw(edit pass, Buffer.of([Yarn { strand }]), weather)
}

// What a drag does, with each of the viewer's tools.
import shading { Vec2 }
import ./aim { Sight }
import ./calendar { Season }
import ./camera { Camera }
import ./draw/cloth
import ./draw/hearts { Heart }
import ./outlook
import ./stage
import ./trip { Strand }
import ./world { World }

pub table Tool | title: Str | help: Str {
  tie          | "Tie"      | "Drag from one house to another to make them cousins. Touch any coat to see its journey."
  weave        | "Weave"    | "Sweep across the town to tie every house that you pass."
  snip         | "Snip"     | "Drag across the yarn to cut it."
  move         | "Move"     | "Drag to look around. Scroll or pinch to zoom."
}

// What a drag has done so far. `clothed` is how many more children its ties have clothed, and
// `early_in` is the season of the latest that was tied while the swap was closed. It
// `has_steered` if any of them clothed no more, but changed the followed coat's course.
pub data Outcome {
  tied: Int = 0,
  clothed: Int = 0,
  snipped: Int = 0,
  early_in: Season? = none,
  has_steered: Bool = false,
}

// `pointer` is a place in the window, since the town can move under it. `holding` is the house that
// the yarn runs back to, and `age` is in the viewer's own seconds.
pub type Drag {
  pub readonly tool: Tool,
  pointer: (F64, F64),
  pub readonly holding: Size?,
  pub readonly outcome: Outcome = Outcome {},
  pub age: F64 = 0.0,
}

// What a drag is aimed at. The `hearts` take a while to work out, so they come with the `house`
// that they helped to pick.
pub data Target { house: Size?, hearts: List<Heart> }

// Returns none if the drag should move the camera instead.
pub fn Drag.start(tool: Tool, pointer: (F64, F64), sight: Sight) -> Drag? {
  holding: Size? = match tool {
    :tie => try sight.house_to_tie_from(pointer)
    :weave => aim.house_at(sight.world.layout, sight.camera.to_town(pointer.0, pointer.1))
    :snip => none
    :move => return none
  }

  Drag { tool, pointer, holding }
}

pub fn Drag.at(self, camera: Camera) -> Vec2 { camera.to_town(@pointer.0, @pointer.1) }

// A quick pointer jumps, so this acts on all that lies between where it was and where it is.
pub fn Drag.move_to(edit self, pointer: (F64, F64), camera: Camera, edit world: World) {
  from = @at(camera)
  @pointer = pointer
  match @tool {
    :weave => @weave_to(from, @at(camera), edit world)
    :snip => @snip_to(from, @at(camera), edit world)
    :tie | :move => {}
  }
}

// Only Tie has hearts, or pays any heed to what's drawn over the town.
pub fn Drag.target(self, sight: Sight) -> Target {
  if @tool == :tie and @holding is some(held) {
    over_roofs = hearts.all(sight.world, held)
    return Target { house: sight.house_to_tie_to(@pointer, over_roofs), hearts: over_roofs }
  }

  Target { house: aim.nearest_house(sight.world.layout, @at(sight.camera)), hearts: [] }
}

pub fn Drag.finish(edit self, target: Target, edit world: World) {
  if @tool == :tie and target.house is some(house) { @tie_to(house, edit world) }
}

fn Drag.tie_to(edit self, house: Size, edit world: World) {
  if @holding == house { return }
  fate = outlook.fate_by_letter(world)
  if @holding is some(held) and world.tie(held, house) is some(clothed) {
    @outcome.tied += 1
    @outcome.clothed += clothed
    if clothed == 0 and outlook.fate_by_letter(world) != fate { @outcome.has_steered = true }
    if calendar.swap_at(world.clock) == :closed { @outcome.early_in = calendar.season(world.clock) }
  }

  @holding = house
}

fn Drag.weave_to(edit self, from: Vec2, to: Vec2, edit world: World) {
  steps = (to - from).length().to_int_clamped(1, 1000)
  for step in 1..=steps {
    passed = from.mix(to, F32(step) / F32(steps))
    if aim.house_at(world.layout, passed) is some(house) { @tie_to(house, edit world) }
  }
}

fn Drag.snip_to(edit self, from: Vec2, to: Vec2, edit world: World) {
  for (a, b) in world.ties.pairs() {
    if crosses(stage.strand_between(world.layout, a, b), from, to) {
      world.snip(a, b)
      @outcome.snipped += 1
    }
  }
}

// Walks along the strand, looking for a point that the blade touches. Each step is too short to
// pass the blade, even where the yarn's sag makes it a tenth longer.
fn crosses(strand: Strand, from: Vec2, to: Vec2) -> Bool {
  var along: F32 = 0
  while along <= 1 {
    gap = cloth.stroke(strand.point(along), from, to, 0.2)
    if gap < 0 { return true }
    along += (gap + 0.1) / (strand.length() * 1.1)
  }

  false
}

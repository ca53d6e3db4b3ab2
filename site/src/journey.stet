// A coat's way through the town, from the attic where it was sewn to where it is now.
import shading { Vec2 }
import ./rules/routes
import ./stage
import ./trip { Strand }
import ./world { World }

// The houses that the coat has been in, in order, and then any that it's on its way to.
pub fn houses(world: World, id: Size) -> List<Size> {
  claim result == without_repeats(routes.route(world.town, id))

  // It leaves out no wearer's house, and ends at the house that the coat is in or is bound for.
  claim every stop in world.town.coats[id].journey { result.has(stop.house) }
  claim match world.town.coats[id].place {
    :attic(house) => result.last() == house
    :worn(child) | :on_the_way(_, child) => result.last() == world.town.children[child].home
    :quilt(_) => not result.is_empty()
  }

  coat = world.town.coats[id]
  var route: List<Size> = [coat.sewn_at]
  for turn, stop in coat.journey {
    invariant route == without_repeats(routes.route(world.town, id)[..turn + 1])

    move_on(edit route, stop.house)
  }

  if coat.owner() is some(child) { move_on(edit route, world.town.children[child].home) }
  route
}

// Turns that follow each other under one roof count as a single visit.
pub spec fn without_repeats(route: [Size]) -> [Size] {
  claim result.last() == route.last()

  last = route.last() else return []
  earlier = route[..route.size - 1]
  if earlier.last() == last { without_repeats(earlier) } else { without_repeats(earlier) + [last] }
}

fn move_on(edit route: List<Size>, house: Size) {
  if route.last() != house { route.push(house) }
}

fn strands_between_houses(world: World, id: Size) -> List<Strand> {
  route = houses(world, id)
  List.filled_by(route.size - 1, k => stage.strand_between(world.layout, route[k], route[k + 1]))
}

// The last strand leads from a roof to where the coat comes to rest.
pub fn strands(world: World, id: Size) -> List<Strand> {
  last = houses(world, id).last() else never
  strands_between_houses(world, id)
    + [Strand { from: world.layout.houses[last].knot(), to: world.stage.coats[id].to.at }]
}

// How far it has gone from house to house, as the crow flies.
pub fn meters(world: World, id: Size) -> Int {
  route = houses(world, id)
  List.filled_by(route.size - 1, k => world.layout.meters_between(route[k], route[k + 1])).sum()
}

pub fn farthest_traveled(world: World) -> Size? {
  List.filled_by(world.town.coats.size, id => Size(id)).max_by(id => meters(world, id))
}

// The corners of a rectangle around the whole journey.
pub fn bounds(world: World, id: Size) -> (Vec2, Vec2) {
  var low = world.stage.coats[id].to.at, high = low
  for strand in strands(world, id) { (low, high) = (low.min(strand.from), high.max(strand.from)) }
  (low, high)
}

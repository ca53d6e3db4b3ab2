// Hints at which ties are worth drawing.
import ./calendar
import ./rules/child { size_count }
import ./world { World }

// How many coats of each size a household still needs, and how many it has that nobody's been
// offered.
data Wardrobe {
  needed: [Int; size_count] = [0; size_count],
  spare: [Int; size_count] = [0; size_count],
}

// For each house, how many more children a tie from this one would clothe just now. A reshuffle may
// do better still.
pub fn gains(world: World, house: Size) -> List<Int> {
  if calendar.swap_at(world.clock) == :closed { return List.filled(world.town.house_count, 0) }
  all = wardrobes(world)
  all.map(other => handed_down(all[house], other) + handed_down(other, all[house]))
}

fn handed_down(from: Wardrobe, to: Wardrobe) -> Int {
  var total = 0
  for size, spare in from.spare { total += min(spare, to.needed[size]) }
  total
}

fn wardrobes(world: World) -> List<Wardrobe> {
  var all = List.filled(world.town.house_count, Wardrobe {})
  for id, one in world.town.children {
    if not world.is_provided_for(id) { all[one.home].needed[one.size() - 1] += 1 }
  }

  offered = Set.of(world.offers.filter_map(offer => offer))
  for id, coat in world.town.coats {
    if coat.place is :attic(house) and not offered.has(id) { all[house].spare[coat.size - 1] += 1 }
  }

  all
}

test "once the coats have been sent, a tie clothes just as many as its hint says" {
  world = World(1)
  hints = gains(world, 100)
  expect hints.has(0) and hints.has(3) and hints[100] == 0
  for other in 0..60 {
    var trial = copy world
    expect (trial.tie(100, other) else 0) == hints[other]
  }
}

test "there are no hints in spring, and none that promise too much while offers are open" {
  var world = World(1)
  world.step(22.0)
  expect gains(world, 100).sum() == 0
  world.step(15.0)
  expect gains(world, 100)[..60].sum() > 0
  for other, hint in gains(world, 100)[..60] {
    var trial = copy world
    expect (trial.tie(100, other) else 0) >= hint
  }
}

import ./quilt

pub fn skip_to(edit world: World, time_of_year: F64) {
  ahead = time_of_year - calendar.time_of_year(world.clock)
  world.step(if ahead > 0.0 { ahead } else { ahead + calendar.year_seconds })
}

test "coats are on their way as the page opens, and have all arrived by winter" {
  var world = World(1)
  before = world.town.census()
  expect before.on_the_way > 100
  skip_to(edit world, calendar.Season.winter.starts)
  expect world.town.census().worn == before.worn + before.on_the_way
}

test "the town doesn't depend on the frame rate" {
  var smooth = World(1), jerky = World(1)
  for _ in 0..90 * 16 { smooth.step(1.0 / 16.0) }
  jerky.step(90.0)
  expect smooth.town == jerky.town and smooth.town.year == 23
}

test "each winter, every coat is shown where the town says that it is" {
  var world = World(each(1, 2))
  for _ in 0..12 {
    skip_to(edit world, 40.0)
    for id, coat in world.town.coats {
      spot = world.stage.coats[id].spot(F32(world.clock))
      (expected, slack) = match coat.place {
        :worn(child) => (world.stage.children[child].trip.spot(F32(world.clock)).at, F32(0.01))
        :attic(house) => (world.layout.houses[house].middle(), F32(2.3))
        :quilt(square) => (quilt.center(square), F32(0.01))
        :on_the_way(_, _) => panic("coat {id} is late")
      }

      expect (spot.at - expected).length() < slack
    }

    for id, child in world.town.children {
      actor = world.stage.children[id]
      expect actor.name == child.name
        and (actor.trip.to.at - world.layout.houses[child.home].at).length() < 5
    }
  }
}

// A child who has no coat coming, a spare coat of their size, and the house that has it.
fn unmet_need(world: World) -> (Size, Size, Size) {
  for child, one in world.town.children {
    if world.is_provided_for(child) { continue }
    for id, coat in world.town.coats {
      :attic(house) = coat.place else continue
      if coat.size == one.size() and not world.offers.has(id) { return (child, id, house) }
    }
  }

  panic("every child is provided for")
}

test "a tie that's drawn in winter sends coats at once, and they arrive though it's snipped" {
  var world = World(1)
  skip_to(edit world, 34.0)
  (child, coat, house) = unmet_need(world)
  (home, worn) = (world.town.children[child].home, world.town.census().worn)
  clothed = world.tie(home, house) else 0
  expect clothed > 0 and world.town.coats[coat].place == :on_the_way(house, child)
  expect world.tie(house, home) is none
  world.snip(home, house)
  world.step(9.0)
  expect world.town.is_warm(child) and world.town.census().worn == worn + clothed
}

test "a coat that's sent across town as winter ends lands before the children grow" {
  var world = World(1)
  skip_to(edit world, 43.99)
  for house in 0..120 { _ = world.tie(house, world.town.house_count - 1 - house) }
  expect world.town.census().on_the_way > 40
  skip_to(edit world, Chore.grow.at - 0.01)
  expect world.town.census().on_the_way == 0
}

test "a coat that's late is handed over before its child grows" {
  var world = World(1)
  late = world.parcels.map(id => (id, world.town.coats[id].journey.size))
  world.do_chore(:grow)
  expect late.size > 100
  for (id, stops) in late { expect world.town.coats[id].journey.size == stops + 1 }
}

test "while offers are open, a tie adds to them and a snip withdraws them" {
  var world = World(1)
  skip_to(edit world, 18.0)
  (child, _, house) = unmet_need(world)
  (home, before) = (world.town.children[child].home, world.provided_for())
  expect world.tie(home, house) is some(1..=12)
  expect world.offers[child] is not none and world.town.census().on_the_way == 0
  world.snip(home, house)
  expect world.provided_for() == before
  skip_to(edit world, 40.0)
  expect world.town.census().worn == before
}

test "a tie that's drawn in spring waits for autumn" {
  var world = World(1)
  skip_to(edit world, 3.0)
  (child, _, house) = unmet_need(world)
  expect world.tie(world.town.children[child].home, house) == 0
  expect world.town.census().on_the_way == 0
}

fn expect_no_cold_child_near_a_spare_coat(world: World) {
  attics = world.town.attics()
  for id, child in world.town.children {
    if world.town.coat_of[id] is not none { continue }
    for house in world.ties.kin[child.home] + [child.home] {
      expect attics[house].all(coat => world.town.coats[coat].size != child.size())
    }
  }
}

test "whenever ties come and go, no coat is wasted in winter or still on its way in summer" {
  var world = World(1), rng = random.new(each(1, 2, 3))
  for _ in 0..300 {
    world.step(rng.float() * 1.5)
    (a, b) = (rng.below(world.town.house_count), rng.below(world.town.house_count))
    if rng.chance(0.3) and world.ties.kin[a].last() is some(cousin) {
      world.snip(a, cousin)
    } else {
      _ = world.tie(a, b)
    }

    time = calendar.time_of_year(world.clock)
    if time > Chore.send.at { expect_no_cold_child_near_a_spare_coat(world) }
    if 8.1 < time < Chore.send.at { expect world.town.census().on_the_way == 0 }
  }
}

// The town through its seasons, with no coat followed.
import ./helpers/meddling
import ./helpers/moments
import ./helpers/towns { run_until, town_at }
import ./names
import ./quilt
import ./story { Story, Wearer }

test "coats are on their way as the page opens, and have all arrived by winter" {
  var world = World(1)
  before = world.town.census()
  expect before.on_the_way > 100
  run_until(edit world, moments.winter)
  expect world.town.census().worn == before.worn + before.on_the_way
}

test "the town doesn't depend on the frame rate" {
  var smooth = World(1), jerky = World(1)
  for _ in 0..90 * 16 { smooth.step(1.0 / 16.0) }
  jerky.step(90.0)
  expect smooth.town == jerky.town and smooth.town.year == 23
}

test "each winter, every coat is shown where the town says that it is" {
  var world = World(each(1, 2))
  for year in 0..12 {
    run_until(edit world, moments.winter + 7.0 + moments.years(year))
    for id, coat in world.town.coats {
      spot = world.stage.coats[id].spot(F32(world.clock))
      (expected, slack) = match coat.place {
        :worn(child) => (world.stage.children[child].trip.spot(F32(world.clock)).at, F32(0.01))
        :attic(house) => (world.layout.houses[house].middle(), F32(2.3))
        :quilt(square) => (quilt.center(square), F32(0.01))
        :on_the_way(_, _) => panic("coat {id} is late")
      }

      expect (spot.at - expected).length() < slack
    }

    for id, child in world.town.children {
      actor = world.stage.children[id]
      expect actor.name == child.name
        and (actor.trip.to.at - world.layout.houses[child.home].at).length() < 5
    }
  }
}

// A child who has no coat coming, a spare coat of their size, and the house that has it.
fn unmet_need(world: World) -> (Size, Size, Size) {
  for child, one in world.town.children {
    if world.is_provided_for(child) { continue }
    for id, coat in world.town.coats {
      :attic(house) = coat.place else continue
      if coat.size == one.size() and not world.offers.has(id) { return (child, id, house) }
    }
  }

  panic("every child is provided for")
}

test "a tie that's drawn in winter sends coats at once, and they arrive though it's snipped" {
  var world = town_at(moments.winter + 1.0)
  (child, coat, house) = unmet_need(world)
  (home, worn) = (world.town.children[child].home, world.town.census().worn)
  clothed = world.tie(home, house) else 0
  expect clothed > 0 and world.town.coats[coat].place == :on_the_way(house, child)
  expect world.tie(house, home) is none
  world.snip(home, house)
  world.step(9.0)
  expect world.town.is_warm(child) and world.town.census().worn == worn + clothed
}

test "coats that are sent a second before spring warm their children that winter" {
  var world = town_at(moments.spring - 1.0)
  expect world.tie(100, 6) == 3
  sent = world.parcels.sorted_by(id => -world.town.coats[id].scuffs)
  wearers = sent.map(id => world.town.children[world.town.coats[id].owner() else never])
  expect sent.map(id => world.town.coats[id].scuffs) == [22, 12, 11]

  run_until(edit world, moments.spring + 0.25)
  expect world.town.winters[20..] == [1446] and world.town.census().on_the_way == 0
  expect sent.map(id => world.town.coats[id].scuffs) == [24, 15, 14]
  for at, child in wearers {
    expect Story(world, sent[at]).wearers.last()
      == Wearer { name: names.full(child.name, child.home), year: 21 }
  }
}

test "a town that's left alone always has the same winters" {
  var world = town_at(moments.spring - 0.25)
  expect world.town.census() == town.Census { worn: 1443, in_attics: 1490, in_quilt: 1035 }
  run_until(edit world, moments.spring + moments.years(4) + 0.25)
  expect world.town.winters[20..] == [1443, 1447, 1459, 1446, 1417]
}

test "a coat that's sent across town as winter ends lands by spring" {
  var world = town_at(moments.spring - 0.01)
  for house in 0..120 { _ = world.tie(house, world.town.house_count - 1 - house) }
  expect world.town.census().on_the_way > 40
  run_until(edit world, moments.spring)
  expect world.town.census().on_the_way == 0
}

test "a coat that lands in time keeps its pace, however near spring is" {
  var early = town_at(moments.winter), late = town_at(moments.winter + 7.0)
  var kept = 0, hurried = 0
  spring = F32(moments.clock_at(moments.spring))
  for house in 0..60 {
    expect early.tie(house, house + 1) == late.tie(house, house + 1)
  }

  for id in late.parcels {
    (usual, trip) = (early.stage.coats[id], late.stage.coats[id])
    if usual.arrives + 7 > spring {
      expect spring - 1 < trip.arrives < spring
      hurried += 1
    } else {
      expect (trip.leaves - usual.leaves - 7).abs() < 0.001
      expect (trip.arrives - usual.arrives - 7).abs() < 0.001 and trip.haste == 1
      kept += 1
    }
  }

  expect kept > 5 and hurried > 5
}

test "a coat that's late is handed over before its child grows" {
  var world = World(1)
  late = world.parcels.map(id => (id, world.town.coats[id].journey.size))
  world.do_chore(:grow)
  expect late.size > 100
  for (id, stops) in late { expect world.town.coats[id].journey.size == stops + 1 }
}

test "while offers are open, a tie adds to them and a snip withdraws them" {
  var world = town_at(moments.letters_are_out)
  (child, _, house) = unmet_need(world)
  (home, before) = (world.town.children[child].home, world.provided_for())
  expect world.tie(home, house) is some(1..=12)
  expect world.offers[child] is not none and world.town.census().on_the_way == 0
  world.snip(home, house)
  expect world.provided_for() == before
  run_until(edit world, moments.next_winter + 7.0)
  expect world.town.census().worn == before
}

test "a tie that's drawn in spring waits for autumn" {
  var world = town_at(moments.spring + 3.0)
  (child, _, house) = unmet_need(world)
  expect world.tie(world.town.children[child].home, house) == 0
  expect world.town.census().on_the_way == 0
}

fn expect_no_cold_child_near_a_spare_coat(world: World) {
  attics = world.town.attics()
  for id, child in world.town.children {
    if world.town.coat_of[id] is not none { continue }
    for house in world.ties.kin[child.home] + [child.home] {
      expect attics[house].all(coat => world.town.coats[coat].size != child.size())
    }
  }
}

test "whenever ties come and go, no coat is wasted in winter or still on its way in spring" {
  var world = World(1), rng = random.new(each(1, 2, 3))
  for _ in 0..300 {
    world.step(rng.float() * 1.5)
    _ = meddling.tie_or_snip(edit world, edit rng)
    time = calendar.time_of_year(world.clock)
    if time > Chore.send.at { expect_no_cold_child_near_a_spare_coat(world) }
    if time < Chore.send.at { expect world.town.census().on_the_way == 0 }
  }
}

test "whoever a tie is said to clothe is seen to get the coat by spring, and is counted warm" {
  var world = World(1), rng = random.new(each(1, 2, 3)), last_second = 0
  for year in 1..=3 {
    swap_begins = if year == 1 {
      moments.opening
    } else {
      moments.letters_go_out + moments.years(year - 2)
    }

    run_until(edit world, swap_begins + 0.5)
    spring = F64(year) * calendar.year_seconds
    var promised = world.provided_for()

    // The ties come ever closer to spring, until an F32 can't tell them from it.
    while spring - world.clock > 1e-7 {
      clothed = meddling.tie_or_snip(edit world, edit rng)
      promised += clothed else 0
      if spring - world.clock < 1.0 { last_second += clothed else 0 }

      // A snip may withdraw offers.
      if clothed is none and calendar.swap_at(world.clock) == :offering {
        promised = world.provided_for()
      }

      world.step((spring - world.clock) * rng.float() * 0.4)
    }

    for id in world.town.coat_of.filter_map(held => held) {
      trip = world.stage.coats[id]
      expect trip.arrives <= F32(spring) and trip.aloft(F32(spring)) == 0
      expect (trip.spot(F32(spring)).at - trip.to.at).length() < 0.001
    }

    world.step(spring - world.clock)
    expect world.town.winters[19 + year..] == [promised] and world.town.census().on_the_way == 0
  }

  expect last_second > 30
}

test "each year's winter is recorded, its children grow, and a coat is sewn for each new square" {
  var world = World(1)
  for year in 0..5 {
    run_until(edit world, moments.spring - 0.5 + moments.years(year))
    before = copy world.town
    run_until(edit world, moments.autumn - 1.0 + moments.years(year))
    town = world.town
    warm = List.filled_by(before.children.size, child => before.is_warm(child))
    expect town.winters == before.winters + [warm.count(is_warm => is_warm)]
    for id, child in before.children {
      height = child.height + child.growth
      expect if height < 1560 {
        town.children[id].height == height
      } else {
        town.children[id].size() == 1
      }
    }

    squares = town.quilt.size - before.quilt.size
    expect squares > 0 and town.coats.size == before.coats.size + squares
    for coat in town.coats[before.coats.size..] {
      expect world.households[coat.sewn_at].any(
        id => town.coat_of[id] is none and town.children[id].size() == coat.size
      )
    }
  }

  expect Set.of(world.town.children.map(child => child.growth)).size > 20
}

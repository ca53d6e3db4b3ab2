import random
import ./helpers/meddling
import ./rules/coat { Place }

test "a journey is unbroken, keeps to the ties, and calls on everyone who wore the coat" {
  world = World(1)
  for id, coat in world.town.coats {
    (route, legs) = (houses(world, id), strands(world, id))
    expect route[0] == coat.sewn_at and coat.journey.all(stop => route.has(stop.house))
    for k in 1..route.size {
      expect world.ties.has(route[k - 1], route[k]) and legs[k - 1].to == legs[k].from
    }

    expect (meters(world, id) == 0) == (route.size == 1)
  }
}

test "no coat has gone farther than the farthest-traveled" {
  world = World(1)
  record = meters(world, farthest_traveled(world) else 0)
  expect 1500 < record < 5000
  for id in 0..world.town.coats.size { expect meters(world, id) <= record }
}

// What someone who watched a coat would have noted, going only by where it was each time.
data Sightings { place: Place, houses: List<Size>, wearers: List<Size> }

fn watch(world: World, edit notes: List<Sightings>) {
  for id, coat in world.town.coats {
    if id == notes.size {
      wearers = coat.journey.map(stop => stop.wearer)
      notes.push(Sightings { place: coat.place, houses: houses(world, id), wearers })
    }

    edit seen = notes[id]
    if seen.place == coat.place { continue }

    // A late coat can land and be worn out between two looks.
    if (seen.place, coat.place) is (:on_the_way(_, to), :quilt(_)) {
      seen.wearers.push(world.town.children[to].name)
    }

    seen.place = coat.place
    if coat.place is :worn(child) { seen.wearers.push(world.town.children[child].name) }
    house = match coat.place {
      :attic(at) => at
      :worn(child) | :on_the_way(_, child) => world.town.children[child].home
      :quilt(_) => continue
    }

    if seen.houses.last() == house { continue }
    expect world.ties.has(seen.houses.last() else never, house)
    seen.houses.push(house)
  }
}

fn expect_journey(world: World, id: Size, seen: Sightings) {
  expect houses(world, id) == seen.houses
  expect world.town.coats[id].journey.map(stop => stop.wearer) == seen.wearers

  (legs, roofs) = (strands(world, id), seen.houses.map(house => world.layout.houses[house].knot()))
  points = roofs + [world.stage.coats[id].to.at]
  expect legs.map(leg => leg.from) == roofs and legs.map(leg => leg.to) == points[1..]
  (low, high) = bounds(world, id)
  expect points.all(at => at.min(low) == low and at.max(high) == high)

  var flown = 0
  for k in 1..roofs.size {
    flown += ((roofs[k] - roofs[k - 1]).length() * 5).to_int_clamped()
  }

  expect meters(world, id) == flown
}

test "as ties come and go, each journey is just what someone who watched the coat would have seen" {
  var world = World(1), rng = random.new(each(1, 2)), notes = List<Sightings>()
  watch(world, edit notes)
  for turn in 1..=200 {
    world.step(rng.float() * 1.5)
    watch(world, edit notes)
    _ = meddling.tie_or_snip(edit world, edit rng)
    watch(world, edit notes)
    if turn % 10 != 0 { continue }
    for id, seen in notes { expect_journey(world, id, seen) }
  }

  // Some coats last crossed a tie that has since been snipped.
  expect notes.any(seen => seen.houses is [.., from, to] and not world.ties.has(from, to))
}

test "the journey of a coat that's on the yarn runs on to the house that it's bound for" {
  world = World(1)
  var checked = 0
  for id, coat in world.town.coats {
    :on_the_way(from, child) = coat.place else continue
    home = world.town.children[child].home
    if from == home { continue }
    route = houses(world, id)
    expect route[route.size - 2..] == [from, home]
    expect world.stage.coats[id].strand == strands(world, id)[route.size - 2]
    checked += 1
  }

  expect checked > 50
}

import random
import shading { Rgba, vec2 }
import ./draw/coats
import ./draw/squares
import ./draw/weather { Weather }
import ./meddling
import ./quilt
import ./rules/coat { Place }

test "any coat can be touched, whether it's on a child, in an attic, on the way or in the quilt" {
  set_time_limit(120s)
  world = World(1)
  for id, trip in world.stage.coats {
    middle = trip.spot(F32(world.clock)).at
    is_hidden = paint_at(world, middle).last() is some((front, _)) and Size(front) != id
    if not is_hidden { expect coat_near(world, middle, 0) == id }
  }

  expect coat_near(world, quilt.center(40) + vec2(2.4, -2.4), 0) == world.town.quilt[40]
  expect coat_near(world, vec2(-60, -60), 2) is none
}

test "a touch on the front coat of a full attic finds that coat, and not one behind it" {
  var world = World(1)
  world.step(35.0)
  fullest = world.town.attics().max_by(attic => attic.size) else never
  front = fullest.last() else never
  hook = world.stage.coats[front].to
  expect coat_near(world, hook.at - vec2(0.35, 0) * hook.scale, 0) == front
}

test "however full an attic gets, some of each coat can be touched" {
  set_time_limit(120s)
  var world = World(1), rng = random.new(1)
  world.step(22.0)
  for _ in 0..2000 {
    _ = world.tie(rng.below(world.town.house_count), rng.below(world.town.house_count))
  }

  // Spare coats pile up over the years, where there are many ties.
  world.step(44.0 * 50.0 + 13.0)
  fullest = world.town.attics().max_by(attic => attic.size) else never
  expect fullest.size > 20
  for id in fullest {
    // These are the pixels across the coat, at the closest zoom.
    hook = world.stage.coats[id].to.at
    across = List.filled_by(72, pixel => hook + vec2(F32(pixel - 36) / 40, 0))
    expect across.any(at => coat_near(world, at, 0.25) == id)
  }
}

// Each coat that's painted at a place, from the back to the front, and its color there.
fn paint_at(world: World, at: Vec2) -> List<(u32, Rgba)> {
  weather = Weather(world.clock, 0.03)
  in_quilt = squares.all(world)
    .filter(square => (square.at - at).max_abs_component() < square.quad(weather).across.x)
    .map(square => (square.fabric.coat, square.color_at(at, weather)))
  whole = coats.garments(world)
    .filter(garment => (garment.quad(weather).center - at).length() < 5)
    .map(garment => (garment.fabric.coat, garment.color_at(at, weather)))
  (in_quilt + whole).filter(((_, color)) => color.a > 0)
}

test "all year, a touch on any cloth that shows finds the coat that it belongs to" {
  set_time_limit(120s)
  var world = World(1), rng = random.new(1), overlaps = 0
  for _ in 0..60 {
    world.step(rng.float() * 1.5)
    _ = meddling.tie_or_snip(edit world, edit rng)
    for _ in 0..25 {
      spot = world.stage.coats[rng.below(world.town.coats.size)].spot(F32(world.clock))
      at = spot.at + (vec2(F32(rng.float()), F32(rng.float())) * 2 - 1) * spot.scale
      paint = paint_at(world, at)
      (front, color) = paint.last() else continue

      // A coat's edge is blurred, so either answer will do there.
      if color.a < 0.99 { continue }
      expect coat_near(world, at, 1) == Size(front)
      if paint.size > 1 { overlaps += 1 }
    }
  }

  expect overlaps > 50
}

test "a journey is unbroken, keeps to the ties, and calls on everyone who wore the coat" {
  world = World(1)
  for id, coat in world.town.coats {
    (route, legs) = (houses(world, id), strands(world, id))
    expect route[0] == coat.sewn_at and coat.journey.all(stop => route.has(stop.house))
    for k in 1..route.size {
      expect world.ties.has(route[k - 1], route[k]) and legs[k - 1].to == legs[k].from
    }

    expect (meters(world, id) == 0) == (route.size == 1)
  }
}

test "no coat has gone farther than the farthest-traveled" {
  world = World(1)
  record = meters(world, farthest_traveled(world) else 0)
  expect 1500 < record < 5000
  for id in 0..world.town.coats.size { expect meters(world, id) <= record }
}

// What someone who watched a coat would have noted, going only by where it was each time.
data Sightings { place: Place, houses: List<Size>, wearers: List<Size> }

fn watch(world: World, edit notes: List<Sightings>) {
  for id, coat in world.town.coats {
    if id == notes.size {
      wearers = coat.journey.map(stop => stop.wearer)
      notes.push(Sightings { place: coat.place, houses: houses(world, id), wearers })
    }

    edit seen = notes[id]
    if seen.place == coat.place { continue }

    // A late coat can land and be worn out between two looks.
    if (seen.place, coat.place) is (:on_the_way(_, to), :quilt(_)) {
      seen.wearers.push(world.town.children[to].name)
    }

    seen.place = coat.place
    if coat.place is :worn(child) { seen.wearers.push(world.town.children[child].name) }
    house = match coat.place {
      :attic(at) => at
      :worn(child) | :on_the_way(_, child) => world.town.children[child].home
      :quilt(_) => continue
    }

    if seen.houses.last() == house { continue }
    expect world.ties.has(seen.houses.last() else never, house)
    seen.houses.push(house)
  }
}

fn expect_journey(world: World, id: Size, seen: Sightings) {
  expect houses(world, id) == seen.houses
  expect world.town.coats[id].journey.map(stop => stop.wearer) == seen.wearers

  (legs, roofs) = (strands(world, id), seen.houses.map(house => world.layout.houses[house].knot()))
  points = roofs + [world.stage.coats[id].to.at]
  expect legs.map(leg => leg.from) == roofs and legs.map(leg => leg.to) == points[1..]
  (low, high) = bounds(world, id)
  expect points.all(at => at.min(low) == low and at.max(high) == high)

  var flown = 0
  for k in 1..roofs.size {
    flown += ((roofs[k] - roofs[k - 1]).length() * 5).to_int_clamped()
  }

  expect meters(world, id) == flown
}

test "as ties come and go, each journey is just what someone who watched the coat would have seen" {
  var world = World(1), rng = random.new(each(1, 2)), notes = List<Sightings>()
  watch(world, edit notes)
  for turn in 1..=200 {
    world.step(rng.float() * 1.5)
    watch(world, edit notes)
    _ = meddling.tie_or_snip(edit world, edit rng)
    watch(world, edit notes)
    if turn % 10 != 0 { continue }
    for id, seen in notes { expect_journey(world, id, seen) }
  }

  // Some coats last crossed a tie that has since been snipped.
  expect notes.any(seen => seen.houses is [.., from, to] and not world.ties.has(from, to))
}

test "the journey of a coat that's on the yarn runs on to the house that it's bound for" {
  world = World(1)
  var checked = 0
  for id, coat in world.town.coats {
    :on_the_way(from, child) = coat.place else continue
    home = world.town.children[child].home
    if from == home { continue }
    route = houses(world, id)
    expect route[route.size - 2..] == [from, home]
    expect world.stage.coats[id].strand == strands(world, id)[route.size - 2]
    checked += 1
  }

  expect checked > 50
}

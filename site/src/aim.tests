import random
import shading { Rgba, vec2 }
import ./helpers/meddling
import ./helpers/moments
import ./helpers/towns { run_until, town_at }
import ./quilt

test "any coat can be touched, whether it's on a child, in an attic, on the way or in the quilt" {
  set_time_limit(120s)
  world = World(1)
  for id, trip in world.stage.coats {
    middle = trip.spot(F32(world.clock)).at
    is_hidden = paint_at(world, middle).last() is some((front, _)) and Size(front) != id
    if not is_hidden { expect coat_in_town(world, middle, 0) == id }
  }

  expect coat_in_town(world, quilt.center(40) + vec2(2.4, -2.4), 0) == world.town.quilt[40]
  expect coat_in_town(world, vec2(-60, -60), 2) is none
}

test "a touch on the front coat of a full attic finds that coat, and not one behind it" {
  var world = town_at(moments.letters_go_out)
  fullest = world.town.attics().max_by(attic => attic.size) else never
  front = fullest.last() else never
  hook = world.stage.coats[front].to
  expect coat_in_town(world, hook.at - vec2(0.35, 0) * hook.scale, 0) == front
}

test "however full an attic gets, some of each coat can be touched" {
  set_time_limit(120s)
  var world = town_at(moments.spring + 2.5), rng = random.new(1)
  for _ in 0..2000 {
    _ = world.tie(rng.below(world.town.house_count), rng.below(world.town.house_count))
  }

  // Spare coats pile up over the years, where there are many ties.
  run_until(edit world, moments.letters_go_out + moments.years(50))
  fullest = world.town.attics().max_by(attic => attic.size) else never
  expect fullest.size > 20
  for id in fullest {
    // These are the pixels across the coat, at the closest zoom.
    hook = world.stage.coats[id].to.at
    across = List.filled_by(72, pixel => hook + vec2(F32(pixel - 36) / 40, 0))
    expect across.any(at => coat_in_town(world, at, 0.25) == id)
  }
}

// Each coat that's painted at a place, from the back to the front, and its color there.
fn paint_at(world: World, at: Vec2) -> List<(u32, Rgba)> {
  weather = Weather(world.clock, 0.03)
  in_quilt = squares.all(world)
    .filter(square => (square.at - at).max_abs_component() < square.quad(weather).across.x)
    .map(square => (square.fabric.coat, square.color_at(at, weather)))
  whole = coats.garments(world)
    .filter(garment => (garment.quad(weather).center - at).length() < 5)
    .map(garment => (garment.fabric.coat, garment.color_at(at, weather)))
  (in_quilt + whole).filter(((_, color)) => color.a > 0)
}

test "all year, a touch on any cloth that shows finds the coat that it belongs to" {
  set_time_limit(120s)
  var world = World(1), rng = random.new(1), overlaps = 0
  for _ in 0..60 {
    world.step(rng.float() * 1.5)
    _ = meddling.tie_or_snip(edit world, edit rng)
    for _ in 0..25 {
      spot = world.stage.coats[rng.below(world.town.coats.size)].spot(F32(world.clock))
      at = spot.at + (vec2(F32(rng.float()), F32(rng.float())) * 2 - 1) * spot.scale
      paint = paint_at(world, at)
      (front, color) = paint.last() else continue

      // A coat's edge is blurred, so either answer will do there.
      if color.a < 0.99 { continue }
      expect coat_in_town(world, at, 1) == Size(front)
      if paint.size > 1 { overlaps += 1 }
    }
  }

  expect overlaps > 50
}

import shading { vec2 }
import ./quilt

test "any coat can be touched, whether it's on a child, in an attic, on the way or in the quilt" {
  world = World(1)
  for id, trip in world.stage.coats {
    expect coat_near(world, trip.spot(F32(world.clock)).at, 0) == id
  }

  expect coat_near(world, quilt.center(40) + vec2(2.4, -2.4), 0) == world.town.quilt[40]
  expect coat_near(world, vec2(-60, -60), 2) is none
}

test "a journey is unbroken, keeps to the ties, and calls on everyone who wore the coat" {
  world = World(1)
  for id, coat in world.town.coats {
    (route, legs) = (houses(world, id), strands(world, id))
    expect route[0] == coat.sewn_at and coat.journey.all(stop => route.has(stop.house))
    for k in 1..route.size {
      expect world.ties.has(route[k - 1], route[k]) and legs[k - 1].to == legs[k].from
    }

    expect (meters(world, id) == 0) == (route.size == 1)
  }
}

test "no coat has gone farther than the farthest-traveled" {
  world = World(1)
  record = meters(world, farthest_traveled(world) else 0)
  expect 1500 < record < 5000
  for id in 0..world.town.coats.size { expect meters(world, id) <= record }
}

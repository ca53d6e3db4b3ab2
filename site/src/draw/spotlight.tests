test "the thread is sewn along the journey at an even pace, until it reaches the coat" {
  world = World(1)
  coat = journey.farthest_traveled(world) else never
  strands = journey.strands(world, coat)
  whole = math.sum_of(strands, strand => strand.length())

  halfway = Spotlight { coat, age: 0.75 }.threads(world, 1)
  expect (math.sum_of(halfway, thread => thread.sewn) - whole / 2).abs() < 0.01

  finished = Spotlight { coat, age: 1.5 }.threads(world, 1)
  expect finished.map(thread => Strand { ..thread.strand, slack: 0 }) == strands
  expect (math.sum_of(finished, thread => thread.sewn) - (whole - 1.5)).abs() < 0.01
}

test "at any zoom, no two trips of a journey between the same houses lie on each other" {
  world = World(1)
  window_pixel: F32 = each(0.025, 0.3, 2)
  var repeats = 0
  for coat in 0..world.town.coats.size {
    legs = Spotlight { coat, age: 9 }.threads(world, window_pixel).map(thread => thread.strand)
    route = journey.houses(world, coat)
    for k in 1..route.size {
      for earlier in 1..k {
        if [route[k - 1], route[k]].sorted() != [route[earlier - 1], route[earlier]].sorted() {
          continue
        }

        expect (legs[k - 1].point(0.5) - legs[earlier - 1].point(0.5)).length() / window_pixel > 15
        repeats += 1
      }
    }

    // A coat that's on the yarn is on its thread too.
    if world.town.coats[coat].place is :on_the_way(_, _)
        and world.stage.coats[coat].strand is some(along) {
      expect legs[route.size - 2] == along
    }
  }

  expect repeats > 100
}

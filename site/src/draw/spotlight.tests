test "the thread is sewn along the journey at an even pace, until it reaches the coat" {
  world = World(1)
  coat = journey.farthest_traveled(world) else never
  strands = journey.strands(world, coat)
  whole = math.sum_of(strands, strand => strand.length())

  halfway = Spotlight { coat, age: 0.75 }.threads(world, 1)
  expect (math.sum_of(halfway, thread => thread.sewn) - whole / 2).abs() < 0.01

  finished = Spotlight { coat, age: 1.5 }.threads(world, 1)
  expect finished.map(thread => thread.strand) == strands
  expect (math.sum_of(finished, thread => thread.sewn) - (whole - 1.5)).abs() < 0.01
}

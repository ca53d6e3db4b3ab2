fn between_6_and_100(world: World) -> List<Yarn> {
  all(world).filter(one => one.strand == stage.strand_between(world.layout, 6, 100))
}

test "cut yarn stays until the coats that were sent along it have landed" {
  var world = World(1)
  expect world.tie(100, 6) == 3
  world.snip(100, 6)
  expect world.ties.pairs().size == 159 and between_6_and_100(world).size == 1
  world.step(12.0)
  expect between_6_and_100(world).is_empty() and world.town.census().worn == 1446
}

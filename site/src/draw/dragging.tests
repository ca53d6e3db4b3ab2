test "each roof has a heart for each child that a tie to it would clothe" {
  world = World(1)
  all = hearts(world, 100)
  var most = 0
  for other, house in world.layout.houses[..60] {
    over_roof =
      all.count(heart => heart.at.y == house.knot().y - 1.9 and abs(heart.at.x - house.at.x) < 5)
    var trial = copy world
    expect over_roof == (trial.tie(100, other) else 0)
    most = max(most, over_roof)
  }

  expect most > 1
}

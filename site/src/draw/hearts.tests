import ../helpers/moments
import ../helpers/towns { town_at }
import ../map { House }

fn count_over(house: House, hearts: [Heart]) -> Int {
  hearts.count(heart => heart.at.y == house.knot().y - 1.9 and abs(heart.at.x - house.at.x) < 5)
}

test "each roof has a heart for each child that a tie to it would clothe" {
  world = World(1)
  hearts = all(world, 100)
  var most = 0
  for other, house in world.layout.houses[..60] {
    over_roof = count_over(house, hearts)
    var trial = copy world
    expect over_roof == (trial.tie(100, other) else 0)
    most = max(most, over_roof)
  }

  expect most > 1
}

test "a tie that would only clothe a child by a reshuffle has a heart" {
  var world = town_at(moments.letters_are_out)
  hearts = all(world, 100)
  counts = world.layout.houses.map(house => count_over(house, hearts))
  expect counts[80] == 1 and counts[5] == 0 and counts.count(count => count > 0) == 361
  expect world.tie(100, 80) == 1
}

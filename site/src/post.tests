import ./world { World }

fn expect_one_letter_for_each_offer(world: World) {
  standing = world.post.letters.filter(letter => letter.ends is none)
  expect standing.size == world.offers.count(offer => offer is not none)
  expect standing.all(letter => world.offers[letter.offer.child] == letter.offer.coat)
}

test "the letters keep up with the offers as ties come and go, and are gone by spring" {
  var world = World(1)
  world.step(37.0)
  expect world.post.reshuffles() > 0
  expect_one_letter_for_each_offer(world)
  for house in 0..100 { _ = world.tie(house, house + 2) }
  expect_one_letter_for_each_offer(world)
  for (a, b) in world.ties.pairs()[..60] { world.snip(a, b) }
  expect_one_letter_for_each_offer(world)
  world.step(30.0)
  expect world.post.letters.is_empty()
}

test "a reshuffled letter sets off from where the coat's last letter ends" {
  var world = World(1)
  world.step(37.0)
  for at, letter in world.post.letters {
    earlier = world.post.letters[..at].last_where(other => other.offer.coat == letter.offer.coat)
    expect letter.is_reshuffled == (earlier is not none)
    if earlier is some(last) {
      expect last.trip.to == letter.trip.from and last.ends == letter.trip.leaves
    }
  }
}

// One child, 20 mm short of size 2, lives in house 1. A size 1 coat is on its way from house 0.
fn town_with_a_parcel(growth: u8 = 0, strength: Int = 99) -> Town {
  var town = Town(2000, 2, [Child { home: 1, name: 7, height: 940, growth, roughness: 3 }])
  town.sew(0, 1, strength)
  var ties = Ties(2)
  ties.tie(0, 1)
  town.send(0, 0, ties)
  town
}

test "a coat goes from an attic to a child, and remembers the stop" {
  var town = town_with_a_parcel()
  expect town.census() == Census { on_the_way: 1 } and not town.is_warm(0)
  town.deliver(0)
  town.deliver(0)
  expect town.census() == Census { worn: 1 } and town.is_warm(0)
  expect town.coats[0].journey == [Stop { year: 2000, house: 1, wearer: 7 }]
}

test "a coat goes up to its wearer's attic once it's outgrown, and no sooner" {
  var rng = random.new(1), town = town_with_a_parcel(growth: 10)
  town.deliver(0)
  town.grow(edit rng)
  expect town.coats[0].place == :worn(0)
  town.grow(edit rng)
  expect town.attics() == [[], [0]] and town.census() == Census { in_attics: 1 }
}

test "a coat that's outgrown on its way is never put on" {
  var rng = random.new(1), town = town_with_a_parcel(growth: 20)
  town.grow(edit rng)
  town.deliver(0)
  expect town.coats[0].place == :attic(1) and town.coats[0].journey.is_empty()
}

test "a coat gathers patches until it's worn out, and then becomes a square of the quilt" {
  var town = town_with_a_parcel(strength: 12)
  town.deliver(0)
  for patches in [0, 1, 2] {
    town.end_winter()
    expect town.coats[0].patches() == patches and town.quilt.is_empty()
  }

  town.end_winter()
  expect town.quilt == [0] and town.coat_of == [none] and town.year == 2004
  expect town.census() == Census { in_quilt: 1 }
  town.end_winter()
  expect town.winters == [1, 1, 1, 1, 0]
}

test "a coat isn't scuffed in an attic or on its way" {
  var town = town_with_a_parcel()
  town.sew(0, 3, 10)
  town.end_winter()
  expect town.coats.map(coat => coat.scuffs) == [0, 0]
}

test "a child who outgrows the largest size makes way for a toddler" {
  var rng = random.new(1), town = Town(2000, 3, [Child { home: 2, height: 1559 }])
  expect town.children[0].size() == 6
  town.grow(edit rng)
  expect town.children[0].size() == 1 and town.households() == [[], [], [0]]
}

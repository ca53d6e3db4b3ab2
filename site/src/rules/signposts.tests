import random { Rng }
import ./child { Child }
import ./swap

const houses = 7

fn tie_at_random(edit ties: Ties, edit rng: Rng) {
  for _ in 0..rng.below(5) { ties.tie(rng.below(houses), rng.below(houses)) }
}

test "in any small town, a house is found just when a real tie sends the coat there" {
  var rng = random.new(each(0..10)), found = 0, passed_over = 0
  for _ in 0..1000 {
    children = List.filled_by(rng.below(14), _ => Child {
      home: rng.below(houses),
      height: 840 + rng.below(150),
    })

    var town = Town(1, houses, children), ties = Ties(houses)
    home = rng.below(houses)
    town.sew(home, 1, 9)
    for _ in 0..rng.below(12) {
      town.sew(rng.below(houses), if rng.chance(0.8) { 1 } else { 2 }, 9)
    }

    followed = Followed { coat: 0, meters: List.filled_by(houses, _ => rng.below(4)) }

    // The coat is followed before the letters go out, or while they're out.
    var offers = List<Size?>()
    tie_at_random(edit ties, edit rng)
    if rng.chance(0.5) { offers = swap.make_offers(town, ties, offers).plan }
    tie_at_random(edit ties, edit rng)
    if not offers.is_empty() { offers = swap.make_offers(town, ties, offers, followed).plan }

    var expected = List<Size>()
    for house in 0..houses {
      var trial = copy ties
      if not trial.tie(home, house) { continue }
      child = swap.make_offers(town, trial, offers, followed).plan.find(0) else continue
      if town.children[child].home == house {
        expected.push(house)
      } else if followed.rank(house, town) < followed.rank(town.children[child].home, town)
          and town.children.any(one => one.home == house and one.size() == 1) {
        passed_over += 1
      }
    }

    expect find(followed, town, ties, offers) == expected
    found += expected.size
  }

  expect found > 500 and passed_over > 50
}

// Coat 0 has been worn and outgrown in each house of its `past`, and is in the last one's attic.
fn town_after(past: [Size], edit rng: Rng) -> Town {
  wearers = List.filled_by(past.size, at => Child { home: past[at], height: 959 - at, growth: 1 })
  others = List.filled_by(rng.below(14), _ => Child {
    home: rng.below(houses),
    height: 840 + rng.below(150),
    growth: 0,
  })

  var town = Town(1, houses, wearers + others), ties = Ties(houses)
  town.sew(past[0], 1, 9)
  for wearer, house in past {
    if wearer > 0 { ties.tie(past[wearer - 1], house) }
    town.send(0, wearer, ties)
    town.deliver(0)
    town.grow(edit rng)
  }

  for _ in 0..rng.below(16) { town.sew(rng.below(houses), 1, 9) }
  town
}

test "for a coat that's to go onward too, a house is found just when a real tie sends it there" {
  var rng = random.new(each(0..10)), gone_back = 0, withheld = 0
  for _ in 0..1000 {
    past = List.filled_by(4, _ => Size(rng.below(houses)))
    town = town_after(past, edit rng)
    usual = Followed { coat: 0, meters: List.filled_by(houses, _ => rng.below(4)) }
    followed = Followed { ..usual, is_onward_only: true }

    var ties = Ties(houses), offers = List<Size?>()
    tie_at_random(edit ties, edit rng)
    if rng.chance(0.5) { offers = swap.make_offers(town, ties, offers).plan }
    tie_at_random(edit ties, edit rng)
    if not offers.is_empty() { offers = swap.make_offers(town, ties, offers, followed).plan }

    found = find(followed, town, ties, offers)
    for house in 0..houses {
      var trial = copy ties
      goes_there = trial.tie(past[3], house)
        and swap.make_offers(town, trial, offers, followed).plan.find(0) is some(child)
        and town.children[child].home == house
      expect found.has(house) == goes_there
    }

    gone_back += found.count(house => past.has(house))
    withheld += find(usual, town, ties, offers).size - found.size
  }

  expect gone_back > 50 and withheld > 50
}

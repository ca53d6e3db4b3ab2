// What following a coat does to World. following.tests tries it on the page.
import random
import ./calendar
import ./helpers/meddling { steer_at_random }
import ./helpers/moments
import ./helpers/towns { following, offered_to, run_until, town_at }
import ./story { Story, Wearer }
import ./world { World }

test "a late tie sends the followed coat, and not the one that it otherwise would" {
  var world = following(1663, moments.opening), usual = World(1)
  expect world.town == usual.town
  expect world.tie(100, 161) == 1 and usual.tie(100, 161) == 1
  expect Story(world, 1663).ending == "Now it's on its way to Suki Hawby."
  expect world.town.coats[891].place == :attic(100)
  expect Story(usual, 891).ending == "Now it's on its way to Suki Hawby."
}

test "a followed coat passes over the farthest house, if going there would clothe one fewer" {
  var world = following(3763, moments.autumn), usual = town_at(moments.letters_go_out)
  expect [397, 432].map(house => world.layout.meters_between(464, house)) == [167, 143]
  run_until(edit world, moments.letters_go_out)
  expect offered_to(3763, world) == "Nadia Penton" and offered_to(3763, usual) == "Idris Penton"
  run_until(edit world, moments.spring + moments.years(1) + 0.5)
  expect world.town.winters[21..] == [1447]
  expect Story(world, 3763).wearers.last() == Wearer { name: "Nadia Penton", year: 22 }
}

test "following changes a letter at once, without a reshuffle, and stopping changes none" {
  var world = town_at(moments.letters_are_out)
  before = copy world
  expect offered_to(683, world) == "nobody" and world.town.coats[683].place == :attic(177)
  world.follow(683)
  expect offered_to(683, world) == "Edie Oakford"
  expect [145, 221].map(house => world.layout.meters_between(177, house)) == [134, 170]
  expect world.offers.map(offer => offer is none) == before.offers.map(offer => offer is none)
  expect world.offers.count(offer => offer is not none) == 856
  expect world.post.reshuffles() == 23 and before.post.reshuffles() == 23
  expect world.post.letters[before.post.letters.size..].map(one => one.offer.is_reshuffle)
    == [false]

  world.stop_following()
  run_until(edit world, moments.next_winter)
  expect Story(world, 683).wearers.last() == Wearer { name: "Edie Oakford", year: 22 }
}

test "a followed coat's letter goes out first, and a snip hands it back to the next best" {
  var world = following(175, moments.autumn)
  _ = world.tie(12, 11)
  run_until(edit world, moments.letters_are_out)
  expect offered_to(175, world) == "Nadia Marling"
  letters = world.post.letters.filter(letter => letter.offer.coat == 175)
  expect letters.size == 1 and letters[0].trip.arrives < F32(world.clock)
  world.snip(12, 11)
  expect offered_to(175, world) == "Malik Mossley"
}

test "a followed coat stays with a child who would have no letter without it" {
  var world = following(175, moments.letters_are_out)
  _ = world.tie(12, 11)
  expect offered_to(175, world) == "Malik Mossley"
  run_until(edit world, moments.next_winter + 5.0)
  expect Story(world, 175).ending == "Now it's keeping Malik warm."
}

test "a coat is followed until it joins the quilt, and can't be after that" {
  var world = following(1059, moments.opening)
  while world.town.coats[1059].place is not :quilt(_) {
    expect world.followed() == 1059
    world.step(0.5)
  }

  expect world.followed() is none
  world.follow(891)
  world.follow(1059)
  expect world.followed() == 891
}

// The number was taken from the program as it was before it had the switch.
test "with the switch off, every coat in a steered town goes where it always has" {
  var world = World(1), rng = random.new(1), digest = 0
  for _ in 0..600 {
    world.step(rng.float() * if calendar.swap_at(world.clock) == :offering { 0.2 } else { 1.0 })
    steer_at_random(edit world, edit rng)
    for coat in world.offers + world.town.coat_of {
      digest = (digest * 31 + (coat else -1) + 1) % 1_000_000_007
    }
  }

  expect world.town.year > 24
  expect digest == 388_960_445
}

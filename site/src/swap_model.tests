// Compares World with the plain model, as a viewer ties, snips and steers at random.
import random { Rng }
import ./calendar { Chore }
import ./helpers/meddling { steer_at_random }
import ./helpers/moments
import ./helpers/plain_model { best_child_for, most_with_coats, with_coats }
import ./world { World }

test "whenever ties come and go, each autumn clothes as many as a plain model can" {
  var world = World(1), rng = random.new(each(1, 2, 3)), reshuffling_ties = 0
  for _ in 0..200 {
    (was, promised) = (calendar.time_of_year(world.clock), world.provided_for())

    // It lingers while the letters are out, since few ties lead to a reshuffle.
    world.step(rng.float() * if Chore.offer.at <= was < Chore.send.at { 0.3 } else { 2.5 })
    time = calendar.time_of_year(world.clock)
    if time >= Chore.offer.at {
      expect world.provided_for() == most_with_coats(world.town, world.ties)
    }

    if was < Chore.send.at <= time { expect with_coats(world.town) == promised }

    before = copy world
    clothed = meddling.tie_or_snip(edit world, edit rng)
    most = if time < Chore.offer.at {
      with_coats(before.town)
    } else {
      most_with_coats(before.town, world.ties)
    }

    expect world.provided_for() == most
    expect with_coats(world.town)
      == if time < Chore.send.at { with_coats(before.town) } else { most }
    if clothed is some(more) {
      expect more == most - before.provided_for()
      if world.post.reshuffles() > before.post.reshuffles() { reshuffling_ties += 1 }
    }
  }

  expect reshuffling_ties > 0
}

fn expect_nobody_worse_off(world: World, before: World) {
  expect world.provided_for() == most_with_coats(before.town, world.ties)
  for child, offer in before.offers {
    :attic(house) = before.town.coats[offer else continue].place else never
    home = world.town.children[child].home
    if house == home or world.ties.has(house, home) { expect world.is_provided_for(child) }
  }
}

// How often the followed coat got a new child, and what it did while its switch was on.
data Seen { steered: Int = 0, waited: Int = 0, went_back: Int = 0, went_on: Int = 0 }

// Makes 400 moves, up to `gap` seconds apart, from the offers until after the coats have set off.
// After each, the followed coat has to go where the model says.
fn steer_through_autumn(changes: Int, gap: F64, make_move: fn(edit World, edit Rng)) -> Seen {
  var rng = random.new(changes), seen = Seen {}
  var world = meddling.meddled_town(changes, moments.letters_go_out, edit rng)
  for _ in 0..400 {
    world.step(rng.float() * gap)
    before = copy world
    make_move(edit world, edit rng)
    coat = world.followed() else never
    expect_nobody_worse_off(world, before)
    if before.town.coats[coat].owner() is some(owner) {
      expect world.town.coats[coat].owner() == owner
      continue
    }

    child = world.offers.find(coat) else world.town.coats[coat].owner() else -1
    expect child == (best_child_for(coat, before, world.ties, world.is_onward_only()) else -1)
    if child >= 0 and before.offers.get(child) != some(some(coat)) { seen.steered += 1 }
    if not world.is_onward_only() { continue }
    if child < 0 {
      if before.offers.has(coat) { seen.waited += 1 }
    } else if before.town.coats[coat].has_been_in(world.town.children[child].home) {
      seen.went_back += 1
    } else {
      seen.went_on += 1
    }
  }

  expect calendar.swap_at(world.clock) == :sending
  seen
}

test "however a coat is steered, it goes where a plain model says, and nobody is the worse off" {
  set_time_limit(4m)
  seen = steer_through_autumn(each(0, 300, 1500), 0.045, (edit world, edit rng) => {
    steer_at_random(edit world, edit rng)
    expect not world.is_onward_only()
  })

  expect seen.steered > 15
}

test "however the switch is turned, the coat goes where a plain model says, at nobody's expense" {
  set_time_limit(4m)
  seen = steer_through_autumn(each(0, 300, 1500), 0.04, (edit world, edit rng) => {
    if not world.offers.is_empty() and rng.chance(0.25) {
      meddling.hold_back_a_returning_coat(edit world, edit rng)
    } else if world.followed() is not none and rng.chance(0.3) {
      world.set_onward_only(not world.is_onward_only())
    } else {
      steer_at_random(edit world, edit rng)
    }
  })

  expect seen.waited > 5 and seen.went_back > 5 and seen.went_on > 5
}

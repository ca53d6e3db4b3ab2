// A viewer who ties and snips at random, for tests of the rules that have to survive that.
import random { Rng }
import ../world { World }
import ./moments
import ./towns

// If it made a new tie, it returns how many more children the world says that clothes.
pub fn tie_or_snip(edit world: World, edit rng: Rng) -> Int? {
  (a, b) = (rng.below(world.town.house_count), rng.below(world.town.house_count))
  if rng.chance(0.3) and world.ties.kin[a].last() is some(cousin) {
    world.snip(a, cousin)
    return none
  }

  world.tie(a, b)
}

// The page's town at a moment, after this many ties and snips in its first spring.
pub fn meddled_town(changes: Int, moment: F64, edit rng: Rng) -> World {
  var world = towns.town_at(moments.spring + 2.5)
  for _ in 0..changes { _ = tie_or_snip(edit world, edit rng) }
  towns.run_until(edit world, moment)
  world
}

// Follows a coat that's in an attic. It's often one that's on offer, since those are contested.
pub fn follow_a_spare_coat(edit world: World, edit rng: Rng) {
  offered = world.offers.filter_map(offer => offer)
  spare = if offered.is_empty() or rng.chance(0.3) {
    world.town.attics().flat_map(attic => attic)
  } else {
    offered
  }

  world.follow(spare[rng.below(spare.size)])
}

// Follows a coat that's on offer to a house where it has been, and turns its switch on.
pub fn hold_back_a_returning_coat(edit world: World, edit rng: Rng) {
  var returning = List<Size>()
  for child, offer in world.offers {
    coat = offer else continue
    if world.town.coats[coat].has_been_in(world.town.children[child].home) { returning.push(coat) }
  }

  world.follow(returning[rng.below(returning.size)])
  world.set_onward_only(true)
}

// Follows another coat, or ties or snips at the house of the one that's followed.
pub fn steer_at_random(edit world: World, edit rng: Rng) {
  if world.followed() is some(id)
      and copy world.town.coats[id].place is :attic(house)
      and rng.chance(0.8) {
    if rng.chance(0.2) and world.ties.kin[house].last() is some(cousin) {
      world.snip(house, cousin)
    } else {
      _ = world.tie(house, rng.below(world.town.house_count))
    }
  } else {
    follow_a_spare_coat(edit world, edit rng)
  }
}

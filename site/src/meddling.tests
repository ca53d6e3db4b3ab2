// A viewer who ties and snips at random, for tests of the rules that have to survive that.
import random { Rng }
import ./world { World }

// If it made a new tie, it returns how many more children the world says that clothes.
pub fn tie_or_snip(edit world: World, edit rng: Rng) -> Int? {
  (a, b) = (rng.below(world.town.house_count), rng.below(world.town.house_count))
  if rng.chance(0.3) and world.ties.kin[a].last() is some(cousin) {
    world.snip(a, cousin)
    return none
  }

  world.tie(a, b)
}

// Follows a coat that's in an attic. It's often one that's on offer, since those are contested.
pub fn follow_a_spare_coat(edit world: World, edit rng: Rng) {
  offered = world.offers.filter_map(offer => offer)
  spare = if offered.is_empty() or rng.chance(0.3) {
    world.town.attics().flat_map(attic => attic)
  } else {
    offered
  }

  world.follow(spare[rng.below(spare.size)])
}

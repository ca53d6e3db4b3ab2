import random
import ./helpers/meddling

// How many of one house's children could simply be given a coat that another has offered nobody.
fn clothed_without_reshuffling(world: World, from: Size, to: Size) -> Int {
  var spare = world.town.attics()[from].filter(id => not world.offers.has(id)), clothed = 0
  for id in world.households[to].filter(one => not world.is_provided_for(one)) {
    size = world.town.children[id].size()
    _ = spare.remove(spare.find_where(coat => world.town.coats[coat].size == size) else continue)
    clothed += 1
  }

  clothed
}

test "whatever the ties, there's a hint just where one more would help, and it's never too large" {
  set_time_limit(4m)
  changes = each(0, 300, 900)
  var world = World(1), rng = random.new(changes), reshuffling_ties = 0
  world.step(22.0)
  for _ in 0..changes { _ = meddling.tie_or_snip(edit world, edit rng) }
  for _ in 0..40 {
    world.step(rng.float() * if calendar.swap_at(world.clock) == :offering { 0.8 } else { 9.0 })
    _ = meddling.tie_or_snip(edit world, edit rng)
    held = rng.below(world.town.house_count)
    hints = gains(world, held)
    strangers = List.filled_by(12, _ => Size(rng.below(world.town.house_count)))
    for other in strangers + world.ties.kin[held] + [held] {
      var trial = copy world
      clothed = trial.tie(held, other) else 0
      expect (hints[other] > 0) == (clothed > 0) and hints[other] <= clothed
      if calendar.swap_at(world.clock) == :closed { continue }
      directly = clothed_without_reshuffling(world, held, other)
        + clothed_without_reshuffling(world, other, held)
      expect hints[other] >= directly
      if directly == 0 and clothed > 0 { reshuffling_ties += 1 }
    }
  }

  expect reshuffling_ties > 0
}

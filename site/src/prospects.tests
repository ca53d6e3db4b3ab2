import random
import ./helpers/meddling
import ./helpers/moments
import ./helpers/towns { run_until, town_at }

// How many of one house's children could simply be given a coat that another has offered nobody.
fn clothed_without_reshuffling(world: World, from: Size, to: Size) -> Int {
  var spare = world.town.attics()[from].filter(id => not world.offers.has(id)), clothed = 0
  for id in world.households[to].filter(one => not world.is_provided_for(one)) {
    size = world.town.children[id].size()
    _ = spare.remove(spare.find_where(coat => world.town.coats[coat].size == size) else continue)
    clothed += 1
  }

  clothed
}

test "whatever the ties, there are hearts just where one more would help, and never too many" {
  set_time_limit(4m)
  changes = each(0, 300, 900)
  var rng = random.new(changes), reshuffling_ties = 0
  var world = meddling.meddled_town(changes, moments.spring + 2.5, edit rng)
  for _ in 0..40 {
    world.step(rng.float() * if calendar.swap_at(world.clock) == :offering { 0.8 } else { 9.0 })
    _ = meddling.tie_or_snip(edit world, edit rng)
    held = rng.below(world.town.house_count)
    hearts = heart_counts(world, held)
    strangers = List.filled_by(12, _ => Size(rng.below(world.town.house_count)))
    for other in strangers + world.ties.kin[held] + [held] {
      var trial = copy world
      clothed = trial.tie(held, other) else 0
      expect (hearts[other] > 0) == (clothed > 0) and hearts[other] <= clothed
      if calendar.swap_at(world.clock) == :closed { continue }
      directly = clothed_without_reshuffling(world, held, other)
        + clothed_without_reshuffling(world, other, held)
      expect hearts[other] >= directly
      if directly == 0 and clothed > 0 { reshuffling_ties += 1 }
    }
  }

  expect reshuffling_ties > 0
}

test "once the coats have been sent, a tie clothes just as many as its roof has hearts" {
  world = World(1)
  hearts = heart_counts(world, 100)
  expect hearts.has(0) and hearts.has(3) and hearts[100] == 0
  for other in 0..60 {
    var trial = copy world
    expect (trial.tie(100, other) else 0) == hearts[other]
  }
}

test "there are no hearts in spring, and none that promise too much while offers are open" {
  var world = town_at(moments.spring + 2.5)
  expect heart_counts(world, 100).sum() == 0
  run_until(edit world, moments.letters_go_out + 2.0)
  expect heart_counts(world, 100)[..60].sum() > 0
  for other, count in heart_counts(world, 100)[..60] {
    var trial = copy world
    expect (trial.tie(100, other) else 0) >= count
  }
}

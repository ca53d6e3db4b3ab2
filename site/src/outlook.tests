import random { Rng }
import ./helpers/meddling
import ./helpers/moments
import ./helpers/towns { about_to_come_back, following, name_of, real_fate, run_until, wearer }
import ./journey
import ./story

fn seen(world: World) -> Outlook { of(world) else panic("there's no outlook") }

fn promised_to(world: World) -> Text {
  :goes_to(child) = seen(world).fate else panic("it isn't simply going to a child")
  name_of(child, world)
}

test "after the coats have set off, the signposts show who still needs a coat that nobody near does" {
  var world = following(1663, moments.opening)
  expect world.town.attics()[100].count(id => world.town.coats[id].size == 6) == 3
  Outlook { fate, signposts: roofs } = seen(world)
  expect fate == :needed_by_nobody
  expect roofs.size == 83 and roofs.has(161) and not roofs.has(6)
  _ = world.tie(100, 161)
  expect of(world) is none
}

test "the outlook names the child before the letters go out" {
  world = following(3763, moments.autumn)
  expect world.offers.is_empty()
  expect promised_to(world) == "Nadia Penton" and seen(world).signposts.size == 105
}

test "the outlook keeps up with a tie and a snip" {
  var world = following(175, moments.autumn)
  expect promised_to(world) == "Malik Mossley"
  expect seen(world).signposts.size == 183 and seen(world).signposts.has(11)
  _ = world.tie(12, 11)
  expect promised_to(world) == "Nadia Marling" and not seen(world).signposts.has(11)
  run_until(edit world, moments.letters_are_out)
  expect promised_to(world) == "Nadia Marling"
  world.snip(12, 11)
  expect promised_to(world) == "Malik Mossley"
}

test "there's no signpost where a tie would have to take away a child's only letter" {
  world = following(175, moments.letters_are_out)
  expect promised_to(world) == "Malik Mossley"
  expect seen(world).signposts.size == 97 and not seen(world).signposts.has(11)
}

test "there's an outlook from the start of autumn until spring, for a followed coat in an attic" {
  var world = following(1663, moments.opening)
  expect of(World(1)) is none and of(following(1059, moments.opening)) is none
  for _ in 0..200 {
    before = copy world
    world.step(0.25)
    is_in_attic = world.town.coats[1663].place is :attic(_)
    expect (of(world) is not none)
      == (is_in_attic and calendar.season(world.clock) is :autumn | :winter)
    if version(world) == version(before) { expect of(world) == of(before) }
  }

  before = copy world
  world.stop_following()
  expect of(world) is none and version(world) != version(before)
}

fn expect_the_truth(world: World) {
  (told, coat) = (seen(world), world.followed() else never)
  :attic(home) = world.town.coats[coat].place else never
  expect told.fate == real_fate(world)
  for house in 0..world.town.house_count {
    var trial = copy world
    goes_there = trial.tie(home, house) is not none
      and wearer(trial, coat) is some(child)
      and world.town.children[child].home == house
    expect told.signposts.has(house) == goes_there
  }
}

// From the start of autumn, it waits for each of the `gaps` in turn, follows a coat, and looks.
fn expect_the_truth_after(gaps: [F64], changes: Int, follow_a_coat: fn(edit World, edit Rng)) {
  var rng = random.new(changes)
  var world = meddling.meddled_town(changes, moments.autumn, edit rng)
  for seconds in gaps {
    world.step(seconds)
    follow_a_coat(edit world, edit rng)
    expect_the_truth(world)
  }
}

test "whatever the ties, the outlook tells the truth about the coat and about every roof" {
  set_time_limit(6m)

  // It looks twice before the letters, three times while they're out, and once in winter.
  gaps = [0.0, 0.25, 0.25, 2.0, 2.0, 15.0]
  expect_the_truth_after(gaps, each(0, 300, 1500), (edit world, edit rng) => {
    meddling.follow_a_spare_coat(edit world, edit rng)
    coat = world.followed() else never
    :attic(home) = copy world.town.coats[coat].place else never
    if calendar.swap_at(world.clock) != :sending {
      for _ in 0..3 { _ = world.tie(home, rng.below(world.town.house_count)) }
    }
  })
}

// ## Onward only

fn forecast(world: World) -> Text { story.forecast(seen(world).fate, world.town) }

test "a coat is said to wait for a new house until another has set off in its place" {
  var world = about_to_come_back()
  roofs = seen(world).signposts
  expect forecast(world) == "As things stand, Noor Mossgate will get it."
  before = version(world)
  world.set_onward_only(true)
  expect version(world) != before and seen(world).signposts == roofs and roofs.size == 215
  for _ in 0..14 {
    expect forecast(world) == "It's waiting for a new house."
    world.step(0.5)
  }

  expect forecast(world) == "Nobody in reach needs it."
}

test "a tie to a signpost ends the wait" {
  var world = about_to_come_back()
  world.set_onward_only(true)
  expect seen(world).signposts.has(426)
  _ = world.tie(161, 426)
  expect forecast(world) == "As things stand, Malik Hazelley will get it."
  world.step(25.0)
  told = story.Story(world, 1663)
  expect told.ending == "Now it's keeping Malik warm." and told.totals.ends_with(" 4.0 km")
}

test "a coat waits for a house other than its own, and one that nobody needs still says so" {
  var world = following(3, moments.autumn), unwanted = following(1663, moments.opening)
  expect forecast(world) == "As things stand, Finn Cobcott will get it."
  world.set_onward_only(true)
  unwanted.set_onward_only(true)
  expect forecast(world) == "It's waiting for a new house."
  expect forecast(unwanted) == "Nobody in reach needs it."
}

test "a house that the coat has left loses its signpost, if another coat could go there" {
  var world = about_to_come_back()
  world.snip(100, 161)
  expect seen(world).signposts.has(100)
  world.set_onward_only(true)
  expect not seen(world).signposts.has(100)
}

test "the card gives a reason just when the switch is on and the coat really goes to an old house" {
  set_time_limit(6m)
  var rng = random.new(1), went_back = 0, went_on = 0
  start =
    meddling.meddled_town(each(0, 600), each(moments.autumn, moments.letters_are_out), edit rng)
  for _ in 0..80 {
    var world = copy start
    meddling.follow_a_spare_coat(edit world, edit rng)
    world.set_onward_only(rng.chance(0.8))
    coat = world.followed() else never
    child = wearer(world, coat)
    is_old = child is some(id) and journey.houses(world, coat).has(world.town.children[id].home)
    expect forecast(world).ends_with(" will get it. It can't wait, or a child would go cold.")
      == (is_old and world.is_onward_only())
    if child is none or not world.is_onward_only() { continue }
    if is_old { went_back += 1 } else { went_on += 1 }
  }

  expect went_back > 0 and went_on > 0
}

test "whatever the ties, the outlook tells the truth about a coat that's to go onward" {
  set_time_limit(6m)

  // It looks before the letters, twice while they're out, and in winter. The coat's way back is
  // snipped, so that a new tie could lead there.
  expect_the_truth_after([0.0, 0.5, 3.0, 15.0], each(0, 300, 1500), (edit world, edit rng) => {
    traveled = world.town.attics()
      .flat_map(attic => attic)
      .filter(id => Set.of(journey.houses(world, id)).size > 2)
    coat = traveled[rng.below(traveled.size)]
    route = journey.houses(world, coat)
    world.snip(route[route.size - 2], route[route.size - 1])
    world.follow(coat)
    world.set_onward_only(true)
  })
}

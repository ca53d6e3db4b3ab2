import random
import ./helpers/meddling
import ./helpers/moments
import ./helpers/towns { following, town_at }
import ./story { Story, Wearer }

test "a coat that was steered is skipped to the autumn after it's outgrown" {
  var world = following(1663, moments.opening)
  _ = world.tie(100, 161)
  skip_ahead(edit world, 1663)
  expect moments.now(world) == moments.autumn + moments.years(2)
    and world.town.year == 24
    and world.followed() == 1663
  expect world.town.coats[1663].scuffs == 15 and world.town.winters[20] == 1444
  told = Story(world, 1663)
  expect told.ending == "Now it's waiting in the Hawbys' attic." and told.totals.ends_with("1.8 km")
  expect told.wearers.last() == Wearer { name: "Suki Hawby", year: 21 }
}

test "a coat that wears out is skipped to the next autumn, and is no longer followed" {
  var world = following(1059, moments.opening)
  skip_ahead(edit world, 1059)
  expect moments.now(world) == moments.autumn + moments.years(1)
    and world.town.winters[20..] == [1443, 1447]
  expect world.town.coats[1059].place is :quilt(_) and world.followed() is none
}

test "from the very start of autumn, a coat that nobody needs is skipped a whole year" {
  var world = town_at(moments.autumn)
  town = copy world.town
  idle = town.coats.find_where(
    coat => coat.place is :attic(house)
      and world.ties.kin[house].is_empty()
      and world.households[house].all(child => town.children[child].size() != coat.size)
  ) else never
  world.follow(idle)
  skip_ahead(edit world, idle)
  expect moments.now(world) == moments.autumn + moments.years(1)
}

test "from any moment, skipping ahead does just what waiting would" {
  var world = World(1), rng = random.new(each(1, 2))
  for _ in 0..8 {
    world.step(rng.float() * 44.0)
    meddling.follow_a_spare_coat(edit world, edit rng)
    coat = world.followed() else never
    :attic(house) = copy world.town.coats[coat].place else never
    for _ in 0..5 { _ = world.tie(house, rng.below(world.town.house_count)) }

    var waited = copy world
    loop {
      waited.step((waited.clock * 4.0 + 1.0).floor() / 4.0 - waited.clock)
      is_spare = waited.town.coats[coat].place is :attic(_) | :quilt(_)
      if calendar.time_of_year(waited.clock) == calendar.Season.autumn.starts and is_spare { break }
    }

    skip_ahead(edit world, coat)
    expect world.clock == waited.clock and world.town == waited.town
    expect world.stage == waited.stage and world.followed() == waited.followed()
  }
}

test "the switch stays on through a skip, and keeps the coat from coming back" {
  var world = following(1663, moments.opening)
  world.set_onward_only(true)
  _ = world.tie(100, 161)
  for years in [2, 3] {
    skip_ahead(edit world, 1663)
    expect moments.now(world) == moments.autumn + moments.years(years)
      and world.followed() == 1663
      and world.is_onward_only()
    expect world.town.coats[1663].place == :attic(161) and world.town.coats[1663].scuffs == 15
  }
}

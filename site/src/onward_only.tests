// What the "Onward only" switch does to World. following.tests tries it on the page.
import ./helpers/moments
import ./helpers/towns { about_to_come_back, following, name_of, offered_to, run_until, town_at }
import ./world { World }

fn coat_worn_by(name: Str, house: Size, world: World) -> Size {
  child = world.households[house].first_where(id => name_of(id, world) == name) else never
  expect world.town.is_warm(child)
  world.town.coat_of[child] else never
}

test "a coat that would come straight back waits in its attic, and another goes in its place" {
  var world = about_to_come_back(), usual = copy world
  world.set_onward_only(true)
  world.step(25.0)
  usual.step(25.0)
  expect moments.now(world) == moments.next_winter + moments.years(2) + 7.0
    and coat_worn_by("Noor Mossgate", 100, usual) == 1663
  expect [891, 1198, 4230].has(coat_worn_by("Noor Mossgate", 100, world))
  expect world.followed() == 1663 and world.is_onward_only()
  expect world.town.coats[1663].place == :attic(161) and world.town.coats[1663].scuffs == 15
  expect world.town.census().worn == usual.town.census().worn
}

test "the switch changes a letter at once, without a reshuffle, and stopping changes none" {
  var world = following(3954, moments.letters_are_out)
  tariq = world.offers.find(3954) else never
  expect name_of(tariq, world) == "Tariq Woolby" and world.town.children[tariq].home == 460
  expect world.town.coats[3954].place == :attic(430) and world.town.coats[3954].sewn_at == 460
  for (is_on, coat) in [(true, 3688), (false, 3954), (true, 3688)] {
    before = copy world
    world.set_onward_only(is_on)
    expect world.offers[tariq] == coat and world.offers.has(3954) != is_on
    sent = world.post.letters[before.post.letters.size..]
    expect sent.map(one => (one.offer.child, one.offer.coat, one.offer.is_reshuffle))
      == [(tariq, coat, false)]
    expect world.post.reshuffles() == 23
  }

  world.stop_following()
  run_until(edit world, moments.next_winter + 5.0)
  expect coat_worn_by("Tariq Woolby", 460, world) == 3688
}

test "the house that a coat is in isn't new to it" {
  var world = following(3, moments.autumn)
  others = world.town.attics()[3].filter(id => id != 3 and world.town.coats[id].size == 1)
  world.set_onward_only(true)
  run_until(edit world, moments.next_winter + 7.0)
  expect others.size == 3 and others.has(coat_worn_by("Finn Cobcott", 3, world))
  expect world.town.coats[3].place == :attic(3)
}

test "the switch changes nothing for a coat that's bound for a new house, and is off for the next" {
  var world = following(683, moments.letters_are_out)
  before = copy world
  world.set_onward_only(true)
  expect offered_to(683, world) == "Edie Oakford"
  expect world.offers == before.offers and world.post == before.post
  world.follow(3954)
  expect not world.is_onward_only() and offered_to(3954, world) == "Tariq Woolby"

  world.set_onward_only(true)
  world.stop_following()
  expect not world.is_onward_only()
  world.follow(3954)
  expect not world.is_onward_only() and offered_to(3954, world) == "Tariq Woolby"
}

test "the switch doesn't call back a coat that has set off" {
  var world = following(1059, moments.opening)
  before = copy world
  world.set_onward_only(true)
  expect world.town == before.town and world.stage == before.stage
  run_until(edit world, moments.winter + 6.5)
  expect name_of(world.town.coats[1059].owner(), world) == "Sana Yarstead"
  expect world.town.coats[1059].place is :worn(_)
}

test "a late tie to an old house only sends the coat back if no other can go instead" {
  var world = town_at(moments.spring + 3.0), waited = 0, went_back = 0
  for (a, b) in world.ties.pairs() { world.snip(a, b) }
  run_until(edit world, moments.next_winter + 1.0)
  town = world.town
  for id, coat in town.coats {
    :attic(attic) = coat.place else continue
    cold = world.households[coat.sewn_at].count(
      child => town.coat_of[child] is none and town.children[child].size() == coat.size
    )
    if cold == 0 { continue }

    spare = town.attics()[attic].count(other => town.coats[other].size == coat.size)
    var trial = copy world, usual = copy world
    trial.follow(id)
    trial.set_onward_only(true)
    expect trial.tie(attic, coat.sewn_at) == usual.tie(attic, coat.sewn_at)
    expect (trial.town.coats[id].place == :attic(attic)) == (spare > cold)
    if spare > cold { waited += 1 } else { went_back += 1 }
  }

  expect waited > 5 and went_back > 5
}

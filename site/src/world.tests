import ./helpers/meddling
import ./helpers/moments
import ./helpers/towns { about_to_come_back, following, name_of, run_until, town_at }
import ./journey
import ./names
import ./quilt
import ./story { Story, Wearer }

test "coats are on their way as the page opens, and have all arrived by winter" {
  var world = World(1)
  before = world.town.census()
  expect before.on_the_way > 100
  run_until(edit world, moments.winter)
  expect world.town.census().worn == before.worn + before.on_the_way
}

test "the town doesn't depend on the frame rate" {
  var smooth = World(1), jerky = World(1)
  for _ in 0..90 * 16 { smooth.step(1.0 / 16.0) }
  jerky.step(90.0)
  expect smooth.town == jerky.town and smooth.town.year == 23
}

test "each winter, every coat is shown where the town says that it is" {
  var world = World(each(1, 2))
  for year in 0..12 {
    run_until(edit world, moments.winter + 7.0 + moments.years(year))
    for id, coat in world.town.coats {
      spot = world.stage.coats[id].spot(F32(world.clock))
      (expected, slack) = match coat.place {
        :worn(child) => (world.stage.children[child].trip.spot(F32(world.clock)).at, F32(0.01))
        :attic(house) => (world.layout.houses[house].middle(), F32(2.3))
        :quilt(square) => (quilt.center(square), F32(0.01))
        :on_the_way(_, _) => panic("coat {id} is late")
      }

      expect (spot.at - expected).length() < slack
    }

    for id, child in world.town.children {
      actor = world.stage.children[id]
      expect actor.name == child.name
        and (actor.trip.to.at - world.layout.houses[child.home].at).length() < 5
    }
  }
}

// A child who has no coat coming, a spare coat of their size, and the house that has it.
fn unmet_need(world: World) -> (Size, Size, Size) {
  for child, one in world.town.children {
    if world.is_provided_for(child) { continue }
    for id, coat in world.town.coats {
      :attic(house) = coat.place else continue
      if coat.size == one.size() and not world.offers.has(id) { return (child, id, house) }
    }
  }

  panic("every child is provided for")
}

test "a tie that's drawn in winter sends coats at once, and they arrive though it's snipped" {
  var world = town_at(moments.winter + 1.0)
  (child, coat, house) = unmet_need(world)
  (home, worn) = (world.town.children[child].home, world.town.census().worn)
  clothed = world.tie(home, house) else 0
  expect clothed > 0 and world.town.coats[coat].place == :on_the_way(house, child)
  expect world.tie(house, home) is none
  world.snip(home, house)
  world.step(9.0)
  expect world.town.is_warm(child) and world.town.census().worn == worn + clothed
}

test "coats that are sent a second before spring warm their children that winter" {
  var world = town_at(moments.spring - 1.0)
  expect world.tie(100, 6) == 3
  sent = world.parcels.sorted_by(id => -world.town.coats[id].scuffs)
  wearers = sent.map(id => world.town.children[world.town.coats[id].owner() else never])
  expect sent.map(id => world.town.coats[id].scuffs) == [22, 12, 11]

  run_until(edit world, moments.spring + 0.25)
  expect world.town.winters[20..] == [1446] and world.town.census().on_the_way == 0
  expect sent.map(id => world.town.coats[id].scuffs) == [24, 15, 14]
  for at, child in wearers {
    expect Story(world, sent[at]).wearers.last()
      == Wearer { name: names.full(child.name, child.home), year: 21 }
  }
}

test "a town that's left alone always has the same winters" {
  var world = town_at(moments.spring - 0.25)
  expect world.town.census() == town.Census { worn: 1443, in_attics: 1490, in_quilt: 1035 }
  run_until(edit world, moments.spring + moments.years(4) + 0.25)
  expect world.town.winters[20..] == [1443, 1447, 1459, 1446, 1417]
}

test "a coat that's sent across town as winter ends lands by spring" {
  var world = town_at(moments.spring - 0.01)
  for house in 0..120 { _ = world.tie(house, world.town.house_count - 1 - house) }
  expect world.town.census().on_the_way > 40
  run_until(edit world, moments.spring)
  expect world.town.census().on_the_way == 0
}

test "a coat that lands in time keeps its pace, however near spring is" {
  var early = town_at(moments.winter), late = town_at(moments.winter + 7.0)
  var kept = 0, hurried = 0
  spring = F32(moments.clock_at(moments.spring))
  for house in 0..60 {
    expect early.tie(house, house + 1) == late.tie(house, house + 1)
  }

  for id in late.parcels {
    (usual, trip) = (early.stage.coats[id], late.stage.coats[id])
    if usual.arrives + 7 > spring {
      expect spring - 1 < trip.arrives < spring
      hurried += 1
    } else {
      expect (trip.leaves - usual.leaves - 7).abs() < 0.001
      expect (trip.arrives - usual.arrives - 7).abs() < 0.001 and trip.haste == 1
      kept += 1
    }
  }

  expect kept > 5 and hurried > 5
}

test "a coat that's late is handed over before its child grows" {
  var world = World(1)
  late = world.parcels.map(id => (id, world.town.coats[id].journey.size))
  world.do_chore(:grow)
  expect late.size > 100
  for (id, stops) in late { expect world.town.coats[id].journey.size == stops + 1 }
}

test "while offers are open, a tie adds to them and a snip withdraws them" {
  var world = town_at(moments.letters_are_out)
  (child, _, house) = unmet_need(world)
  (home, before) = (world.town.children[child].home, world.provided_for())
  expect world.tie(home, house) is some(1..=12)
  expect world.offers[child] is not none and world.town.census().on_the_way == 0
  world.snip(home, house)
  expect world.provided_for() == before
  run_until(edit world, moments.next_winter + 7.0)
  expect world.town.census().worn == before
}

test "a tie that's drawn in spring waits for autumn" {
  var world = town_at(moments.spring + 3.0)
  (child, _, house) = unmet_need(world)
  expect world.tie(world.town.children[child].home, house) == 0
  expect world.town.census().on_the_way == 0
}

fn expect_no_cold_child_near_a_spare_coat(world: World) {
  attics = world.town.attics()
  for id, child in world.town.children {
    if world.town.coat_of[id] is not none { continue }
    for house in world.ties.kin[child.home] + [child.home] {
      expect attics[house].all(coat => world.town.coats[coat].size != child.size())
    }
  }
}

test "whenever ties come and go, no coat is wasted in winter or still on its way in spring" {
  var world = World(1), rng = random.new(each(1, 2, 3))
  for _ in 0..300 {
    world.step(rng.float() * 1.5)
    _ = meddling.tie_or_snip(edit world, edit rng)
    time = calendar.time_of_year(world.clock)
    if time > Chore.send.at { expect_no_cold_child_near_a_spare_coat(world) }
    if time < Chore.send.at { expect world.town.census().on_the_way == 0 }
  }
}

test "whoever a tie is said to clothe is seen to get the coat by spring, and is counted warm" {
  var world = World(1), rng = random.new(each(1, 2, 3)), last_second = 0
  for year in 1..=3 {
    swap_begins = if year == 1 {
      moments.opening
    } else {
      moments.letters_go_out + moments.years(year - 2)
    }

    run_until(edit world, swap_begins + 0.5)
    spring = F64(year) * calendar.year_seconds
    var promised = world.provided_for()

    // The ties come ever closer to spring, until an F32 can't tell them from it.
    while spring - world.clock > 1e-7 {
      clothed = meddling.tie_or_snip(edit world, edit rng)
      promised += clothed else 0
      if spring - world.clock < 1.0 { last_second += clothed else 0 }

      // A snip may withdraw offers.
      if clothed is none and calendar.swap_at(world.clock) == :offering {
        promised = world.provided_for()
      }

      world.step((spring - world.clock) * rng.float() * 0.4)
    }

    for id in world.town.coat_of.filter_map(held => held) {
      trip = world.stage.coats[id]
      expect trip.arrives <= F32(spring) and trip.aloft(F32(spring)) == 0
      expect (trip.spot(F32(spring)).at - trip.to.at).length() < 0.001
    }

    world.step(spring - world.clock)
    expect world.town.winters[19 + year..] == [promised] and world.town.census().on_the_way == 0
  }

  expect last_second > 30
}

// A plain model of the swap, which shares no code with it. `reach` has the spare coats that each
// child could have.
fn finds_a_coat(
  child: Size,
  reach: [List<Size>],
  edit holders: Map<Size, Size>,
  edit tried: Set<Size>,
) -> Bool {
  for coat in reach[child] {
    if tried.has(coat) { continue }
    tried.add(coat)
    if copy holders.get(coat) is some(holder)
        and not finds_a_coat(holder, reach, edit holders, edit tried) {
      continue
    }

    holders[coat] = child
    return true
  }

  false
}

fn with_coats(town: Town) -> Int { town.coat_of.count(held => held is not none) }

// How many children would have coats, if the attics were shared out as well as they could be.
fn most_with_coats(town: Town, ties: Ties) -> Int {
  var spare = Map<(Size, Int), List<Size>>()
  for id, coat in town.coats {
    if coat.place is :attic(house) { spare.get_or_insert((house, coat.size), []).push(id) }
  }

  var reach = List<List<Size>>(), holders = Map<Size, Size>()
  for id, child in town.children {
    if town.coat_of[id] is not none { continue }
    houses = ties.kin[child.home] + [child.home]
    reach.push(houses.flat_map(house => spare.get((house, child.size())) else []))
    var tried = Set<Size>()
    _ = finds_a_coat(reach.size - 1, reach, edit holders, edit tried)
  }

  with_coats(town) + holders.size
}

test "whenever ties come and go, each autumn clothes as many as a plain model can" {
  var world = World(1), rng = random.new(each(1, 2, 3)), reshuffling_ties = 0
  for _ in 0..200 {
    (was, promised) = (calendar.time_of_year(world.clock), world.provided_for())

    // It lingers while the letters are out, since few ties lead to a reshuffle.
    world.step(rng.float() * if Chore.offer.at <= was < Chore.send.at { 0.3 } else { 2.5 })
    time = calendar.time_of_year(world.clock)
    if time >= Chore.offer.at {
      expect world.provided_for() == most_with_coats(world.town, world.ties)
    }

    if was < Chore.send.at <= time { expect with_coats(world.town) == promised }

    before = copy world
    clothed = meddling.tie_or_snip(edit world, edit rng)
    most = if time < Chore.offer.at {
      with_coats(before.town)
    } else {
      most_with_coats(before.town, world.ties)
    }

    expect world.provided_for() == most
    expect with_coats(world.town)
      == if time < Chore.send.at { with_coats(before.town) } else { most }
    if clothed is some(more) {
      expect more == most - before.provided_for()
      if world.post.reshuffles() > before.post.reshuffles() { reshuffling_ties += 1 }
    }
  }

  expect reshuffling_ties > 0
}

test "each year's winter is recorded, its children grow, and a coat is sewn for each new square" {
  var world = World(1)
  for year in 0..5 {
    run_until(edit world, moments.spring - 0.5 + moments.years(year))
    before = copy world.town
    run_until(edit world, moments.autumn - 1.0 + moments.years(year))
    town = world.town
    warm = List.filled_by(before.children.size, child => before.is_warm(child))
    expect town.winters == before.winters + [warm.count(is_warm => is_warm)]
    for id, child in before.children {
      height = child.height + child.growth
      expect if height < 1560 {
        town.children[id].height == height
      } else {
        town.children[id].size() == 1
      }
    }

    squares = town.quilt.size - before.quilt.size
    expect squares > 0 and town.coats.size == before.coats.size + squares
    for coat in town.coats[before.coats.size..] {
      expect world.households[coat.sewn_at].any(
        id => town.coat_of[id] is none and town.children[id].size() == coat.size
      )
    }
  }

  expect Set.of(world.town.children.map(child => child.growth)).size > 20
}

// ## Following

fn offered_to(coat: Size, world: World) -> Text { name_of(world.offers.find(coat), world) }

test "a late tie sends the followed coat, and not the one that it otherwise would" {
  var world = following(1663, moments.opening), usual = World(1)
  expect world.town == usual.town
  expect world.tie(100, 161) == 1 and usual.tie(100, 161) == 1
  expect Story(world, 1663).ending == "Now it's on its way to Suki Hawby."
  expect world.town.coats[891].place == :attic(100)
  expect Story(usual, 891).ending == "Now it's on its way to Suki Hawby."
}

test "a followed coat passes over the farthest house, if going there would clothe one fewer" {
  var world = following(3763, moments.autumn), usual = town_at(moments.letters_go_out)
  expect [397, 432].map(house => world.layout.meters_between(464, house)) == [167, 143]
  run_until(edit world, moments.letters_go_out)
  expect offered_to(3763, world) == "Nadia Penton" and offered_to(3763, usual) == "Idris Penton"
  run_until(edit world, moments.spring + moments.years(1) + 0.5)
  expect world.town.winters[21..] == [1447]
  expect Story(world, 3763).wearers.last() == Wearer { name: "Nadia Penton", year: 22 }
}

test "following changes a letter at once, without a reshuffle, and stopping changes none" {
  var world = town_at(moments.letters_are_out)
  before = copy world
  expect offered_to(683, world) == "nobody" and world.town.coats[683].place == :attic(177)
  world.follow(683)
  expect offered_to(683, world) == "Edie Oakford"
  expect [145, 221].map(house => world.layout.meters_between(177, house)) == [134, 170]
  expect world.offers.map(offer => offer is none) == before.offers.map(offer => offer is none)
  expect world.offers.count(offer => offer is not none) == 856
  expect world.post.reshuffles() == 23 and before.post.reshuffles() == 23
  expect world.post.letters[before.post.letters.size..].map(one => one.is_reshuffled) == [false]

  world.stop_following()
  run_until(edit world, moments.next_winter)
  expect Story(world, 683).wearers.last() == Wearer { name: "Edie Oakford", year: 22 }
}

test "a followed coat's letter goes out first, and a snip hands it back to the next best" {
  var world = following(175, moments.autumn)
  _ = world.tie(12, 11)
  run_until(edit world, moments.letters_are_out)
  expect offered_to(175, world) == "Nadia Marling"
  letters = world.post.letters.filter(letter => letter.offer.coat == 175)
  expect letters.size == 1 and letters[0].trip.arrives < F32(world.clock)
  world.snip(12, 11)
  expect offered_to(175, world) == "Malik Mossley"
}

test "a followed coat stays with a child who would have no letter without it" {
  var world = following(175, moments.letters_are_out)
  _ = world.tie(12, 11)
  expect offered_to(175, world) == "Malik Mossley"
  run_until(edit world, moments.next_winter + 5.0)
  expect Story(world, 175).ending == "Now it's keeping Malik warm."
}

test "a coat is followed until it joins the quilt, and can't be after that" {
  var world = following(1059, moments.opening)
  while world.town.coats[1059].place is not :quilt(_) {
    expect world.followed == 1059
    world.step(0.5)
  }

  expect world.followed is none
  world.follow(891)
  world.follow(1059)
  expect world.followed == 891
}

// A plain model of whom the followed coat should go to, as the swap goes on from `before`. It tries
// each child in turn, and matches the others afresh, beginning with those whose letters stand.
// A coat that's to go onward tries the new houses, then going to nobody, and only then the old
// ones.
fn best_child_for(coat: Size, before: World, ties: Ties, is_onward_only: Bool = false) -> Size? {
  town = before.town
  :attic(attic) = town.coats[coat].place else return none
  attics = town.attics()
  reach = List.filled_by(town.children.size, id => {
    child = town.children[id]
    (ties.kin[child.home] + [child.home])
      .flat_map(house => attics[house])
      .filter(one => town.coat_of[id] is none and town.coats[one].size == child.size())
  })

  everyone = List.filled_by(reach.size, id => Size(id))
  has_letter = everyone.map(id => before.offers.get(id) is some(some(one)) and reach[id].has(one))
  visited = journey.houses(before, coat)
  wishes = everyone.filter(id => reach[id].has(coat)).sorted_by(id => {
    home = town.children[id].home
    meters = (stage.strand_between(before.layout, attic, home).length() * 5).to_int_clamped()
    (visited.has(home), -meters, home, 9999 - town.children[id].height)
  })

  var turns: List<Size?> = wishes.map(id => some(id))
  if is_onward_only {
    turns.insert(wishes.count(id => not visited.has(town.children[id].home)), none)
  }

  try turns.first_where(wish => {
    left = everyone.map(id => reach[id].filter(one => (one == coat) == (id == wish)))
    var holders = Map<Size, Size>()
    for id in everyone.sorted_by(one => (one != wish, not has_letter[one])) {
      var tried = Set<Size>()
      if not finds_a_coat(id, left, edit holders, edit tried) and has_letter[id] { return false }
    }

    with_coats(town) + holders.size == most_with_coats(town, ties)
  })
}

// Follows another coat, or ties or snips at the house of the one that's followed.
fn steer_at_random(edit world: World, edit rng: Rng) {
  if world.followed is some(id)
      and copy world.town.coats[id].place is :attic(house)
      and rng.chance(0.8) {
    if rng.chance(0.2) and world.ties.kin[house].last() is some(cousin) {
      world.snip(house, cousin)
    } else {
      _ = world.tie(house, rng.below(world.town.house_count))
    }
  } else {
    meddling.follow_a_spare_coat(edit world, edit rng)
  }
}

fn expect_nobody_worse_off(world: World, before: World) {
  expect world.provided_for() == most_with_coats(before.town, world.ties)
  for child, offer in before.offers {
    :attic(house) = before.town.coats[offer else continue].place else never
    home = world.town.children[child].home
    if house == home or world.ties.has(house, home) { expect world.is_provided_for(child) }
  }
}

test "however a coat is steered, it goes where a plain model says, and nobody is the worse off" {
  set_time_limit(4m)
  changes = each(0, 300, 1500)
  var rng = random.new(changes), steered = 0
  var world = meddling.meddled_town(changes, moments.letters_go_out, edit rng)
  for _ in 0..400 {
    world.step(rng.float() * 0.045)
    before = copy world
    steer_at_random(edit world, edit rng)
    coat = world.followed else never
    expect_nobody_worse_off(world, before)
    child = world.offers.find(coat) else world.town.coats[coat].owner() else -1
    expect child == (best_child_for(coat, before, world.ties) else -1)
    if child >= 0 and before.offers.get(child) != some(some(coat)) { steered += 1 }
  }

  expect steered > 15 and calendar.swap_at(world.clock) == :sending
}

// ## Onward only

fn coat_worn_by(name: Str, house: Size, world: World) -> Size {
  child = world.households[house].first_where(id => name_of(id, world) == name) else never
  expect world.town.is_warm(child)
  world.town.coat_of[child] else never
}

test "a coat that would come straight back waits in its attic, and another goes in its place" {
  var world = about_to_come_back(), usual = copy world
  world.set_onward_only(true)
  world.step(25.0)
  usual.step(25.0)
  expect moments.now(world) == moments.next_winter + moments.years(2) + 7.0
    and coat_worn_by("Noor Mossgate", 100, usual) == 1663
  expect [891, 1198, 4230].has(coat_worn_by("Noor Mossgate", 100, world))
  expect world.followed == 1663 and world.is_onward_only
  expect world.town.coats[1663].place == :attic(161) and world.town.coats[1663].scuffs == 15
  expect world.town.census().worn == usual.town.census().worn
}

test "the switch changes a letter at once, without a reshuffle, and stopping changes none" {
  var world = following(3954, moments.letters_are_out)
  tariq = world.offers.find(3954) else never
  expect name_of(tariq, world) == "Tariq Woolby" and world.town.children[tariq].home == 460
  expect world.town.coats[3954].place == :attic(430) and world.town.coats[3954].sewn_at == 460
  for (is_on, coat) in [(true, 3688), (false, 3954), (true, 3688)] {
    before = copy world
    world.set_onward_only(is_on)
    expect world.offers[tariq] == coat and world.offers.has(3954) != is_on
    sent = world.post.letters[before.post.letters.size..]
    expect sent.map(one => (one.offer.child, one.offer.coat, one.is_reshuffled))
      == [(tariq, coat, false)]
    expect world.post.reshuffles() == 23
  }

  world.stop_following()
  run_until(edit world, moments.next_winter + 5.0)
  expect coat_worn_by("Tariq Woolby", 460, world) == 3688
}

test "the house that a coat is in isn't new to it" {
  var world = following(3, moments.autumn)
  others = world.town.attics()[3].filter(id => id != 3 and world.town.coats[id].size == 1)
  world.set_onward_only(true)
  run_until(edit world, moments.next_winter + 7.0)
  expect others.size == 3 and others.has(coat_worn_by("Finn Cobcott", 3, world))
  expect world.town.coats[3].place == :attic(3)
}

test "the switch changes nothing for a coat that's bound for a new house, and is off for the next" {
  var world = following(683, moments.letters_are_out)
  before = copy world
  world.set_onward_only(true)
  expect offered_to(683, world) == "Edie Oakford"
  expect world.offers == before.offers and world.post == before.post
  world.follow(3954)
  expect not world.is_onward_only and offered_to(3954, world) == "Tariq Woolby"

  world.set_onward_only(true)
  world.stop_following()
  world.follow(3954)
  expect not world.is_onward_only and offered_to(3954, world) == "Tariq Woolby"
}

test "the switch doesn't call back a coat that has set off" {
  var world = following(1059, moments.opening)
  before = copy world
  world.set_onward_only(true)
  expect world.town == before.town and world.stage == before.stage
  run_until(edit world, moments.winter + 6.5)
  expect name_of(world.town.coats[1059].owner(), world) == "Sana Yarstead"
  expect world.town.coats[1059].place is :worn(_)
}

test "however the switch is turned, the coat goes where a plain model says, at nobody's expense" {
  set_time_limit(4m)
  changes = each(0, 300, 1500)
  var rng = random.new(changes), waited = 0, went_back = 0, went_on = 0
  var world = meddling.meddled_town(changes, moments.letters_go_out, edit rng)
  for _ in 0..400 {
    world.step(rng.float() * 0.04)
    before = copy world
    if not world.offers.is_empty() and rng.chance(0.25) {
      meddling.hold_back_a_returning_coat(edit world, edit rng)
    } else if world.followed is not none and rng.chance(0.3) {
      world.set_onward_only(not world.is_onward_only)
    } else {
      steer_at_random(edit world, edit rng)
    }

    coat = world.followed else never
    expect_nobody_worse_off(world, before)
    if before.town.coats[coat].owner() is some(owner) {
      expect world.town.coats[coat].owner() == owner
      continue
    }

    child = world.offers.find(coat) else world.town.coats[coat].owner() else -1
    expect child == (best_child_for(coat, before, world.ties, world.is_onward_only) else -1)
    if not world.is_onward_only { continue }
    if child < 0 {
      if before.offers.has(coat) { waited += 1 }
    } else if before.town.coats[coat].has_been_in(world.town.children[child].home) {
      went_back += 1
    } else {
      went_on += 1
    }
  }

  expect waited > 5 and went_back > 5 and went_on > 5
  expect calendar.swap_at(world.clock) == :sending
}

// The number was taken from the program as it was before it had the switch.
test "with the switch off, every coat in a steered town goes where it always has" {
  var world = World(1), rng = random.new(1), digest = 0
  for _ in 0..600 {
    world.step(rng.float() * if calendar.swap_at(world.clock) == :offering { 0.2 } else { 1.0 })
    steer_at_random(edit world, edit rng)
    for coat in world.offers + world.town.coat_of {
      digest = (digest * 31 + (coat else -1) + 1) % 1_000_000_007
    }
  }

  expect world.town.year > 24
  expect digest == 388_960_445
}

test "a late tie to an old house only sends the coat back if no other can go instead" {
  var world = town_at(moments.spring + 3.0), waited = 0, went_back = 0
  for (a, b) in world.ties.pairs() { world.snip(a, b) }
  run_until(edit world, moments.next_winter + 1.0)
  town = world.town
  for id, coat in town.coats {
    :attic(attic) = coat.place else continue
    cold = world.households[coat.sewn_at].count(
      child => town.coat_of[child] is none and town.children[child].size() == coat.size
    )
    if cold == 0 { continue }

    spare = town.attics()[attic].count(other => town.coats[other].size == coat.size)
    var trial = copy world, usual = copy world
    trial.follow(id)
    trial.set_onward_only(true)
    expect trial.tie(attic, coat.sewn_at) == usual.tie(attic, coat.sewn_at)
    expect (trial.town.coats[id].place == :attic(attic)) == (spare > cold)
    if spare > cold { waited += 1 } else { went_back += 1 }
  }

  expect waited > 5 and went_back > 5
}

import random
import ./helpers/meddling
import ./helpers/moments
import ./helpers/towns { name_of, run_until, town_at }
import ./rules/child { Child }
import ./rules/swap
import ./rules/ties { Ties }
import ./trip { Strand }
import ./world { World }

fn expect_one_letter_for_each_offer(world: World) {
  standing = world.post.letters.filter(letter => letter.ends is none)
  expect standing.size == world.offers.count(offer => offer is not none)
  expect standing.all(letter => world.offers[letter.offer.child] == letter.offer.coat)
}

test "the letters keep up with the offers as ties come and go, and are gone by spring" {
  var world = town_at(moments.letters_go_out + 2.0)
  expect world.post.reshuffles() > 0
  expect_one_letter_for_each_offer(world)
  for house in 0..100 { _ = world.tie(house, house + 2) }
  expect_one_letter_for_each_offer(world)
  for (a, b) in world.ties.pairs()[..60] { world.snip(a, b) }
  expect_one_letter_for_each_offer(world)
  run_until(edit world, moments.spring + moments.years(1) + 3.5)
  expect world.post.letters.is_empty()
}

test "a reshuffled letter sets off from where the coat's last letter ends" {
  var world = town_at(moments.letters_go_out + 2.0)
  for at, letter in world.post.letters {
    earlier = world.post.letters[..at].last_where(other => other.offer.coat == letter.offer.coat)
    expect letter.offer.is_reshuffle == (earlier is not none)
    if earlier is some(last) {
      expect last.trip.to == letter.trip.from and last.ends == letter.trip.leaves
    }
  }
}

test "a letter ends over its child, and a coat's first one leaves its attic by the yarn" {
  var world = town_at(moments.letters_go_out + 2.0)
  for letter in world.post.letters {
    (child, coat) = (letter.offer.child, letter.offer.coat)
    above = world.stage.children[child].trip.to.at - letter.trip.to.at
    expect above.x == 0 and 1 < above.y < 4
    if letter.offer.is_reshuffle { continue }

    :attic(house) = world.town.coats[coat].place else panic("it isn't spare")
    (from, to) = (world.layout.houses[house], world.layout.houses[world.town.children[child].home])
    expect letter.trip.from.at == world.stage.coats[coat].to.at
    expect letter.trip.strand
      == if from == to { none } else { Strand { from: from.knot(), to: to.knot() } }
  }
}

// Children 0 and 1 live in houses 2 and 3, and coats 0 and 1 are in the attics of houses 0 and 1.
// Offers are made once for each set of ties.
fn post_after(rounds: [List<(Size, Size)>]) -> Post {
  var rng = random.new(1)
  layout = Layout(edit rng)
  var town = Town(1, 4, [Child { home: 2, height: 900 }, Child { home: 3, height: 900 }])
  for house in 0..2 { town.sew(house, 1, 9) }

  var post = Post(), offers = List<Size?>()
  for round, pairs in rounds {
    var ties = Ties(4)
    for (a, b) in pairs { ties.tie(a, b) }
    matching = swap.make_offers(town, ties, offers)
    post.announce(matching, town, layout, Stage(town, layout), F32(round * 3), 0)
    offers = matching.plan
  }

  post
}

// Each letter's child and coat, whether it's gold, and when it ends.
fn summary(post: Post) -> List<(Size, Size, Bool, F32?)> {
  post.letters.map(one => (one.offer.child, one.offer.coat, one.offer.is_reshuffle, one.ends))
}

test "an offer that's passed on to clothe one more is one gold letter, and one reshuffle" {
  post = post_after([[(0, 2), (0, 3)], [(0, 2), (0, 3), (1, 2)]])
  expect summary(post) == [(0, 0, false, 3), (0, 1, false, none), (1, 0, true, none)]
  expect post.reshuffles() == 1
}

test "a coat that a snip frees is offered afresh, which isn't a reshuffle" {
  post = post_after([[(0, 2), (0, 3)], [(0, 3)]])
  expect summary(post) == [(0, 0, false, 3), (1, 0, false, none)]
  expect post.reshuffles() == 0
}

test "as ties come and go, letters only go out to clothe more, and the coats follow the letters" {
  var world = town_at(moments.letters_go_out + 2.0), rng = random.new(each(1, 2))
  for _ in 0..150 {
    before = copy world
    _ = meddling.tie_or_snip(edit world, edit rng)
    var lapsed = 0
    for child, offer in before.offers {
      :attic(house) = world.town.coats[offer else continue].place else panic("it has left")
      home = world.town.children[child].home
      if house != home and not world.ties.has(home, house) { lapsed += 1 }
    }

    // Each child more takes one fresh offer, and however many gold ones are needed to free a coat.
    more = world.provided_for() - (before.provided_for() - lapsed)
    sent = world.post.letters[before.post.letters.size..]
    expect sent.count(letter => not letter.offer.is_reshuffle) == more
      and sent.is_empty() == (more == 0)
    expect_one_letter_for_each_offer(world)
  }

  promised = copy world.offers
  run_until(edit world, moments.coats_set_off)
  expect world.town.census().on_the_way == promised.count(offer => offer is not none)
  for child, offer in promised { expect offer is none or world.town.coat_of[child] == offer }
}

test "letters keep up with a followed coat, only turn gold to clothe more, and are then followed" {
  changes = each(0, 900)
  var rng = random.new(changes), redirected = 0
  var world = meddling.meddled_town(changes, moments.letters_go_out + 2.0, edit rng)
  for _ in 0..250 {
    before = copy world
    meddling.follow_a_spare_coat(edit world, edit rng)
    expect world.post.reshuffles() == before.post.reshuffles()
    expect_one_letter_for_each_offer(world)

    // Only the children whose offers changed are written to.
    sent = world.post.letters[before.post.letters.size..]
    expect sent.all(letter => before.offers[letter.offer.child] != letter.offer.coat)
    redirected += sent.size

    :attic(house) = copy world.town.coats[world.followed() else never].place else never
    if (world.tie(house, rng.below(world.town.house_count)) else 0) == 0 {
      expect world.post.reshuffles() == before.post.reshuffles()
    }

    expect_one_letter_for_each_offer(world)
  }

  promised = copy world.offers
  run_until(edit world, moments.coats_set_off)
  for child, offer in promised { expect offer is none or world.town.coat_of[child] == offer }
  expect redirected > 20
}

test "letters keep up with a coat that's held back, and turning its switch makes none gold" {
  changes = each(0, 900)
  var rng = random.new(changes), held = 0
  var world = meddling.meddled_town(changes, moments.letters_go_out + 2.0, edit rng)
  reshuffles = world.post.reshuffles()
  for _ in 0..100 {
    meddling.hold_back_a_returning_coat(edit world, edit rng)
    for is_on in [true, false, true] {
      before = copy world
      world.set_onward_only(is_on)
      expect world.post.reshuffles() == reshuffles
      expect_one_letter_for_each_offer(world)
      sent = world.post.letters[before.post.letters.size..]
      expect sent.all(letter => before.offers[letter.offer.child] != letter.offer.coat)
      if is_on == before.is_onward_only() { expect sent.is_empty() }
    }

    if not world.offers.has(world.followed()) { held += 1 }
  }

  promised = copy world.offers
  run_until(edit world, moments.coats_set_off)
  for child, offer in promised { expect offer is none or world.town.coat_of[child] == offer }
  expect held > 10
}

fn is_gold_for(name: Str, world: World) -> List<Bool> {
  world.post.letters
    .filter(letter => name_of(letter.offer.child, world) == name)
    .map(letter => letter.offer.is_reshuffle)
}

test "Lina's letter isn't gold, once following has left a coat of her size spare in her attic" {
  var world = town_at(moments.autumn + moments.years(4))
  var usual = copy world
  world.follow(2672)
  world.step(1.0)
  usual.step(1.0)
  expect name_of(world.offers.find(2672), world) == "Rosa Birchley"
  expect is_gold_for("Lina Woolcott", world) == [false] and world.post.reshuffles() == 22
  expect is_gold_for("Lina Woolcott", usual) == [true] and usual.post.reshuffles() == 23
  expect_one_letter_for_each_offer(world)
  world.step(24.0)
  usual.step(24.0)
  expect world.town.census().worn == 1413 and usual.town.census().worn == 1413
}

// Whether the child could have a coat that's offered to nobody, other than one that's waiting.
fn has_spare_in_reach(child: Size, world: World) -> Bool {
  (one, attics) = (world.town.children[child], world.town.attics())
  (world.ties.kin[one.home] + [one.home])
    .flat_map(house => attics[house])
    .any(
      id => world.town.coats[id].size == one.size()
        and not world.offers.has(id)
        and not (id == world.followed() and world.is_onward_only())
    )
}

test "whichever coat is followed, no gold letter goes to a child with a spare coat in reach" {
  set_time_limit(4m)
  (changes, years) = each((0, 4), (0, 7), (300, 2))
  var rng = random.new(1)
  start = meddling.meddled_town(changes, moments.autumn + moments.years(years), edit rng)

  // Following a coat that wouldn't have been offered is what leaves another one spare.
  usual = swap.make_offers(start.town, start.ties, []).plan
  for coat in 0..start.town.coats.size {
    if usual.has(coat) or not swap.is_needed(coat, start.town, start.ties) { continue }
    var world = copy start
    world.follow(coat)
    world.set_onward_only(rng.chance(0.3))
    world.step(1.0)
    gold = world.post.letters.filter(letter => letter.offer.is_reshuffle)
    expect gold.size > 10 and not gold.any(letter => has_spare_in_reach(letter.offer.child, world))
    expect_one_letter_for_each_offer(world)
  }
}

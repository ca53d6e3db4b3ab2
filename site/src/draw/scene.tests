// The pixel tests can only afford a few spots in one town. These check all that a Scene is made
// from, as ties come and go.
import random
import ../calendar
import ../helpers/meddling
import ../helpers/moments
import ../helpers/towns { run_until }
import ../trip { Strand }

fn expect_yarn_on_each_tie(world: World) {
  strands = yarn.all(world).filter(one => not one.is_cut).map(one => one.strand)
  expect strands.size * 2 == world.ties.kin.sum(others => others.size)
  for a, others in world.ties.kin {
    for b in others.filter(other => a < other) {
      expect strands.has(Strand {
        from: world.layout.houses[a].knot(),
        to: world.layout.houses[b].knot(),
      })
    }
  }
}

fn expect_only_the_warm_to_look_it(world: World) {
  // While the children grow, their coats are on short trips too. Neither cold nor lamps show then.
  if 0.0 <= calendar.time_of_year(world.clock) - calendar.Chore.grow.at < 2.0 {
    weather = Weather(world.clock, 1)
    expect weather.snow == 0 and weather.dusk == 0
    return
  }

  now = F32(world.clock)
  dolls = children.dolls(world)
  expect dolls.size == world.stage.leavers.size + world.town.children.size
  var is_lit = List.filled(world.town.house_count, true)
  for id, child in world.town.children {
    doll = dolls[world.stage.leavers.size + id]
    expect doll.look == u32(child.name) and (doll.warm_from <= now) == world.town.is_warm(id)
    expect (doll.trip.to.scale * 1220 - F32(child.height)).abs() < 0.1
    if not world.town.is_warm(id) { is_lit[child.home] = false }
  }

  expect houses.cottages(world).map(cottage => cottage.warm_from <= now) == is_lit
}

// A letter shows until it's withdrawn or passed on, or until its child has a coat.
fn expect_an_envelope_for_each_letter(world: World) {
  (drawn, now) = (envelopes.all(world), F32(world.clock))
  expect drawn.size == world.post.letters.size
  for at, letter in world.post.letters {
    expect drawn[at].seal.coat == u32(letter.offer.coat)
      and drawn[at].is_gold == letter.offer.is_reshuffle
    is_over = (letter.ends is some(ends) and ends <= now) or world.town.is_warm(letter.offer.child)
    is_shown = drawn[at].quad(Weather(world.clock, 1)).across.x > 0
    expect is_shown == (letter.trip.leaves <= now and not is_over)
  }
}

test "the yarn, the children, the lamps and the letters agree with the town all year" {
  var world = World(1), rng = random.new(each(1, 2))
  for _ in 0..120 {
    world.step(rng.float() * 1.5)
    _ = meddling.tie_or_snip(edit world, edit rng)
    expect_yarn_on_each_tie(world)
    expect_only_the_warm_to_look_it(world)
    expect_an_envelope_for_each_letter(world)
  }
}

test "nothing that a scene is made from changes without a new revision" {
  var world = World(1), rng = random.new(1), reused = 0
  for _ in 0..150 {
    before = copy world
    if rng.chance(0.3) { _ = meddling.tie_or_snip(edit world, edit rng) } else { world.step(0.5) }
    if world.revision != before.revision { continue }
    expect world.stage == before.stage and yarn.all(world) == yarn.all(before)
    expect children.dolls(world) == children.dolls(before)
    expect envelopes.all(world) == envelopes.all(before)
      and squares.all(world) == squares.all(before)
    reused += 1
  }

  expect reused > 50
}

test "only new yarn twangs, whichever end it was tied from" {
  var world = World(1)
  (a, b) = each((0, 300), (300, 0))
  _ = world.tie(a, b)
  expect yarn.all(world).map(one => one.tied_at).filter(time => time > 0)
    == [F32(moments.clock_at(moments.opening))]
}

test "children who grow up are seen going indoors, and are then let go" {
  var world = World(1)
  grown = world.town.children.filter(child => child.height + child.growth >= 1560)
  run_until(edit world, moments.summer + 2.5)
  expect grown.size > 0 and world.stage.leavers.map(one => one.name) == grown.map(one => one.name)
  world.step(4.0)
  expect children.dolls(world).size == world.town.children.size
}

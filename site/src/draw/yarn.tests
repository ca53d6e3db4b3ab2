import random
import ../helpers/meddling

fn between_6_and_100(world: World) -> List<Yarn> {
  all(world).filter(one => one.strand == stage.strand_between(world.layout, 6, 100))
}

test "cut yarn stays until the coats that were sent along it have landed" {
  var world = World(1)
  expect world.tie(100, 6) == 3
  world.snip(100, 6)
  expect world.ties.pairs().size == 159 and between_6_and_100(world).size == 1
  for _ in 0..12 * 16 {
    is_busy = crossings(world).any(((a, b, _)) => min(a, b) == 6 and max(a, b) == 100)
    expect between_6_and_100(world).map(one => one.is_cut)
      == if is_busy { [true].list() } else { [] }
    world.step(1.0 / 16.0)
  }

  expect between_6_and_100(world).is_empty() and world.town.census().worn == 1446
}

test "cut yarn that's tied again is an ordinary tie" {
  var world = World(1)
  _ = world.tie(100, 6)
  world.snip(100, 6)
  expect world.tie(100, 6) == 0 and world.ties.pairs().size == 160
  for seconds in [0.0, 12.0] {
    world.step(seconds)
    expect between_6_and_100(world).map(one => one.is_cut) == [false]
  }

  // It carries nothing by now, so it goes at once.
  world.snip(100, 6)
  expect between_6_and_100(world).is_empty()
}

fn is_same_either_way(a: Strand, b: Strand) -> Bool {
  a == b or a == Strand { from: b.to, to: b.from }
}

// The two houses of each coat that's on its way from one to another, and the coat.
fn crossings(world: World) -> List<(Size, Size, Size)> {
  var found = List<(Size, Size, Size)>()
  for id, coat in world.town.coats {
    :on_the_way(from, child) = coat.place else continue
    home = world.town.children[child].home
    if from != home { found.push((from, home, id)) }
  }

  found
}

test "whatever is snipped, a coat that's between two houses has yarn to hang from" {
  var world = World(1), rng = random.new(each(1, 2)), untied = 0
  for _ in 0..200 {
    _ = meddling.tie_or_snip(edit world, edit rng)
    busy = crossings(world)
    if not busy.is_empty() and rng.chance(0.5) {
      (a, b, _) = busy[rng.below(busy.size)]
      if world.ties.has(a, b) { world.snip(a, b) } else { _ = world.tie(a, b) }
    }

    // As on the page, the yarn is only worked out again if the revision changes.
    (revision, earlier) = (world.revision, all(world))
    world.step(rng.float())
    drawn = if world.revision == revision { earlier } else { all(world) }
    for (a, b, coat) in crossings(world) {
      path = world.stage.coats[coat].strand else panic("it isn't following a strand")
      expect drawn.count(one => is_same_either_way(one.strand, path)) == 1
      if not world.ties.has(a, b) { untied += 1 }
    }

    // Yarn is faded just where it carries a coat and isn't tied.
    loose = crossings(world)
      .filter(((a, b, _)) => not world.ties.has(a, b))
      .map(((a, b, _)) => stage.strand_between(world.layout, a, b))
    for one in drawn {
      expect one.is_cut == loose.any(strand => is_same_either_way(one.strand, strand))
    }
  }

  expect untied > 100
}

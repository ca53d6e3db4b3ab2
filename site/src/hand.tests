import random { Rng }
import shading { vec2 }
import extra/gestures
import ./draw/signposts { Signpost }
import ./draw/hearts { Heart }
import ./draw/houses
import ./draw/ribbon
import ./draw/spotlight { Spotlight }
import ./draw/weather { Weather }
import ./helpers/moments
import ./helpers/pointing { bare_sight, drag_between, hoop_middle, opening_view }
import ./helpers/towns { following, run_until, town_at }
import ./journey
import ./map
import ./outlook { Fate, Outlook }

fn untied_world() -> World {
  var world = World(1)
  for (a, b) in world.ties.pairs() { world.snip(a, b) }
  world
}

// Houses 0 to 3 stand side by side on the first lane.
fn house(world: World, id: Size) -> Vec2 { world.layout.houses[id].middle() }

test "tying joins only the two ends of a drag, and weaving joins each house on the way" {
  (tool, expected) =
    each((Tool.tie, [(0, 3)].list()), (Tool.weave, [(0, 1), (1, 2), (2, 3)].list()))
  var world = untied_world()
  (from, to) = (house(world, 0), house(world, 3))
  expect drag_between(edit world, tool, from, to).tied == expected.size
  expect world.ties.pairs().map(((a, b)) => (Int(a), Int(b))) == expected
}

test "yarn that's dropped outside the town, or on its own house, ties nothing" {
  var world = untied_world()
  from = house(world, 0)
  expect drag_between(edit world, :tie, from, each(from + 1, vec2(-30, -30))) == Outcome {}
}

test "a drag moves the camera if it starts on no house, or with the tool for that" {
  world = World(1)
  expect Drag.start(:tie, opening_view.to_window(vec2(-9, -9)), bare_sight(world)) is none
  expect Drag.start(:move, opening_view.to_window(house(world, 0)), bare_sight(world)) is none
}

test "a drag from just inside either bottom corner of a house ties it" {
  var world = untied_world()
  side: F32 = each(-1, 1)
  for id, one in copy world.layout.houses {
    corner = one.at + vec2((one.half_width - 0.05) * side, 0.25)
    other = (id + 7) % world.town.house_count
    to = house(world, other)
    expect drag_between(edit world, :tie, corner, to).tied == 1 and world.ties.has(id, other)
  }
}

test "Tie and Weave take hold of a house wherever it's drawn, even under snow" {
  var world = World(1), rng = random.new(1), tried = 0
  weather = Weather(moments.clock_at(each(moments.summer + 3.0, moments.winter + 5.0)), 0.01)
  for id, cottage in houses.cottages(world) {
    for _ in 0..100 {
      at = cottage.house.middle() + (vec2(F32(rng.float()), F32(rng.float())) - 0.5) * 14

      // Only its cloth is opaque, once the chimney's smoke is left out.
      if cottage.color_at(at, Weather { ..weather, turned: 0 }).a < 0.99 { continue }
      pointer = opening_view.to_window(at)
      for tool in [Tool.tie, Tool.weave] {
        expect Drag.start(tool, pointer, bare_sight(world))?.holding == id
      }

      var passing = Drag { tool: :weave, pointer, holding: none }
      passing.move_to(pointer, opening_view, edit world)
      expect passing.holding == id
      tried += 1
    }
  }

  expect tried > 10_000
}

test "a drag from the middle of the river moves the camera" {
  world = World(1)
  for y in 0..=map.height {
    midstream = opening_view.to_window(vec2(map.river_x(F32(y)), F32(y)))
    expect Drag.start(:tie, midstream, bare_sight(world)) is none
  }
}

test "the scissors cut only the yarn that they cross" {
  var world = untied_world()
  for (a, b) in [(0, 1), (1, 2), (0, 3)] { _ = world.tie(a, b) }
  between = house(world, 1).mix(house(world, 2), 0.5)
  expect drag_between(edit world, :snip, between - vec2(0, 20), between + vec2(0, 20)).snipped == 2
  expect world.ties.pairs() == [(0, 1)]
}

test "yarn can't be snipped twice, though it still carries coats" {
  var world = untied_world()
  expect world.tie(100, 6) == 3
  middle = stage.strand_between(world.layout, 100, 6).point(0.5)
  for snipped in [1, 0] {
    expect drag_between(edit world, :snip, middle - vec2(0, 1), middle + vec2(0, 1))
      == Outcome { snipped }
    expect world.cut_ties().has((6, 100))
  }
}

test "the scissors spare yarn that they stop short of" {
  var world = untied_world()
  _ = world.tie(0, 1)

  // This gap is 20 pixels at the closest zoom.
  above = stage.strand_between(world.layout, 0, 1).point(0.5) - vec2(0, 0.5)
  expect drag_between(edit world, :snip, above - vec2(0, 5), above) == Outcome {}
}

test "any stroke cuts the yarn that it crosses, and spares what it's clear of" {
  layout = World(1).layout
  var rng = random.new(1), cut = 0, spared = 0
  for _ in 0..500 {
    a = rng.below(layout.houses.size - 1)
    b = if rng.chance(0.5) { a + 1 } else { a + 1 + rng.below(layout.houses.size - 1 - a) }
    strand = stage.strand_between(layout, a, b)
    from = strand.point(F32(rng.float())) + vec2(F32(rng.normal()), F32(rng.normal()))
    to = from + vec2(F32(rng.normal()), F32(rng.normal())) * F32(rng.below(4))

    var gap: F32 = 99
    for step in 0..=5000 {
      gap = min(gap, cloth.stroke(strand.point(F32(step) / 5000), from, to, 0))
    }

    // Yarn is drawn 0.16 to either side, and a stroke that grazes its edge may go either way.
    if 0.1 <= gap <= 0.25 { continue }
    expect crosses(strand, from, to) == (gap < 0.1)
    if gap < 0.1 { cut += 1 } else { spared += 1 }
  }

  expect cut > 50 and spared > 50
}

test "a weave reports all the children that its ties clothe" {
  var world = untied_world()
  (from, to, before) = (house(world, 0), house(world, 9), world.town.census().on_the_way)
  outcome = drag_between(edit world, :weave, from, to)
  expect outcome.clothed == world.town.census().on_the_way - before and outcome.clothed > 3
}

test "a tie is early from the start of spring until the letters go out" {
  var world = untied_world()
  times: List<(F64, Season?)> = [
    (moments.spring - 0.25, none),
    (moments.spring, :spring),
    (moments.autumn - 0.25, :summer),
    (moments.autumn, :autumn),
    (moments.autumn + 0.25, :autumn),
    (moments.letters_go_out, none),
  ]

  for at, (moment, season) in times {
    run_until(edit world, moment)
    (from, to) = (house(world, at), house(world, at + 1))
    outcome = drag_between(edit world, :tie, from, to)
    expect outcome.tied == 1 and outcome.early_in == season
  }
}

test "a weave that goes on into autumn is early by the latest tie before the letters" {
  var world = untied_world()
  var drag =
    Drag.start(:weave, opening_view.to_window(house(world, 0)), bare_sight(world)) else never
  for at, (moment, season) in [
    (moments.autumn - 0.25, Season.summer),
    (moments.autumn + 0.25, :autumn),
    (moments.letters_go_out + 0.5, :autumn),
  ] {
    run_until(edit world, moment)
    drag.move_to(opening_view.to_window(house(world, at + 1)), opening_view, edit world)
    expect drag.outcome.tied == at + 1 and drag.outcome.early_in == season
  }
}

test "a tie only steers the followed coat while the letters are out" {
  (moment, has_steered) = each(
    (moments.autumn, false),
    (moments.letters_are_out, true),
    (moments.coats_set_off + 0.5, false),
  )
  var world = following(175, moment)
  outcome = drag_between(edit world, :tie, house(world, 12), house(world, 3))
  expect outcome.tied == 1 and outcome.has_steered == has_steered
}

test "a tie steers a coat that nobody needed, if it only leaves it waiting for a new house" {
  var world = following(3954, moments.letters_are_out)
  world.set_onward_only(true)
  world.snip(430, 460)
  expect outlook.of(world)?.fate == Fate.needed_by_nobody
  expect drag_between(edit world, :tie, house(world, 430), house(world, 460))
    == Outcome { tied: 1, has_steered: true }
  expect outlook.of(world)?.fate == Fate.waits_for_a_new_house
}

// ## Aiming

// A camera in which each of the window's pixels is this wide in the town.
fn zoomed(window_pixel: F32) -> Camera {
  var camera = Camera(1000.0, 600.0)
  motion = gestures.Motion { x: 0.0, y: 0.0, scale: F64(camera.window_pixel() / window_pixel) }
  camera.pan_and_zoom(motion, 999)
  expect (camera.window_pixel() / window_pixel - 1).abs() < 0.001
  camera
}

// From the closest zoom to a phone's view of the whole town.
const zooms: List<F32> = [0.025, 0.12, 0.5, 1.3]

fn somewhere_near(at: Vec2, reach: F32, edit rng: Rng) -> Vec2 {
  at + (vec2(F32(rng.float()), F32(rng.float())) - 0.5) * (reach * 2)
}

// The house that a drag from `held` gets tied to, if it's let go at a place.
fn tied_by_drop(held: Size, at: Vec2, sight: Sight) -> Size? {
  var world = copy sight.world
  var drag = Drag { tool: :tie, pointer: sight.camera.to_window(at), holding: held }
  drag.finish(drag.target(sight), edit world)
  if drag.outcome.tied == 0 { none } else { world.ties.kin[held].last() }
}

// The roof whose heart or signpost shows at a place, going by their shaders alone. It's none at a
// soft edge, which may go either way.
fn marked_roof(at: Vec2, posts: [Signpost], over_roofs: [Heart], world: World) -> Size? {
  weather = Weather(world.clock, 0.01)
  layers = posts.map(post => (post.at, post.color_at(at, weather).a))
    + over_roofs.map(heart => (heart.at + vec2(0, 1.9), heart.color_at(at, weather).a))
  (peak, alpha) = try layers.last_where(layer => layer.1 > 0)
  if alpha < 1 { return none }
  world.layout.houses
    .map(house => ((house.knot() - peak) * vec2(1, 1000)).length())
    .find_where(off => off < 5)
    .map(id => Size(id))
}

test "at any zoom, yarn that's let go on any part of a heart or a signpost ties that roof's house" {
  set_time_limit(4m)
  (coat, moment, held) = each((1663, moments.opening, 100), (175, moments.letters_are_out, 12))
  (world, camera) = (following(coat, moment), zoomed(zooms[each(0..zooms.size)]))
  ahead = outlook.of(world) else never
  posts = signposts.all(ahead, world, camera.window_pixel())
  over_roofs = hearts.all(world, held)

  // Where the nearest house is the right one, little can go wrong, so few of those are tried.
  var rng = random.new(1), far_off = 0
  for (middle, reach) in posts.map(post => (post.at, post.size * 1.4))
      + over_roofs.map(heart => (heart.at, F32(1.2))) {
    for _ in 0..3 {
      at = somewhere_near(middle, reach, edit rng)
      roof = marked_roof(at, posts, over_roofs, world) else continue
      if world.layout.house_near(at, 9) != roof {
        far_off += 1
      } else if rng.chance(0.97) {
        continue
      }

      expect tied_by_drop(held, at, Sight { world, camera, lit: none, ahead }) == roof
    }
  }

  expect far_off > 3
}

// The house whose attic or child has the coat.
fn keeper(coat: Size, world: World) -> Size? {
  if world.town.coats[coat].place is :quilt(_) | :on_the_way(_, _) { return none }
  journey.houses(world, coat).last()
}

test "at any zoom, Tie takes a hoop or a ribbon for its coat's house, at either end of a drag" {
  set_time_limit(4m)
  camera = zoomed(zooms[each(0..zooms.size)])
  var world = town_at(moments.opening + 2.0), rng = random.new(1), seen = Map<Text, Int>()
  (window_pixel, weather) = (camera.window_pixel(), Weather(world.clock, 0.01))
  for _ in 0..80 {
    lit = rng.below(world.town.coats.size)
    world.follow(if rng.chance(0.5) { lit } else { rng.below(world.town.coats.size) })
    followed = world.followed() else continue
    rosette = ribbon.on(followed, world, window_pixel)
    hoop = hoop_middle(lit, world, camera)
    ahead = outlook.of(world) else Outlook { fate: :needed_by_nobody, signposts: [] }
    held = rng.below(world.town.house_count)
    (posts, over_roofs) = (signposts.all(ahead, world, window_pixel), hearts.all(world, held))
    sight = Sight { world, camera, lit: Spotlight { coat: lit }, ahead }

    for (middle, pixels) in [(hoop, F32(54)), (rosette.at, F32(30))] {
      at = somewhere_near(middle, pixels * window_pixel, edit rng)
      on_ribbon = rosette.color_at(at, weather).a
      if on_ribbon < 1 and (on_ribbon > 0 or (at - hoop).length() > 53 * window_pixel) { continue }
      house = keeper(if on_ribbon == 1 { followed } else { lit }, world)
      pointer = camera.to_window(at)
      expect Drag.start(:tie, pointer, sight)?.holding == house
      expect Drag.start(:weave, pointer, sight)?.holding == aim.house_at(world.layout, at)

      roof = marked_roof(at, posts, over_roofs, world)
      is_unmarked = posts.all(post => post.color_at(at, weather).a == 0)
        and over_roofs.all(heart => heart.color_at(at, weather).a == 0)
      if roof is none and not is_unmarked { continue }
      var wanted = if roof is none { house } else { roof }
      if wanted is some(other) and (other == held or world.ties.has(held, other)) { wanted = none }
      expect tied_by_drop(held, at, sight) == wanted
      seen.get_or_insert("{on_ribbon == 1} {house is none}", 0) += 1
    }
  }

  expect seen.size == 4
}

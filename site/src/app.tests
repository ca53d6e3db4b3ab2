import shading { vec2 }
import test_tabs { css, open_tab }
import ./draw/children
import ./draw/cloth
import ./draw/coats
import ./draw/flurry { Flake }
import ./draw/houses
import ./draw/blue_dots
import ./draw/trees
import ./draw/weather { Weather }
import ./draw/yarn
import ./helpers/moments
import ./helpers/visits { Visit, desktop, paused_at }
import ./map
import ./quilt
import ./rules/coat { Place }
import ./stage

with test_tabs

test "a browser with no GPU is told what's missing" {
  expect open_tab("/").is_visible("This page needs WebGPU.")
}

test "the river, the houses, the trees and the ties are where the map puts them" {
  set_time_limit(12m)
  var visit = Visit()
  visit.look()
  expect visit.has_hue(vec2(map.river_x(26), 26), shading.srgb(0x4f8fb0))

  layout = visit.twin.layout
  (wall, gable) = (vec2(2.4, 0.45), vec2(0, -2.3))
  for house in layout.houses.filter(
    one => visit.is_uncovered(one.middle() + wall) and visit.is_uncovered(one.middle() + gable)
  )[..3] {
    expect visit.has_color(house.middle() + wall, houses.wall_color(house))
    expect visit.has_color(house.middle() + gable, houses.attic)
  }

  crown = vec2(0.06, -0.9)
  for tree in layout.trees.filter(
    one => not one.is_fir and visit.is_uncovered(one.at + crown * one.height)
  )[..3] {
    expect visit.has_color(tree.at + crown * tree.height, trees.autumn_color(tree))
  }

  on_yarn = visit.twin.ties.pairs()
    .map(((a, b)) => stage.strand_between(layout, a, b).point(0.4))
    .filter(at => visit.twin.stage.children.all(child => (child.trip.to.at - at).length() > 3))
  for at in on_yarn.filter(one => visit.shows(one))[..3] { expect visit.has_hue(at, yarn.red) }
}

// Looks at the first five wanted coats that have no patch on the breast, and nothing in front of
// it.
fn expect_coats(visit: Visit, is_wanted: fn(Place, Size) -> Bool) {
  var seen = 0
  for id, coat in visit.twin.town.coats {
    if seen == 5 or coat.patches() > 4 or not is_wanted(coat.place, id) { continue }
    spot = visit.twin.stage.coats[id].spot(F32(visit.twin.clock))
    breast = spot.at - vec2(0.22, 0.15) * spot.scale
    if not visit.is_uncovered(breast, coat: id) { continue }
    expect visit.has_hue(breast, coats.fabric_of(visit.twin, id).dye())
    seen += 1
  }

  expect seen == 5
}

test "coats show in their own colors, on children, in attics and on the way" {
  set_time_limit(30m)
  var visit = Visit(pixel_ratio: 2.0)  // A coat in an attic is otherwise only five pixels wide.
  visit.wait_until(moments.opening + 1.0)
  visit.look()

  // A child who got a coat this autumn may still be jumping for joy.
  sending = F32(moments.clock_at(moments.coats_set_off - moments.years(1)))
  expect_coats(
    visit,
    (place, id) => place is :worn(_) and visit.twin.stage.coats[id].arrives < sending,
  )
  expect_coats(
    visit,
    (_, id) => visit.twin.stage.coats[id].strand is not none
      and visit.twin.stage.coats[id].aloft(F32(visit.twin.clock)) == 1,
  )

  // Few attics are still until the coats that were sent have left them.
  visit.wait_until(moments.opening + 6.0)
  visit.look()
  expect_coats(
    visit,
    (place, _) => place is :attic(house) and visit.twin.town.attics()[house].size < 4,
  )
}

test "in winter, children with no coat turn blue, and only houses where all are warm light up" {
  set_time_limit(12m)
  var visit = Visit()
  var lit = List<Size>(), dark = List<Size>()
  for home, household in visit.twin.households {
    if not visit.shows(visit.twin.layout.houses[home].at) { continue }
    if household.all(id => visit.twin.town.coat_of[id] is not none) {
      lit.push(home)
    } else {
      dark.push(home)
    }
  }

  coatless = visit.twin.households[dark[0]].filter(id => visit.twin.town.coat_of[id] is none)
  actor = copy visit.twin.stage.children[coatless[0]]
  (belly, brow) = (
    actor.trip.to.at + vec2(0, 0.25) * actor.trip.to.scale,
    actor.trip.to.at - vec2(0, 1.05) * actor.trip.to.scale,
  )
  visit.look()
  expect visit.has_color(belly, children.vest)
  expect visit.has_color(brow, children.skin_color(u32(actor.name)))

  visit.wait_until(moments.winter + 5.0)
  visit.look()
  expect visit.has_hue(belly, shading.srgb(0x80b0f0))
  expect visit.has_hue(vec2(map.river_x(26) + 9, 26), shading.srgb(0x90a0c8))
  for home in lit[..2] + dark[..2] {
    house = visit.twin.layout.houses[home]
    pane = house.at + vec2(house.half_width * 0.58 + 0.3, house.wall_height * -0.56 - 0.4)
    expect (visit.color(pane).r > 230) == lit.has(home)
  }
}

test "snow falls in winter, and in spring the worn-out coats are sewn into the quilt" {
  set_time_limit(30m)
  var visit = Visit()
  sewn = visit.twin.town.quilt.size
  beside_motif = vec2(0.9, 1.9)
  visit.wait_until(moments.winter + 5.0)
  visit.look()
  weather = Weather(visit.twin.clock, 1)
  flakes = List.filled_by(2000, k => Flake { look: u32(k) })
  for flake in flakes.filter(
    one => visit.shows(one.at(weather)) and one.radius(weather) > 0.28
  )[..3] {
    expect visit.has_color(flake.at(weather), shading.white)
  }

  visit.pan_to(quilt.center(sewn) + 12)
  visit.look()
  expect visit.has_color(quilt.center(sewn) + beside_motif, shading.srgb(0x2b2f45))

  visit.wait_until(moments.summer + 5.0)
  visit.look()
  for square in sewn - 2..sewn + 3 {
    dye = coats.fabric_of(visit.twin, visit.twin.town.quilt[square]).dye()
    expect visit.has_hue(quilt.center(square) + beside_motif, dye)
  }
}

test "an offer waits over its child as a letter, which is gold if it was reshuffled" {
  set_time_limit(30m)
  var visit = Visit(pixel_ratio: 2.0)
  visit.wait_until(moments.coats_set_off - 0.5)
  visit.look()
  waiting = visit.twin.post.letters.filter(
    letter => letter.ends is none
      and letter.trip.arrives < F32(visit.twin.clock)
      and visit.shows(letter.trip.to.at)
  )
  for (is_gold, paper) in [(false, shading.white), (true, cloth.gold)] {
    letter =
      waiting.first_where(one => one.offer.is_reshuffle == is_gold) else panic("none in view")
    expect visit.has_color(letter.trip.to.at + vec2(0.42, 0.1), paper)
    expect visit.has_hue(letter.trip.to.at, coats.fabric_of(visit.twin, letter.offer.coat).dye())
  }
}

test "across the whole town in autumn, just the children with no coat are marked in blue" {
  set_time_limit(30m)
  var visit = Visit()
  visit.toggle_pause()
  expect not visit.tab.has_text(css(".toolbar p"), "Blue dots")
  visit.show_whole_town()
  visit.look()
  expect visit.tab.has_text(css(".toolbar p"), "Blue dots are children with no coat.")

  // A dot overlaps its neighbors, so this looks where the children of a house are all alike.
  var seen = Map<Text, Int>()
  for household in visit.twin.households {
    town = visit.twin.town
    at = visit.twin.stage.children[household[1]].trip.to.at
    if household.all(child => town.coat_of[child] is none) {
      expect visit.has_color(at, blue_dots.blue)
      seen.get_or_insert("cold", 0) += 1
    } else if household.all(child => town.is_warm(child)) {
      expect not visit.has_color(at, blue_dots.blue)
      seen.get_or_insert("warm", 0) += 1
    }
  }

  expect seen.size == 2

  // The houses still show.
  walls = visit.twin.layout.houses.map(house => house.middle() + vec2(0, 0.5))
  expect not walls.any(at => visit.has_color(at, blue_dots.blue))
}

test "README.md's example runs as shown" {
  set_time_limit(12m)
  var visit = paused_at(moments.opening + each(0.0, 15.0), window: desktop)
  visit.show_whole_town()
  visit.drag(visit.twin.layout.houses[0].middle(), visit.twin.layout.houses[1].middle())
  expect visit.tab.texts(css(".news")) == ["1 new tie, and 2 more children get coats."]
  visit.tab.click("Farthest-traveled coat")
  expect visit.tab.texts(css(".story h2")) == ["The yellow cross-stitch coat"]
  for button in ["Follow", "Skip ahead"] { visit.tab.click(button) }
  expect visit.tab.texts(css(".date")) == ["Autumn, year 23"]
  expect visit.tab.texts(css(".ending")) == ["Worn out, it's now square 1,220 of the quilt."]
}

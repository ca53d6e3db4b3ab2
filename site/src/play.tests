import random
import test_tabs { BoundingBox, css, role, wait }
import ./aim
import ./draw/cloth { Layers }
import ./draw/coats
import ./draw/fabric { Fabric }
import ./draw/hearts
import ./draw/spotlight
import ./draw/yarn
import ./helpers/moments
import ./helpers/visits { Visit }
import ./journey
import ./map
import ./names
import ./prospects
import ./stage
import ./trip { Strand }

with test_tabs

// Two houses that are far apart and have no ties. They could clothe several children between them,
// or else none.
fn strangers(visit: Visit, would_help: Bool = true) -> (Size, Size) {
  var found = List<Size>()
  for id, house in visit.twin.layout.houses {
    if visit.can_reach(house.middle()) and visit.twin.ties.kin[id].is_empty() { found.push(id) }
  }

  for house in found {
    counts = prospects.heart_counts(visit.twin, house)
    partner = found.last_where(
      other => other != house and if would_help { counts[other] > 1 } else { counts[other] == 0 }
    )
    if partner is some(far) { return (house, far) }
  }

  panic("there are no such houses in view")
}

test "a drag ties two houses with yarn and says how many it clothes, and the scissors cut it" {
  set_time_limit(12m)
  var visit = Visit()
  (a, b) = strangers(visit)
  strand = stage.strand_between(visit.twin.layout, a, b)
  points = List.filled_by(18, k => strand.point(F32(k + 1) / 20))
  on_yarn = points.first_where(at => visit.is_clear_of_yarn(at, 3)) else panic("it's all tangled")
  visit.drag(visit.twin.layout.houses[a].middle(), visit.twin.layout.houses[b].middle())
  clothed = visit.twin.tie(a, b) else 0
  expect visit.tab.texts(role(:status)) == ["1 new tie, and {clothed} more children get coats."]
  visit.wait_until(moments.opening + 2.5)
  visit.look()
  expect visit.has_hue(on_yarn, yarn.red)

  visit.tab.click("Snip")
  visit.drag(on_yarn - vec2(1, 0), on_yarn + vec2(1, 0))
  expect visit.tab.texts(role(:status)) == ["1 tie snipped."]
  visit.look()
  expect not visit.has_hue(on_yarn, yarn.red)

  // It stays, faded, until its coats have landed.
  visit.twin.snip(a, b)
  along = List.filled_by(100, k => strand.point(F32(k) / 100)).filter(at => visit.is_uncovered(at))
  pale = along.filter(at => visit.has_color(at, yarn.faded))
  expect pale.size > along.size / 2
  visit.wait_until(moments.winter - 0.5)
  visit.look()
  expect visit.twin.cut_ties().is_empty()
  expect pale.count(at => visit.has_color(at, yarn.faded)) < pale.size / 4
}

test "a tie from late summer isn't said to fit nobody, just as its offers go out" {
  set_time_limit(12m)
  var visit = Visit()
  visit.wait_until(moments.summer + 6.5)
  var in_autumn = copy visit.twin
  in_autumn.step(3.0)
  (a, b) = strangers(Visit { ..visit, twin: in_autumn })
  visit.drag(visit.twin.layout.houses[a].middle(), visit.twin.layout.houses[b].middle())
  visit.wait_until(moments.letters_go_out + 1.0)
  expect visit.tab.texts(role(:status)) == ["1 new tie, ready for autumn."]
}

test "what's said of a drag stays as it was, across each turn of the swap" {
  set_time_limit(12m)
  var visit = Visit()
  houses = copy visit.twin.layout.houses
  for (moment, said) in [
    (moments.spring - 1.0, "1 new tie. Nothing fits just now, but children grow."),
    (moments.autumn - 0.5, "1 new tie, ready for autumn."),
    (moments.coats_set_off - 1.0, "1 new tie. Nothing fits just now, but children grow."),
  ] {
    visit.wait_until(moment)
    (a, b) = strangers(visit, would_help: false)
    visit.drag(houses[a].middle(), houses[b].middle())
    expect visit.twin.tie(a, b) == 0
    for _ in 0..4 {
      expect visit.tab.texts(role(:status)) == [said]
      visit.wait_until(moments.now(visit.twin) + 1.25)
    }
  }
}

test "yarn is tied to the house under the pointer, though the town has moved since the pointer did" {
  set_time_limit(12m)
  var visit = Visit()
  (a, b) = strangers(visit)
  one_arrow = vec2(visit.camera.viewport().size.x / 10, 0)
  visit.point_at(visit.twin.layout.houses[a].middle())
  visit.tab.pointer_down()
  visit.point_at(visit.twin.layout.houses[b].middle() - one_arrow)
  visit.tab.press("right")
  visit.tab.pointer_up()
  clothed = visit.twin.tie(a, b) else 0
  expect visit.tab.texts(role(:status)) == ["1 new tie, and {clothed} more children get coats."]
}

test "only the pointer's own motion weaves or snips, however the camera moves under it" {
  set_time_limit(12m)
  visit = Visit()
  for tool in [Tool.snip, Tool.weave] {
    visit.tab.click(tool.title)
    for there_and_back in [["down", "up"], ["+", "-"]] {
      // It starts over the quilt, where there's nothing to tie or to cut.
      visit.tab.point_at(css("canvas"), 700.0, 20.0)
      visit.tab.pointer_down()
      visit.tab.point_at(css("canvas"), 720.0, 20.0)
      for twitch, key in there_and_back {
        for _ in 0..4 { visit.tab.press(key) }
        visit.tab.point_at(css("canvas"), 721.0 + F64(twitch), 20.0)
      }

      visit.tab.pointer_up()
      expect visit.tab.texts(role(:status)) == [tool.help]
    }
  }
}

fn expect_hearts(visit: Visit, held: Size) {
  for house, count in prospects.heart_counts(visit.twin, held) {
    over_roof = visit.twin.layout.houses[house].knot() - vec2(0, 1.8)
    if count > 1 or not visit.is_uncovered(over_roof) { continue }
    expect visit.has_color(over_roof, hearts.pink) == (count == 1)
  }
}

test "a drag shows its loose yarn, and hearts over just the houses that it would help" {
  set_time_limit(12m)
  var visit = Visit()
  (a, b) = strangers(visit)
  layout = copy visit.twin.layout
  visit.point_at(layout.houses[a].middle())
  visit.tab.pointer_down()
  visit.point_at(layout.houses[b].middle())
  visit.look()
  expect visit.tab.is_visible("Each heart is a child that the tie would clothe.")
  expect visit.has_hue(stage.strand_between(layout, a, b).point(0.6), yarn.red)
  expect_hearts(visit, a)
}

test "the hearts show once a house is held, though the pointer hasn't left it" {
  set_time_limit(12m)
  var visit = Visit()
  visit.wait_until(moments.letters_are_out + 2.0)
  (held, _) = strangers(visit)
  visit.point_at(visit.twin.layout.houses[held].middle())
  visit.tab.pointer_down()
  visit.look()
  expect_hearts(visit, held)
}

// Touches a coat that's been in several houses, and waits for its journey to be sewn.
fn touch_a_traveled_coat(edit visit: Visit) -> Size {
  id = List.filled_by(visit.twin.town.coats.size, k => Size(k)).first_where(k => {
    visit.twin.town.coats[k].place is :worn(_)
      and visit.can_reach(visit.twin.stage.coats[k].to.at)
      and Set.of(journey.houses(visit.twin, k)).size >= 3
  }) else panic("no coat in view has traveled")

  visit.touch_coat(id)
  id
}

test "touching a coat lights its houses, threads them together and darkens the rest" {
  set_time_limit(12m)
  var visit = Visit()
  id = touch_a_traveled_coat(edit visit)
  visit.look()
  route = journey.houses(visit.twin, id)
  for home, house in visit.twin.layout.houses {
    wall = house.middle() + vec2(0, 0.5)
    if route.has(home) { expect visit.color(wall).r > 150 }
    if visit.shows(wall) and visits.is_clear_of(journey.strands(visit.twin, id), wall, 22) {
      expect visit.color(wall).r < 110
    }
  }

  for strand in journey.strands(visit.twin, id) { expect visit.color(strand.point(0.5)).r > 245 }
  expect visit.has_hue(visit.in_hoop(id, off: vec2(4, -5)), coats.fabric_of(visit.twin, id).dye())

  stranger = visit.twin.layout.house_near(visit.camera.to_town(120.0, 500.0), 20) else never
  far_wall = visit.twin.layout.houses[stranger].middle() + vec2(0, 0.5)
  expect visit.color(far_wall).r < 110
  visit.tab.press("escape")
  visit.look()
  expect visit.color(far_wall).r > 150
}

const hoop_scale = spotlight.hoop_radius / 1.25

fn coat_color(id: Size, patches: Int, at: Vec2) -> shading.Rgb {
  var layers = Layers { pixel: 1 / hoop_scale }
  coats.lay_coat(edit layers, at, Fabric { coat: u32(id), patches: u32(patches) })
  layers.color.rgb()
}

test "the coat in the hoop shows the patches that it has gathered, and no others" {
  set_time_limit(12m)
  var visit = Visit()
  id = touch_a_traveled_coat(edit visit)
  visit.look()
  (patches, window_pixel) = (visit.twin.town.coats[id].scuffs / 4, visit.camera.window_pixel())
  middle = visit.in_hoop(id)
  expect 0 < patches < coats.patch_places.size
  for patch, place in coats.patch_places {
    // A print has sharp edges, so this goes by the very middle of a pixel.
    (x, y) = visit.camera.to_window(middle + place * (hoop_scale * window_pixel))
    at = visit.camera.to_town(x.floor() + 0.5, y.floor() + 0.5)
    on_coat = (at - middle) / (hoop_scale * window_pixel)
    expect visit.has_color(at, coat_color(id, patches, on_coat))
    expect visit.has_color(at, coat_color(id, 0, on_coat)) == (patch >= patches)
  }
}

test "the card names each child who wore the coat, until a touch on bare ground puts it away" {
  set_time_limit(12m)
  var visit = Visit()
  id = touch_a_traveled_coat(edit visit)
  coat = visit.twin.town.coats[id]
  wearers = coat.journey.map(stop => "{names.full(stop.wearer, stop.house)} year {stop.year}")
  expect visit.tab.texts(css(".story li")) == wearers
  expect visit.tab.has_text(
    css(".totals"),
    "Size {coat.size} · {wearers.size} children · {coat.scuffs / 4} patch",
  )

  expect visit.tab.is_visible("Sewn by the {names.surname(coat.sewn_at)}s in year {coat.sewn_in}.")
  latest = coat.journey.last() else never
  expect visit.tab.texts(css(".ending")) == ["Now it's keeping {names.given(latest.wearer)} warm."]
  expect visit.tab.count(css(".story p")) == 3  // It isn't stranded, so there's no advice.

  first = visit.tab.bounding_boxes(css(".marker"))[0]
  (x, y) = visit.camera.to_window(visit.twin.layout.houses[coat.journey[0].house].knot())
  expect first.x < x < first.x + first.width and first.y < y < first.y + first.height

  bare = List
    .filled_by(200, k => vec2(map.river_x(F32(k)), F32(k)))
    .first_where(at => visit.can_reach(at) and aim.coat_in_town(visit.twin, at, 5) is none)
  visit.touch(bare else panic("the river is out of view"))
  expect visit.tab.count(css(".story")) == 0
}

fn expect_tally(visit: Visit, date: Str) {
  town = visit.twin.town
  worn = town.coats.count(coat => coat.place is :worn(_))
  spare = town.coats.count(coat => coat.place is :attic(_))
  moving = town.coats.size - worn - spare - town.quilt.size
  everyone = town.children.size.with_commas()
  expect visit.tab.texts(css(".date")) == [date]
  expect visit.tab.texts(css(".warm")) == ["{worn.with_commas()} of {everyone} children in coats"]
  expect visit.tab.texts(css(".tally dt")) == ["in attics", "on the way", "in the quilt"]
  expect visit.tab.texts(css(".tally dd"))
    == [spare, moving, town.quilt.size].map(n => n.with_commas())

  full = visit.tab.bounding_box(css(".winters")).height
  bars = visit.tab.bounding_boxes(css(".winters i"))
  expect bars.map(bar => (bar.height * 100.0 / full).round().to_int_clamped())
    == (town.winters + [worn]).map(warm => warm * 100 / town.children.size)
}

test "the tally tells each season's news, and how many offers were reshuffled" {
  set_time_limit(12m)
  var visit = Visit()

  // Each of a coat's letters after its first is a reshuffle.
  offered = visit.twin.post.letters.map(letter => letter.offer.coat)
  reshuffled = offered.size - Set.of(offered).size
  expect reshuffled > 1
  expect visit.tab.texts(css(".happening"))
    == ["The coats set off, after {reshuffled} reshuffled offers."]

  visit.tab.click("Hurry")
  for (seconds, date, news) in [
    (3, "Winter, year 21", "A house lights up if all its children are warm."),
    (2, "Spring, year 22", "Coats are patched, and worn-out ones go to the quilt."),
    (3, "Summer, year 22", "Children grow, and outgrown coats go up to the attics."),
    (1, "Autumn, year 22", "Offers go out."),
  ] {
    wait(1s * seconds)
    visit.twin.step(F64(seconds * 4))
    expect_tally(visit, date)
    expect visit.tab.has_text(css(".happening"), news)
  }
}

test "the tally accounts for every coat, and the years can be paused or hurried" {
  set_time_limit(12m)
  var visit = Visit()
  visit.tab.click("Pause")
  wait(3s)
  expect_tally(visit, "Autumn, year 21")

  visit.tab.click("Hurry")
  wait(6s)
  visit.twin.step(24.0)
  expect_tally(visit, "Spring, year 22")
  expect visit.tab.count(css(".winters i")) == 22
}

test "the tally's button finds the farthest-traveled coat, and the whole town can be seen" {
  set_time_limit(12m)
  var visit = Visit()
  visit.tab.click("Farthest-traveled coat")
  record = journey.meters(visit.twin, journey.farthest_traveled(visit.twin) else 0)
  expect visit.tab.has_text(css(".totals"), " {(F64(record) / 1000.0).to_fixed(1)} km")

  visit.tab.click("Close")
  visit.tab.click("Whole town")
  visit.camera.frame(vec2(-28, -28), vec2(468, 288))
  visit.wait_until(moments.opening + 3.5)
  visit.look()
  expect visit.has_hue(vec2(map.river_x(255), 255), shading.srgb(0x4f8fb0))
}

test "in any window, a journey comes to rest in view and clear of the panels" {
  set_time_limit(12m)
  var visit = Visit(), rng = random.new(1)
  visit.tab.click("Farthest-traveled coat")
  for (width, height) in visits.windows {
    visit.tab.resize(width, height)
    panels = visit.tab.bounding_boxes(css(".tally, .story, .toolbar p, .buttons"))
    expect panels.size >= 3

    var eye = Camera(F64(width), F64(height))
    for _ in 0..100 {
      // The camera is partway through a glide when the coat is touched.
      eye.frame(vec2(0, 0), vec2(F32(20 + rng.below(420)), F32(20 + rng.below(240))))
      eye.step(rng.float())
      (low, high) = journey.bounds(visit.twin, rng.below(visit.twin.town.coats.size))
      eye.bring_into_view(low, high)
      eye.step(9.0)

      ((x, y), (right, bottom)) = (eye.to_window(low), eye.to_window(high))
      expect 0.0 < x and right < F64(width) and 0.0 < y and bottom < F64(height)
      around = BoundingBox { x, y, width: right - x, height: bottom - y }
      expect not panels.any(panel => panel.overlaps(around))
    }
  }
}

test "the tally and the town outlast a lost GPU" {
  set_time_limit(12m)
  var visit = Visit()
  visit.wait_until(moments.winter + 1.0)
  visit.tab.click("Pause")
  visit.tab.lose_gpu(missing_for: 1s)
  wait(3s)
  expect_tally(visit, "Winter, year 21")
  visit.look()
  expect visit.has_hue(vec2(map.river_x(26), 26), shading.srgb(0x4f7fb0))
}

test "a second finger turns a drag into a pinch, which ties nothing" {
  set_time_limit(12m)
  var visit = Visit()
  (a, b) = strangers(visit)
  (x, y) = visit.camera.to_window(visit.twin.layout.houses[a].middle())
  (far_x, far_y) = visit.camera.to_window(visit.twin.layout.houses[b].middle())
  for finger_count in [2, 1] {
    visit.tab.finger_down(css("canvas"), x, y)
    visit.tab.finger_move(css("canvas"), far_x, far_y)
    if finger_count == 2 { visit.tab.finger_down(css("canvas"), x, y, finger: 2) }
    for finger in 1..=finger_count { visit.tab.finger_up(finger) }
    expect visit.tab.has_text(role(:status), "1 new tie") == (finger_count == 1)
  }
}

test "two houses can be tied with only a keyboard" {
  set_time_limit(12m)
  var visit = Visit()
  (a, b) = strangers(visit)
  visit.tab.focus("Tie")
  visit.tab_to_town()
  visit.steer_to(visit.twin.layout.houses[a].middle())
  visit.tab.press("space")
  visit.steer_to(visit.twin.layout.houses[b].middle())
  visit.tab.press("space")
  clothed = visit.twin.tie(a, b) else 0
  expect visit.tab.texts(role(:status)) == ["1 new tie, and {clothed} more children get coats."]
}

// Strokes across the town with each tool, then touches a coat, and returns what the panels said.
fn try_everything(by_keyboard: Bool) -> List<Text> {
  var visit = Visit(), said = List<Text>()
  (a, b) = strangers(visit)
  (from, to) = (visit.twin.layout.houses[a].middle(), visit.twin.layout.houses[b].middle())

  // The arrows do Move's job.
  for tool in Tool.all.filter(one => one != :move) {
    visit.tab.press_in(tool.title, "enter")
    if by_keyboard {
      visit.tab_to_town()
      for end in [from, to] {
        visit.steer_to(end)
        visit.tab.press("space")
      }
    } else {
      // The needle goes across and then down, so the pointer does too.
      visit.point_at(from)
      visit.tab.pointer_down()
      for at in [vec2(to.x, from.y), to] { visit.point_at(at) }
      visit.tab.pointer_up()
    }

    expect visit.tab.count(css(".news")) == 1
    said.append(visit.tab.texts(css(".news, .tally dd")))
  }

  worn = visit.twin.town.coats.find_where(
    coat => coat.place is :worn(child)
      and visit.can_reach(visit.twin.stage.children[child].trip.to.at)
  ) else panic("nobody in view has a coat")
  if by_keyboard {
    visit.steer_to(visit.twin.stage.coats[worn].to.at)
    visit.tab.press("enter")
  } else {
    visit.touch(visit.twin.stage.coats[worn].to.at)
  }

  expect visit.tab.count(css(".story")) == 1
  said + visit.tab.texts(css(".story"))
}

test "the keyboard does just what the pointer does, with every tool and to a coat" {
  set_time_limit(12m)
  expect try_everything(false) == try_everything(true)
}

test "the needle stays in the window, and drops its yarn at Escape or when Tab leaves the town" {
  set_time_limit(12m)
  visit = Visit()
  expect visit.tab.count(css(".needle")) == 0
  visit.tab.focus("Tie")
  visit.tab_to_town()
  visit.steer_to(visit.twin.layout.houses[strangers(visit).0].middle())
  for key in ["escape", "tab"] {
    visit.tab.press("space")
    expect visit.tab.has_text(role(:status), "Each heart")
    visit.tab.press(key)
    expect not visit.tab.has_text(role(:status), "Each heart")
  }

  expect visit.tab.count(css(".needle")) == 0
  visit.tab_to_town()
  visit.steer_to(visit.camera.to_town(550.0, -60.0))
  visit.tab.press("shift+down")
  ring = visit.tab.bounding_box(css(".needle"))
  expect ring.y + ring.height / 2.0 == 3.0
}

test "each of the farthest-traveled coat's nine trips has a thread of its own" {
  set_time_limit(12m)
  var visit = Visit()
  visit.toggle_pause()
  visit.tab.click("Farthest-traveled coat")
  visit.bring_journey_into_view(1059)
  visit.look()
  window_pixel = visit.camera.window_pixel()
  trips = spotlight.fanned_out(journey.strands(visit.twin, 1059), window_pixel)[..9].list()
  expect journey.houses(visit.twin, 1059).size == 10
  for trip in trips {
    expect visit.color(trip.point(0.5)).r > 245
    beside = Strand { ..trip, slack: trip.slack + 8 * window_pixel }
    expect visit.color(beside.point(0.5)).r < 200
  }
}

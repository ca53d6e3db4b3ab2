import random
import test_tabs { BoundingBox, css, wait }
import ../helpers/meddling
import ../helpers/moments
import ../helpers/pointing { drag_between }
import ../helpers/towns { real_fate }
import ../helpers/visits { Visit, desktop, paused_at }
import ../journey
import ../outlook
import ../story { Story }
import ../world { World }

with test_tabs

// Where each house is in the window. It lights up a journey, whose markers give away where the
// camera is before it has had a frame to move.
fn find_houses(visit: Visit) -> List<BoundingBox> {
  if visit.tab.count(css(".story")) == 0 { visit.tab.click("Farthest-traveled coat") }
  knots =
    Story(visit.twin, journey.farthest_traveled(visit.twin) else never).markers.map(one => one.at)
  markers = visit.tab.bounding_boxes(css(".marker"))
    .map(box => (box.x + box.width / 2.0, box.y + box.height * 0.7))
  scale = (markers[3].1 - markers[0].1) / F64(knots[3].y - knots[0].y)
  visit.twin.layout.houses.map(house => BoundingBox {
    x: markers[0].0 + F64(house.at.x - house.half_width - 1 - knots[0].x) * scale,
    y: markers[0].1 + F64(house.knot().y - 1 - knots[0].y) * scale,
    width: F64(house.half_width * 2 + 2) * scale,
    height: F64(house.wall_height + house.roof_height + 2) * scale,
  })
}

fn expect_whole_town(visit: Visit, width: Int, height: Int) {
  visit.tab.resize(width, height)
  wait(250ms)
  visit.tab.click("Whole town")
  wait(2.5s)
  panels = visit.tab.bounding_boxes(css(".tally, .story, .toolbar p, .buttons"))
  expect panels.size >= 3
  for house in find_houses(visit) {
    expect 0.0 < house.x < F64(width) - house.width and 0.0 < house.y < F64(height) - house.height
    expect not panels.any(panel => panel.overlaps(house))
  }
}

test "Whole town leaves no house under the tally, the line of help or the toolbar" {
  set_time_limit(12m)
  (width, height) = each((1280, 760), (390, 760))
  visit = Visit()
  expect_whole_town(visit, width, height)

  // It doesn't get there by making the town tiny.
  across = find_houses(visit).map(house => house.x)
  expect (across.max() else never) - (across.min() else never) > F64(width) * 0.6
}

test "in any window, Whole town brings every house clear of the panels, with a card or without" {
  set_time_limit(12m)
  visit = Visit()
  visit.tab.click("Pause")
  for (width, height) in visits.windows {
    // The first leaves a card open for the second.
    for _ in 0..2 { expect_whole_town(visit, width, height) }
    visit.tab.click("Close")
  }
}

test "in any window, Whole town also clears the followed coat's button, card and longer help" {
  set_time_limit(30m)
  var visit = Visit()
  visit.toggle_pause()
  visit.follow(1663)
  for (width, height) in visits.windows {
    visit.resize(width, height)
    for button in ["Close", "Followed coat"] {
      visit.tab.click(button)
      visit.show_whole_town()
      panels = visit.tab.bounding_boxes(css(".tally, .story, .toolbar p, .buttons"))
      for house in visit.twin.layout.houses {
        (x, y) = visit.camera.to_window(house.knot())
        (_, doorstep) = visit.camera.to_window(house.at)
        expect not panels.any(panel => panel.overlaps(BoundingBox {
          x,
          y,
          width: 1.0,
          height: doorstep - y,
        }))
      }
    }
  }
}

// What should be said of the ties that were drawn since `replay`, going by what each really does.
fn true_words(world: World, take replay: World) -> Text {
  fresh = world.tied_at.keys()[replay.tied_at.size..].list()
  var clothed = 0, has_steered = false
  for (a, b) in fresh {
    before = real_fate(replay)
    more = replay.tie(a, b) else never
    clothed += more
    if more == 0 and real_fate(replay) != before { has_steered = true }
  }

  ties = if fresh.size == 1 { "1 new tie" } else { "{fresh.size} new ties" }
  if has_steered { return "{ties}, and the followed coat changes course." }
  match clothed {
    0 => "{ties}. Nothing fits just now, but children grow."
    1 => "{ties}, and 1 more child gets a coat."
    else => "{ties}, and {clothed} more children get coats."
  }
}

test "what's said of a tie or a weave agrees with what really becomes of the followed coat" {
  set_time_limit(12m)
  var rng = random.new(1), steered = Map<Tool, Int>()
  start = meddling.meddled_town(600, moments.letters_are_out, edit rng)
  for turn in 0..120 {
    var world = copy start
    meddling.hold_back_a_returning_coat(edit world, edit rng)
    coat = world.followed() else never
    :attic(home) = copy world.town.coats[coat].place else never
    world.set_onward_only(rng.chance(0.7))

    // Most ties change nothing, so these go to the old house that it was bound for, or to a
    // signpost.
    back = world.town.children[start.offers.find(coat) else never].home
    for cousin in copy world.ties.kin[home] {
      if rng.chance(0.7) { world.snip(home, cousin) }
    }

    goals = if turn % 3 == 0 { [back].list() } else { (outlook.of(world) else never).signposts }
    houses = world.layout.houses
    goal = goals.min_by(id => world.layout.meters_between(home, id)) else continue
    (from, to) = (houses[home].middle(), houses[goal].middle())
    (tool, before) = (if turn % 2 == 0 { Tool.tie } else { Tool.weave }, copy world)
    outcome = drag_between(edit world, tool, from, to)
    if outcome.tied == 0 { continue }
    expect describe(outcome) == true_words(world, before)
    if describe(outcome).contains("course") { steered.get_or_insert(tool, 0) += 1 }
  }

  expect steered.size == 2 and steered.all((_, count) => count > 3)
}

fn line_of_help(visit: Visit) -> List<Text> { visit.tab.texts(css(".toolbar p")) }

test "the line of help tells of the signposts, and of the blue dots only when there are none" {
  set_time_limit(12m)
  signposts = "A tie from the followed coat's house to a signpost sends it there."
  var visit = paused_at(moments.opening, window: desktop)
  visit.follow(1663)
  at_first = line_of_help(visit)
  expect at_first == ["Drag from one house to another to tie them. {signposts}"]

  house = visit.twin.layout.houses[100].middle()
  visit.point_at(house)
  visit.tab.pointer_down()
  visit.point_at(visit.twin.layout.houses[102].middle())
  expect line_of_help(visit) == ["Each heart is a child that the tie would clothe. {signposts}"]
  visit.point_at(house)
  visit.tab.pointer_up()
  visit.tab.click("Snip")
  expect line_of_help(visit) == ["Drag across the yarn to cut it. {signposts}"]

  for button in ["Tie", "Close"] { visit.tab.click(button) }
  visit.show_whole_town()
  expect line_of_help(visit) == at_first

  for button in ["Followed coat", "Stop following", "Close"] { visit.tab.click(button) }
  visit.twin.stop_following()
  visit.show_whole_town()
  expect line_of_help(visit) == [
    "Drag from one house to another to make them cousins. Touch any coat to see its journey. Blue dots are children with no coat.",
  ]
}

test "news comes before any help but the hearts', and the needle's help before the tool's" {
  with_news = Situation {
    tool: :tie,
    outcome: Outcome { snipped: 2 },
    has_needle: true,
    shows_hearts: false,
    shows_signposts: true,
    shows_blue_dots: true,
  }

  expect with_news.lead() == "2 ties snipped." and not with_news.tells_of_signposts()
  expect not Situation { ..with_news, shows_signposts: false }.tells_of_blue_dots()
  for (situation, lead) in [
    (Situation { ..with_news, shows_hearts: true }, "Each heart is a child"),
    (Situation { ..with_news, outcome: none }, "Shift and the arrows move the needle."),
  ] {
    expect situation.lead().starts_with(lead) and situation.tells_of_signposts()
  }
}

test "a tie's news stays for five seconds of its own, though another's came just before" {
  set_time_limit(12m)
  var visit = paused_at(moments.opening, window: desktop)
  visit.tie(100, 6)
  expect line_of_help(visit) == ["1 new tie, and 3 more children get coats."]
  wait(3s)
  visit.tie(125, 123)
  wait(4s)
  expect line_of_help(visit) == ["1 new tie, and 1 more child gets a coat."]
  wait(2s)
  expect line_of_help(visit) == [Tool.tie.help]
}

// Follows coats on the page.
import shading { Vec2, vec2 }
import test_tabs { BoundingBox, css, role, wait }
import ./draw/signposts
import ./draw/ribbon
import ./helpers/moments
import ./helpers/visits { Visit, desktop, paused_at, phone }
import ./outlook
import ./skipping
import ./stage
import ./story { Story }

with test_tabs

fn forecast(visit: Visit) -> List<Text> { visit.tab.texts(css(".forecast")) }

fn card_buttons(visit: Visit) -> List<Text> { visit.tab.texts(css(".story footer button")) }

// The houses that have a signpost's green on their roofs.
fn signposts_in_view(visit: Visit) -> List<Size> {
  var found = List<Size>()
  for id, house in visit.twin.layout.houses {
    if visit.is_in_window(house.knot()) and visit.has_color(house.knot(), signposts.green) {
      found.push(id)
    }
  }

  found
}

// Whether most of a rosette shows, where this coat's would be.
fn has_ribbon(visit: Visit, coat: Size) -> Bool {
  window_pixel = visit.camera.window_pixel()
  middle = ribbon.on(coat, visit.twin, window_pixel).at
  ring =
    List.filled_by(12, hour => middle + shading.direction(F32(hour) * 0.524) * (window_pixel * 7.5))
  ring.count(at => visit.has_color(at, ribbon.violet)) > 8
}

// Presses the button, and expects the town to be paused with the journey in view.
fn skip_ahead(edit visit: Visit, coat: Size) {
  visit.tab.press_in("Skip ahead", "enter")
  skipping.skip_ahead(edit visit.twin, coat)
  visit.is_paused = true
  visit.bring_journey_into_view(coat)
  expect visit.tab.attribute("Pause", "aria-pressed") == "true"
  markers = Story(visit.twin, coat).markers
  for at, box in visit.tab.bounding_boxes(css(".marker")) {
    (x, _) = visit.camera.to_window(markers[at].at)
    expect (box.x + box.width / 2.0 - x).abs() < 1.0 and visit.is_in_window(markers[at].at)
  }
}

test "a coat that nobody near needs is followed, sent on its way by a tie, and skipped ahead" {
  set_time_limit(12m)
  var visit = paused_at(moments.opening)
  visit.follow(1663)
  expect forecast(visit) == ["Nobody in reach needs it."]
  expect visit.tab.has_text(role(:status), "signpost")
  visit.tie(100, 161)
  expect visit.tab.texts(role(:status)) == ["1 new tie, and 1 more child gets a coat."]
  expect visit.tab.texts(css(".ending")) == ["Now it's on its way to Suki Hawby."]
  expect forecast(visit).is_empty()
  visit.look()
  expect signposts_in_view(visit).is_empty()
  visit.settle()
  expect not visit.tab.has_text(role(:status), "signpost")

  visit.toggle_pause()
  skip_ahead(edit visit, 1663)
  expect visit.tab.texts(css(".date")) == ["Autumn, year 24"]
  expect visit.tab.texts(css(".ending")) == ["Now it's waiting in the Hawbys' attic."]
  expect visit.tab.texts(css(".story li")).last() == "Suki Hawby year 21"
  expect visit.tab.has_text(css(".totals"), " 1.8 km")
  expect card_buttons(visit) == ["Stop following", "Skip ahead"] and forecast(visit).size == 1
  visit.look()
  expect has_ribbon(visit, 1663)
}

test "Skip ahead pauses a town that's hurried, which hurries on once it's unpaused" {
  set_time_limit(12m)
  var visit = paused_at(moments.opening, window: desktop)
  visit.follow(1663)
  for button in ["Hurry", "Skip ahead"] { visit.tab.click(button) }
  expect visit.tab.texts(css(".date")) == ["Autumn, year 22"]
  for button in ["Pause", "Hurry"] { expect visit.tab.attribute(button, "aria-pressed") == "true" }
  visit.tab.click("Pause")
  wait(5s)
  expect visit.tab.texts(css(".date")) == ["Winter, year 22"]
}

test "a coat that's skipped into the quilt has no ribbon, and no buttons" {
  set_time_limit(12m)
  var visit = paused_at(moments.opening)
  visit.tab.click("Farthest-traveled coat")
  visit.bring_journey_into_view(1059)
  visit.tab.press_in("Follow", "enter")
  visit.twin.follow(1059)
  visit.look()
  expect has_ribbon(visit, 1059) and signposts_in_view(visit).is_empty()

  skip_ahead(edit visit, 1059)
  expect visit.tab.texts(css(".date")) == ["Autumn, year 23"]
  expect visit.tab.has_text(css(".ending"), "of the quilt") and card_buttons(visit).is_empty()
  expect visit.tab.is_focused(css(".story")) and not visit.tab.is_visible("Followed coat")
  visit.look()
  expect not has_ribbon(visit, 1059)
}

test "the card names who'll get the coat before the letters go out, and keeps up with a tie" {
  set_time_limit(12m)
  var visit = paused_at(moments.autumn - 0.25)
  visit.follow(175)
  expect forecast(visit).is_empty()
  visit.toggle_pause()
  visit.next_frame()
  visit.toggle_pause()
  expect forecast(visit) == ["As things stand, Malik Mossley will get it."]
  visit.tie(12, 11)
  expect forecast(visit) == ["As things stand, Nadia Marling will get it."]
  visit.tab.click("Stop following")
  expect forecast(visit).is_empty()
}

test "one coat is followed at a time, and the tally's button reopens its card" {
  set_time_limit(12m)
  var visit = paused_at(moments.opening)
  expect not visit.tab.is_visible("Followed coat")
  visit.follow(1663)
  first = visit.tab.texts(css(".story"))
  visit.touch_coat(891)
  expect card_buttons(visit) == ["Follow"] and forecast(visit).is_empty()
  visit.tab.click("Followed coat")
  expect visit.tab.texts(css(".story")) == first
  visit.bring_journey_into_view(1663)

  visit.follow(891)
  second = visit.tab.texts(css(".story"))
  visit.tab.click("Close")
  visit.tab.press_in("Followed coat", "enter")
  expect visit.tab.texts(css(".story")) == second and second != first

  // The button keeps the focus as its label changes.
  visit.tab.press_in("Stop following", "enter")
  expect visit.tab.is_focused("Follow") and not visit.tab.is_visible("Followed coat")
}

test "a coat in the quilt can't be followed" {
  set_time_limit(12m)
  var visit = paused_at(moments.opening)
  visit.touch_coat(visit.twin.town.quilt[0])
  expect visit.tab.has_text(css(".ending"), "square 1 of the quilt")
  expect card_buttons(visit).is_empty()
}

test "the ribbon and just the right signposts show across the whole town, with a card or without" {
  set_time_limit(30m)
  (width, height) = each((1280, 760), (390, 760))
  var visit = paused_at(moments.opening)
  visit.follow(1663)
  roofs = (outlook.of(visit.twin) else never).signposts
  visit.resize(width, height)
  visit.tab.click("Close")
  visit.show_whole_town()
  visit.look()
  expect has_ribbon(visit, 1663) and signposts_in_view(visit) == roofs

  visit.tab.click("Followed coat")
  visit.bring_journey_into_view(1663)
  visit.look()
  expect has_ribbon(visit, 1663)
  expect signposts_in_view(visit)
    == roofs.filter(house => visit.is_in_window(visit.twin.layout.houses[house].knot()))

  // The roof's marker leaves the rosette in sight.
  (x, y) = visit.camera.to_window(ribbon.on(1663, visit.twin, visit.camera.window_pixel()).at)
  rosette = BoundingBox { x: x - 8.0, y: y - 8.0, width: 16.0, height: 16.0 }
  expect not visit.tab.bounding_box(css(".marker")).overlaps(rosette)
}

test "only the coat that's followed has a ribbon" {
  set_time_limit(30m)
  var visit = paused_at(moments.opening)
  visit.follow(1663)
  visit.look()
  expect has_ribbon(visit, 1663) and not has_ribbon(visit, 891)
  visit.follow(891)
  visit.look()
  expect has_ribbon(visit, 891) and not has_ribbon(visit, 1663)
  visit.tab.click("Stop following")
  visit.look()
  expect not has_ribbon(visit, 891) and signposts_in_view(visit).is_empty()
}

test "a wearer's number stands on top of a signpost on the same roof" {
  set_time_limit(12m)
  var visit = paused_at(moments.opening)
  visit.follow(209)
  roofs = (outlook.of(visit.twin) else never).signposts
  markers = Story(visit.twin, 209).markers
  expect markers.any(marker => roofs.has(marker.house))
  for at, box in visit.tab.bounding_boxes(css(".marker")) {
    (_, peak) = visit.camera.to_window(markers[at].at)
    expect (box.y + box.height < peak - 4.0) == roofs.has(markers[at].house)
  }
}

// ## Onward only

fn is_switch_on(visit: Visit) -> Bool { visit.tab.is_checked("Onward only") }

// Coat 1663 has been sent across town and outgrown, and its switch keeps it from coming back.
fn waiting_at_the_hawbys() -> Visit {
  var visit = paused_at(moments.opening)
  visit.follow(1663)
  visit.tie(100, 161)
  skip_ahead(edit visit, 1663)
  expect forecast(visit) == ["As things stand, Noor Mossgate will get it."]
  expect not is_switch_on(visit)
  before = visit.tab.bounding_box(css(".story label"))
  visit.turn_switch()
  expect forecast(visit) == ["It's waiting for a new house."]
  expect (visit.tab.bounding_box(css(".story label")).y - before.y).abs() < 1.0
  visit
}

test "a coat waits for a new house through the winter, and its switch stays on through a skip" {
  set_time_limit(30m)
  var visit = waiting_at_the_hawbys()
  visit.show_whole_town()
  visit.look()
  expect signposts_in_view(visit).size == 215

  visit.run_until(moments.next_winter + moments.years(2) + 7.0)
  expect visit.tab.texts(css(".date")) == ["Winter, year 24"] and is_switch_on(visit)
  expect visit.tab.texts(css(".ending")) == ["Now it's waiting in the Hawbys' attic."]
  expect forecast(visit) == ["Nobody in reach needs it."]
  skip_ahead(edit visit, 1663)
  expect visit.tab.texts(css(".date")) == ["Autumn, year 25"] and is_switch_on(visit)
}

test "a tie where Skip ahead pauses is in time for the letters, and takes a waiting coat onward" {
  set_time_limit(12m)
  var visit = waiting_at_the_hawbys()
  visit.tie(161, 426)
  expect visit.tab.texts(role(:status)) == ["1 new tie, in time for this autumn's letters."]
  expect forecast(visit) == ["As things stand, Malik Hazelley will get it."]
  visit.run_until(moments.next_winter + moments.years(2) + 7.0)
  expect visit.tab.texts(css(".ending")) == ["Now it's keeping Malik warm."]
  expect visit.tab.has_text(css(".totals"), " 4.0 km")
}

test "a tap on the switch chooses again at once, and it's off for the next coat that's followed" {
  set_time_limit(12m)
  var visit = Visit(has_touch_screen: true)
  visit.wait_until(moments.letters_are_out)
  visit.toggle_pause()
  visit.follow(683)
  visit.turn_switch()
  expect is_switch_on(visit) and forecast(visit) == ["As things stand, Edie Oakford will get it."]

  visit.follow(3954)
  visit.resize(390, 760)
  for is_on in [false, true, false] {
    expect is_switch_on(visit) == is_on
    expect forecast(visit) == [
      if is_on {
        "It's waiting for a new house."
      } else {
        "As things stand, Tariq Woolby will get it."
      },
    ]
    visit.tab.tap("Onward only")
  }

  expect is_switch_on(visit)
  visit.tab.click("Stop following")
  expect not visit.tab.is_visible("Onward only")
  visit.tab.click("Follow")
  expect not is_switch_on(visit)
}

fn expect_controls_in_view(visit: Visit) {
  card = visit.tab.bounding_box(css(".story"))
  parts = visit.tab.bounding_boxes(css(".forecast, .story label, .story footer button"))
  expect parts.size == 4 and card.y + card.height < visit.camera.height
  expect parts.all(part => card.y < part.y and part.y + part.height < card.y + card.height)
}

test "the switch is turned from the keyboard, outlasts its card, and is on no other coat's" {
  set_time_limit(12m)
  (width, height) = each((1280, 760), (390, 760))
  var visit = paused_at(moments.opening)
  visit.follow(1663)
  visit.resize(width, height)
  visit.tab.focus("Skip ahead")
  visit.tab.press("tab")
  visit.tab.press("space")
  expect is_switch_on(visit) and visit.tab.is_focused("Onward only")
  expect forecast(visit) == ["Nobody in reach needs it."]
  expect_controls_in_view(visit)

  visit.tab.click("Close")
  visit.tab.click("Followed coat")
  expect is_switch_on(visit)
  visit.bring_journey_into_view(1663)
  visit.touch_coat(891)
  expect card_buttons(visit) == ["Follow"] and not visit.tab.is_visible("Onward only")
}

const cannot_wait = "It can't wait, or a child would go cold."

test "a coat that can't wait says why while its switch is on, with nothing out of view" {
  set_time_limit(12m)
  var visit = paused_at(moments.letters_are_out, window: each(desktop, phone))
  visit.follow(1397)
  before = visit.tab.bounding_box(css(".story label"))
  visit.turn_switch()
  expect forecast(visit) == ["As things stand, Anya Oakford will get it. {cannot_wait}"]
  expect (visit.tab.bounding_box(css(".story label")).y - before.y).abs() < 1.0
  expect_controls_in_view(visit)
  visit.turn_switch()
  expect forecast(visit) == ["As things stand, Anya Oakford will get it."]
}

// ## What a tie is said to do

const changes_course = "1 new tie, and the followed coat changes course."

test "a tie that clothes no more, but steers the followed coat, says that it changes course" {
  set_time_limit(12m)
  (coat, is_on, from, to, after) = each(
    (3954, true, 430, 398, "As things stand, Zola Bramford will get it."),
    (175, false, 12, 3, "As things stand, Mei Cobcott will get it."),
    (175, true, 12, 8, "It's waiting for a new house."),
  )
  var visit = paused_at(moments.letters_are_out, window: desktop)
  visit.follow(coat)
  if is_on { visit.turn_switch() }
  expect forecast(visit) != [after]
  visit.tie(from, to)
  expect forecast(visit) == [after] and visit.tab.texts(role(:status)) == [changes_course]
}

test "a tie that leaves a coat that can't wait as it was still says that nothing fits" {
  set_time_limit(12m)
  var visit = paused_at(moments.letters_are_out, window: desktop)
  visit.follow(175)
  visit.turn_switch()
  told = "As things stand, Malik Mossley will get it. {cannot_wait}"
  expect forecast(visit) == [told]
  visit.tie(12, 11)
  expect forecast(visit) == [told]
  expect visit.tab.texts(role(:status)) == ["1 new tie. Nothing fits just now, but children grow."]
}

// Lets the coats set off, and reads from the tally how many children have one or are sent one.
fn provided_for(edit visit: Visit) -> Int {
  visit.run_until(moments.coats_set_off + 0.5)
  counts = visit.tab.texts(css(".warm strong, .tally dd"))
  [worn, _, on_the_way, _] =
    counts.map(count => count.replace(",", "").to_int() else never) else never
  worn + on_the_way
}

test "a weave that steers the followed coat says so, though it also clothes two more" {
  set_time_limit(12m)
  var visit = paused_at(moments.letters_are_out, window: desktop)
  before = visit.twin.provided_for()
  visit.follow(3)
  expect forecast(visit) == ["As things stand, Finn Cobcott will get it."]
  visit.tab.click("Weave")
  visit.drag(visit.twin.layout.houses[3].middle(), visit.twin.layout.houses[0].middle())
  expect visit.tab.texts(role(:status)) == ["3 new ties, and the followed coat changes course."]
  expect forecast(visit) == ["As things stand, Suki Bramcombe will get it."]
  expect provided_for(edit visit) == before + 2
}

test "a snip leaves a waiting coat with nobody who needs it, and costs no child a letter" {
  set_time_limit(12m)
  var visit = paused_at(moments.letters_are_out, window: desktop)
  visit.follow(3954)
  visit.turn_switch()
  expect forecast(visit) == ["It's waiting for a new house."]
  visit.tab.click("Snip")
  middle = stage.strand_between(visit.twin.layout, 430, 460).point(0.5)
  visit.drag(middle - vec2(1, 1), middle + vec2(1, 1))
  expect visit.tab.texts(role(:status)) == ["1 tie snipped."]
  expect forecast(visit) == ["Nobody in reach needs it."]
  expect provided_for(edit visit) == 1447
  expect visit.tab.texts(css(".happening")) == ["The coats set off, after 23 reshuffled offers."]
}

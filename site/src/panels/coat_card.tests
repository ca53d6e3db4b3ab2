import test_tabs { BoundingBox, BrowserTab, becomes_true, css }
import ../helpers/moments
import ../helpers/visits { Visit, paused_at }

with test_tabs

// The card's stitched border is this far inside its edge.
const border = 6.0

fn is_inside(inner: BoundingBox, outer: BoundingBox, margin: F64) -> Bool {
  outer.x + margin <= inner.x
    and outer.y + margin <= inner.y
    and inner.x + inner.width <= outer.x + outer.width - margin
    and inner.y + inner.height <= outer.y + outer.height - margin
}

test "on a phone, a long card says where its coat is now without being scrolled" {
  set_time_limit(12m)
  var visit = Visit()
  visit.tab.resize(390, 760)
  visit.wait_until(moments.winter + 0.5)
  visit.tab.click("Pause")
  visit.tab.click("Farthest-traveled coat")
  expect visit.tab.count(css(".story li")) == 11
  expect visit.tab.texts(css(".marker")) == ["1, 3", "2, 4, 10", "5, 9, 11", "6, 7, 8"]
  ending = visit.tab.bounding_box(css(".ending", text: "Now it's keeping Sana warm."))
  expect is_inside(ending, visit.tab.bounding_box(css(".story")), border)
}

// Scrolls down the card a little at a time, until each of its lines has been wholly in view.
fn expect_to_read_it_all(tab: BrowserTab) {
  (card, lines) = (tab.bounding_box(css(".story")), css(".story section :is(li, p):not(.ending)"))
  var seen = Set<Size>()
  tab.scroll_by(css(".ending"), 0.0, -9999.0)
  for _ in 0..150 {
    parts = tab.bounding_boxes(css(".story > *, .story :is(h2, button, .ending)"))
    expect parts.all(part => is_inside(part, card, border))
    (covers, scroller) = (
      tab.bounding_boxes(css(".story :is(h2, .ending, button, label)")),
      tab.bounding_box(css(".story section")),
    )
    for at, line in tab.bounding_boxes(lines) {
      if is_inside(line, scroller, -1.0) and not covers.any(cover => cover.overlaps(line)) {
        seen.add(at)
      }
    }

    if seen.size == tab.count(lines) { return }
    tab.scroll_by(css(".ending"), 0.0, 4.0)
  }

  panic("only {seen.size} lines of a card that's {card.width} by {card.height} could be read")
}

test "in any window, all of a card can be read inside its border, and its two ends stay in view" {
  set_time_limit(30m)
  visit = Visit()
  town = visit.twin.town
  stranded = town.coats.find_where(
    coat => coat.place is :worn(child)
      and visit.twin.ties.kin[town.children[child].home].is_empty()
      and visit.can_reach(visit.twin.stage.children[child].trip.to.at)
  ) else panic("no coat in view is stranded")
  visit.tab.click("Pause")
  if each(true, false) {
    visit.tab.click("Farthest-traveled coat")
  } else {
    visit.touch(visit.twin.stage.coats[stranded].to.at)
    expect visit.tab.count(css(".advice")) == 1
  }

  for (width, height) in visits.windows {
    visit.tab.resize(width, height)
    expect_to_read_it_all(visit.tab)
  }
}

test "in any window, a followed coat's card keeps its forecast, buttons and switch in view" {
  set_time_limit(30m)

  // A touch screen has larger text and buttons, and is given the longer forecasts.
  (has_touch_screen, moment, coat, is_on, forecast) = each(
    (false, moments.opening, 1663, false, "Nobody in reach needs it."),
    (true, moments.autumn, 3763, false, "As things stand, Nadia Penton will get it."),
    (
      true,
      moments.letters_are_out,
      175,
      true,
      "As things stand, Malik Mossley will get it. It can't wait, or a child would go cold.",
    ),
  )
  var visit = Visit(has_touch_screen: has_touch_screen)
  visit.wait_until(moment)
  visit.toggle_pause()
  visit.follow(coat)
  if is_on { visit.turn_switch() }
  for (width, height) in visits.windows {
    visit.tab.resize(width, height)
    expect visit.tab.is_visible(forecast)
    switch = visit.tab.bounding_box(css(".story label"))
    others = visit.tab.bounding_boxes(css(".story :is(h2, section, button, .forecast)"))
    expect switch.height >= 24.0 and not others.any(part => part.overlaps(switch))
    expect_to_read_it_all(visit.tab)
    toolbar = visit.tab.bounding_boxes(css(".toolbar p, .buttons"))
    expect not toolbar.any(part => part.overlaps(visit.tab.bounding_box(css(".story"))))
  }
}

test "in any window, the switch stays under the pointer as the forecast gains its reason" {
  set_time_limit(30m)
  var visit = paused_at(moments.letters_are_out)

  // This coat's card is as short as any, and the coat can't wait.
  visit.follow(4044)
  for (width, height) in visits.windows {
    visit.tab.resize(width, height)
    before = visit.tab.bounding_box(css(".story label"))
    visit.turn_switch()
    expect visit.tab.has_text(css(".forecast"), "It can't wait")
    expect (visit.tab.bounding_box(css(".story label")).y - before.y).abs() < 1.0
    visit.turn_switch()
  }
}

test "a card says that there's more just while there's more to scroll down to" {
  set_time_limit(12m)
  tab = Visit().tab
  tab.click("Pause")
  tab.click("Farthest-traveled coat")
  expect not tab.is_visible(css(".more"))
  tab.resize(390, 760)
  expect becomes_true(5s, () => tab.is_visible(css(".more")))
  expect is_inside(tab.bounding_box(css(".more")), tab.bounding_box(css(".story")), border)
  for (down, has_more) in [(9999.0, false), (-30.0, true)] {
    tab.scroll_by(css(".ending"), 0.0, down)
    expect becomes_true(5s, () => tab.is_visible(css(".more")) == has_more)
  }

  tab.resize(1280, 760)
  expect becomes_true(5s, () => not tab.is_visible(css(".more")))
}

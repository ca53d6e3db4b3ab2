// Follows coats on the page.
import test_tabs { css, role }
import ./looking { Visit }

with test_tabs

// The page, paused this long after it opens.
fn paused_at(seconds: F64) -> Visit {
  var visit = Visit()
  while visit.twin.clock < 24.5 + seconds { visit.next_frame() }
  visit.toggle_pause()
  visit
}

fn forecast(visit: Visit) -> List<Text> { visit.tab.texts(css(".forecast")) }

fn card_buttons(visit: Visit) -> List<Text> { visit.tab.texts(css(".story footer button")) }

test "a coat that nobody near needs is followed, and a tie sends it on its way" {
  set_time_limit(12m)
  var visit = paused_at(0.0)
  visit.follow(1663)
  expect forecast(visit) == ["Nobody in reach needs it."]
  visit.tie(100, 161)
  expect visit.tab.texts(role(:status)) == ["1 new tie, and 1 more child gets a coat."]
  expect visit.tab.texts(css(".ending")) == ["Now it's on its way to Suki Hawby."]
  expect forecast(visit).is_empty()
}

test "the card names who'll get the coat before the letters go out, and keeps up with a tie" {
  set_time_limit(12m)
  var visit = paused_at(34.25)
  visit.follow(175)
  expect forecast(visit).is_empty()
  visit.toggle_pause()
  visit.next_frame()
  visit.toggle_pause()
  expect forecast(visit) == ["As things stand, Malik Mossley will get it."]
  visit.tie(12, 11)
  expect forecast(visit) == ["As things stand, Nadia Marling will get it."]
  visit.tab.click("Stop following")
  expect forecast(visit).is_empty()
}

test "one coat is followed at a time, and the tally's button reopens its card" {
  set_time_limit(12m)
  var visit = paused_at(0.0)
  expect not visit.tab.is_visible("Followed coat")
  visit.follow(1663)
  first = visit.tab.texts(css(".story"))
  visit.touch_coat(891)
  expect card_buttons(visit) == ["Follow"] and forecast(visit).is_empty()
  visit.tab.click("Followed coat")
  expect visit.tab.texts(css(".story")) == first
  visit.bring_journey_into_view(1663)

  visit.follow(891)
  second = visit.tab.texts(css(".story"))
  visit.tab.click("Close")
  visit.tab.press_in("Followed coat", "enter")
  expect visit.tab.texts(css(".story")) == second and second != first

  // The button keeps the focus as its label changes.
  visit.tab.press_in("Stop following", "enter")
  expect visit.tab.is_focused("Follow") and not visit.tab.is_visible("Followed coat")
}

test "a coat in the quilt can't be followed" {
  set_time_limit(12m)
  var visit = paused_at(0.0)
  visit.touch_coat(visit.twin.town.quilt[0])
  expect visit.tab.has_text(css(".ending"), "square 1 of the quilt")
  expect card_buttons(visit).is_empty()
}

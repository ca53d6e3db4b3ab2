// Aims at what's drawn over the town: hearts, signposts, the hoop and the ribbon.
import shading { Vec2, vec2 }
import test_tabs { css, role }
import ./draw/yarn
import ./looking { Visit, paused_at }
import ./prospects
import ./stage

with test_tabs

const desktop = (1280, 760)

fn status(visit: Visit) -> List<Text> { visit.tab.texts(role(:status)) }

fn middle_of(house: Size, visit: Visit) -> Vec2 { visit.twin.layout.houses[house].middle() }

// The page doesn't list its ties, but it has no news of one that's drawn again. If the houses
// weren't tied, this ties them.
fn were_tied(a: Size, b: Size, edit visit: Visit) -> Bool {
  if visit.tab.count(css(".story")) == 1 { visit.tab.click("Close") }
  if visit.twin.followed is not none {
    for button in ["Followed coat", "Stop following", "Close"] { visit.tab.click(button) }
  }

  visit.tab.click("Tie")
  visit.tie(a, b)
  visit.tab.count(css(".news")) == 0
}

// The center of one of a roof's hearts, counting from the left.
fn heart(visit: Visit, held: Size, house: Size, rank: F32) -> Vec2 {
  count = F32(prospects.gains(visit.twin, held)[house])
  visit.twin.layout.houses[house].knot() + vec2(rank * 2 - (count - 1), -1.9)
}

test "yarn on the middle heart over 123 ends on that roof, and ties it and not the house behind" {
  set_time_limit(12m)
  var visit = paused_at(0.0, window: desktop)
  visit.show_whole_town()
  visit.point_at(middle_of(100, visit))
  visit.tab.pointer_down()
  visit.point_at(heart(visit, 100, 123, 1))
  visit.look()
  for (house, has_yarn) in [(123, true), (93, false)] {
    strand = stage.strand_between(visit.twin.layout, 100, house)
    reds =
      List.filled_by(100, k => strand.point(F32(k) / 100)).count(at => visit.has_hue(at, yarn.red))
    expect (reds > 70) == has_yarn
  }

  visit.tab.pointer_up()
  expect status(visit) == ["1 new tie, and 3 more children get coats."]
  expect were_tied(100, 123, edit visit) and not were_tied(100, 93, edit visit)
}

test "yarn on the right-hand heart over 215 clothes the two children that it shows" {
  set_time_limit(12m)
  var visit = paused_at(0.0, window: desktop)
  visit.show_whole_town()
  visit.drag(middle_of(100, visit), heart(visit, 100, 215, 1))
  expect status(visit) == ["1 new tie, and 2 more children get coats."]
  expect were_tied(100, 215, edit visit)
}

test "close up, yarn on the one heart over 123 ties that house" {
  set_time_limit(12m)
  var visit = paused_at(0.0, window: desktop)
  visit.pan_to(middle_of(125, visit))
  visit.drag(middle_of(125, visit), heart(visit, 125, 123, 0))
  expect status(visit) == ["1 new tie, and 1 more child gets a coat."]
  expect were_tied(125, 123, edit visit)
}

import test_tabs { BoundingBox, css, wait }
import ../journey
import ../looking { Visit }
import ../story { Story }

with test_tabs

// Where each house is in the window. It lights up a journey, whose markers give away where the
// camera is before it has had a frame to move.
fn find_houses(visit: Visit) -> List<BoundingBox> {
  if visit.tab.count(css(".story")) == 0 { visit.tab.click("Farthest-traveled coat") }
  knots =
    Story(visit.twin, journey.farthest_traveled(visit.twin) else never).markers.map(one => one.at)
  pins = visit.tab.bounding_boxes(css(".marker"))
    .map(box => (box.x + box.width / 2.0, box.y + box.height * 0.7))
  scale = (pins[3].1 - pins[0].1) / F64(knots[3].y - knots[0].y)
  visit.twin.layout.houses.map(house => BoundingBox {
    x: pins[0].0 + F64(house.at.x - house.half_width - 1 - knots[0].x) * scale,
    y: pins[0].1 + F64(house.knot().y - 1 - knots[0].y) * scale,
    width: F64(house.half_width * 2 + 2) * scale,
    height: F64(house.wall_height + house.roof_height + 2) * scale,
  })
}

fn expect_whole_town(visit: Visit, width: Int, height: Int) {
  visit.tab.resize(width, height)
  wait(250ms)
  visit.tab.click("Whole town")
  wait(2.5s)
  panels = visit.tab.bounding_boxes(css(".tally, .story, .toolbar p, .buttons"))
  expect panels.size >= 3
  for house in find_houses(visit) {
    expect 0.0 < house.x < F64(width) - house.width and 0.0 < house.y < F64(height) - house.height
    expect not panels.any(panel => panel.overlaps(house))
  }
}

test "Whole town leaves no house under the tally, the line of help or the toolbar" {
  set_time_limit(12m)
  (width, height) = each((1280, 760), (390, 760))
  visit = Visit()
  expect_whole_town(visit, width, height)

  // It doesn't get there by making the town tiny.
  across = find_houses(visit).map(house => house.x)
  expect (across.max() else never) - (across.min() else never) > F64(width) * 0.6
}

test "in any window, Whole town brings every house clear of the panels, with a card or without" {
  set_time_limit(12m)
  visit = Visit()
  visit.tab.click("Pause")
  for (width, height) in looking.windows {
    // The first leaves a card open for the second.
    for _ in 0..2 { expect_whole_town(visit, width, height) }
    visit.tab.click("Close")
  }
}

test "in any window, Whole town also clears the followed coat's button, card and longer help" {
  set_time_limit(30m)
  var visit = Visit()
  visit.toggle_pause()
  visit.follow(1663)
  for (width, height) in looking.windows {
    visit.resize(width, height)
    for button in ["Close", "Followed coat"] {
      visit.tab.click(button)
      visit.show_whole_town()
      panels = visit.tab.bounding_boxes(css(".tally, .story, .toolbar p, .buttons"))
      for house in visit.twin.layout.houses {
        (x, y) = visit.camera.to_window(house.knot())
        (_, doorstep) = visit.camera.to_window(house.at)
        expect not panels.any(panel => panel.overlaps(BoundingBox {
          x,
          y,
          width: 1.0,
          height: doorstep - y,
        }))
      }
    }
  }
}

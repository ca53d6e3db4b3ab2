import test_tabs { BoundingBox, css }
import ../looking { Visit }

with test_tabs

// The card's stitched border is this far inside its edge.
const border = 6.0

fn is_inside(inner: BoundingBox, outer: BoundingBox, margin: F64) -> Bool {
  outer.x + margin <= inner.x
    and outer.y + margin <= inner.y
    and inner.x + inner.width <= outer.x + outer.width - margin
    and inner.y + inner.height <= outer.y + outer.height - margin
}

test "on a phone, a long card says where its coat is now without being scrolled" {
  set_time_limit(12m)
  var visit = Visit()
  visit.tab.resize(390, 760)
  visit.wait_until(33.5)
  visit.tab.click("Pause")
  visit.tab.click("Farthest-traveled coat")
  expect visit.tab.count(css(".story li")) == 11
  expect visit.tab.texts(css(".marker")) == ["1, 3", "2, 4, 10", "5, 9, 11", "6, 7, 8"]
  ending = visit.tab.bounding_box(css(".ending", text: "Now it's keeping Sana warm."))
  expect is_inside(ending, visit.tab.bounding_box(css(".story")), border)
}

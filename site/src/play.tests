import test_tabs { css, role, wait }
import ./draw/dragging
import ./draw/yarn
import ./looking { Visit }
import ./prospects
import ./stage

with test_tabs

// Two houses that are far apart and have no ties, but could clothe several children between them.
fn strangers(visit: Visit) -> (Size, Size) {
  var found = List<Size>()
  for id, house in visit.twin.layout.houses {
    if visit.can_reach(house.middle()) and visit.twin.ties.kin[id].is_empty() { found.push(id) }
  }

  far = found.last_where(other => {
    var trial = copy visit.twin
    (trial.tie(found[0], other) else 0) > 1
  })

  (found[0], far else panic("no tie would help"))
}

test "a drag ties two houses with yarn and says how many it clothes, and the scissors cut it" {
  set_time_limit(3m)
  var visit = Visit()
  (a, b) = strangers(visit)
  strand = stage.strand_between(visit.twin.layout, a, b)
  points = List.filled_by(18, k => strand.point(F32(k + 1) / 20))
  on_yarn = points.first_where(at => visit.is_clear_of_yarn(at)) else panic("it's all tangled")
  visit.drag(visit.twin.layout.houses[a].middle(), visit.twin.layout.houses[b].middle())
  clothed = visit.twin.tie(a, b) else 0
  expect visit.tab.texts(role(:status)) == ["1 new tie, and {clothed} more children get coats."]
  visit.wait_until(27.0)
  visit.look()
  expect visit.has_hue(on_yarn, yarn.red)

  visit.tab.click("Snip")
  visit.drag(on_yarn - vec2(1, 0), on_yarn + vec2(1, 0))
  expect visit.tab.texts(role(:status)) == ["1 tie snipped."]
  visit.look()
  expect not visit.has_hue(on_yarn, yarn.red)
}

test "a drag shows its loose yarn, and hearts over just the houses that it would help" {
  set_time_limit(3m)
  var visit = Visit()
  (a, b) = strangers(visit)
  layout = copy visit.twin.layout
  visit.point_at(layout.houses[a].middle())
  visit.tab.pointer_down()
  visit.point_at(layout.houses[b].middle())
  visit.look()
  expect visit.has_hue(stage.strand_between(layout, a, b).point(0.6), yarn.red)
  for house, gain in prospects.gains(visit.twin, a) {
    over_roof = layout.houses[house].knot() - vec2(0, 1.8)
    if gain > 1 or not visit.is_clear_of_yarn(over_roof) { continue }
    expect visit.has_color(over_roof, dragging.pink) == (gain == 1)
  }
}

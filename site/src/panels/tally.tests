import test_tabs { BoundingBox, css, wait }
import ../helpers/visits { Visit }

with test_tabs

test "the chart has a caption, a scale and years" {
  set_time_limit(12m)
  visit = Visit()
  visit.tab.resize(1280, 760)
  for label in ["Share of children who were warm each winter", "100%", "year 1", "now"] {
    expect visit.tab.is_visible(label)
  }
}

fn middle(box: BoundingBox) -> F64 { box.x + box.width / 2.0 }

test "the chart's labels stay true and beside their bars, as the oldest winters drop off" {
  set_time_limit(12m)
  tab = Visit().tab
  tab.click("Hurry")
  for (seconds, year, first_year) in [(0, 21, 1), (33, 24, 1), (11, 25, 2)] {
    wait(1s * seconds)
    expect tab.texts(css(".date")) == ["Autumn, year {year}"]
    expect tab.texts(css(".chart span")) == ["100%", "year {first_year}", "now"]

    [full, first, now] = tab.bounding_boxes(css(".chart span")) else never
    bars = tab.bounding_boxes(css(".winters i"))
    expect bars.size == year - first_year + 1
    (last_winter, last) = (bars[bars.size - 2], bars[bars.size - 1])
    expect (full.y + full.height / 2.0 - tab.bounding_box(css(".winters")).y).abs() < 1.0
    expect first.x == bars[0].x and (middle(now) - middle(last)).abs() < 1.0
    expect last.x - last_winter.x - last_winter.width > last_winter.width
  }
}

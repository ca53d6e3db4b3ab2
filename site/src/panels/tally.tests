import test_tabs { css }
import ../looking { Visit }

with test_tabs

test "the chart has a caption, a scale and years" {
  set_time_limit(12m)
  visit = Visit()
  visit.tab.resize(1280, 760)
  for label in ["Share of children who were warm each winter", "100%", "year 1", "now"] {
    expect visit.tab.is_visible(label)
  }
}

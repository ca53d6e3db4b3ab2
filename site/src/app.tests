import shading { vec2 }
import test_tabs { css, open_tab, wait }
import ./looking { color, look, open_town }
import ./map

with test_tabs

fn is_water(seen: test_tabs.TestColor) -> Bool { seen.b > seen.r + 40 }

const in_river = vec2(map.river_x(26), 26)

test "a browser with no GPU is told what's missing" {
  expect open_tab("/").is_visible("This page needs WebGPU.")
}

test "the ground has a river and fields, which turn blue on a winter's evening" {
  tab = open_town()
  in_field = in_river + vec2(9, 0)
  look(tab)
  expect is_water(color(tab, in_river)) and color(tab, in_field).r > color(tab, in_field).b + 20
  wait(13s)
  look(tab)
  expect color(tab, in_field).b > color(tab, in_field).r + 20
}

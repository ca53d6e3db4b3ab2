import shading { vec2 }
import test_tabs { css, open_tab, wait }
import ./draw/houses
import ./draw/trees
import ./looking { color, difference, is_in_view, look, open_town }
import ./map
import ./play { seed }
import ./world { World }

with test_tabs

fn is_water(seen: test_tabs.TestColor) -> Bool { seen.b > seen.r + 40 }

const in_river = vec2(map.river_x(26), 26)

test "a browser with no GPU is told what's missing" {
  expect open_tab("/").is_visible("This page needs WebGPU.")
}

test "the ground has a river and fields, which turn blue on a winter's evening" {
  set_time_limit(3m)
  tab = open_town()
  in_field = in_river + vec2(9, 0)
  look(tab)
  expect is_water(color(tab, in_river)) and color(tab, in_field).r > color(tab, in_field).b + 20
  wait(13s)
  look(tab)
  expect color(tab, in_field).b > color(tab, in_field).r + 20
}

test "houses and trees stand where the map puts them" {
  set_time_limit(3m)
  tab = open_town()
  layout = World(seed).layout
  look(tab)
  for house in layout.houses.filter(one => is_in_view(one.at))[..3] {
    expect difference(color(tab, house.middle() + vec2(0, 0.5)), houses.wall_color(house)) < 25
    expect difference(color(tab, house.middle() - vec2(0, 2.3)), houses.attic) < 25
  }

  tree =
    layout.trees.first_where(one => is_in_view(one.at) and not one.is_fir) else panic("no tree")
  leaves = tree.at + vec2(0.08, -0.9) * tree.height
  expect difference(color(tab, leaves), trees.autumn_color(tree)) < 35
}

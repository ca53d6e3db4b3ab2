import ./helpers/moments
import ./helpers/towns { town_at }
import ./rules/child { Child }

expect distance(999) == "999 m" and distance(1260) == "1.3 km"

test "each kind of place has its sentence" {
  town = Town(1, 3, [Child { home: 2, name: 1, height: 900 }])
  expect whereabouts(:worn(0), town) == "Now it's keeping Amir warm."
  expect whereabouts(:attic(1), town) == "Now it's waiting in the Birchburys' attic."
  expect whereabouts(:on_the_way(1, 0), town) == "Now it's on its way to Amir Bramcombe."
  expect whereabouts(:quilt(999), town) == "Worn out, it's now square 1,000 of the quilt."
}

test "each wearer's number is on their own roof" {
  world = World(1)
  for id, coat in world.town.coats {
    for turn, stop in coat.journey {
      found =
        markers(world, id).filter(marker => marker.label.split_text(", ").list().has("{turn + 1}"))
      expect found.map(marker => marker.at) == [world.layout.houses[stop.house].knot()]
    }
  }
}

test "a coat is stranded until its house has a tie, unless it's in the quilt" {
  var world = World(1)
  expect world.town.quilt.all(id => not is_stranded(world, id))
  id = world.town.coats.find_where(
    coat => coat.place is :attic(house) and world.ties.kin[house].is_empty()
  ) else never
  expect Story(world, id).is_stranded
  _ = world.tie(world.town.coats[id].sewn_at, 0)
  expect not Story(world, id).is_stranded
}

test "a coat that has traveled is stranded by the ties of the house that it's in now" {
  var world = World(1)
  id = world.town.coats.find_where(
    coat => coat.place is :attic(house)
      and house != coat.sewn_at
      and not world.ties.has(house, coat.sewn_at)
  ) else never
  :attic(house) = copy world.town.coats[id].place else never
  expect not is_stranded(world, id)
  for cousin in copy world.ties.kin[house] { world.snip(house, cousin) }
  expect is_stranded(world, id)
}

test "a card tells the whole of one coat's story" {
  world = World(1)
  id = world.town.coats.find_where(
    coat => coat.journey.map(stop => stop.year) == [1, 4, 11, 14, 20]
      and names.given(coat.journey[0].wearer) == "Hana"
  ) else panic("the opening town has changed")
  told = Story(world, id)
  expect told.title == "The crimson zigzag coat"
  expect told.totals == "Size 3 · 5 children · 5 patches · 794 m"
  expect told.beginning == "Sewn by the Woolridges in year 1."
  expect told.ending == "Now it's keeping Femi warm."
  expect told.markers.map(marker => marker.label) == ["1, 3", "2", "4, 5"]
}

test "a roof's numbers are separated by commas" {
  var world = town_at(moments.winter + 0.5)
  expect Story(world, journey.farthest_traveled(world) else never).markers
      .map(marker => marker.label)
    == ["1, 3", "2, 4, 10", "5, 9, 11", "6, 7, 8"]
}

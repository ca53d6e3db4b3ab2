// Towns for a test to start from, and questions to ask of them.
import ../calendar
import ../names
import ../skipping
import ../world { World }

pub fn skip_to(edit world: World, time_of_year: F64) {
  ahead = time_of_year - calendar.time_of_year(world.clock)
  world.step(if ahead > 0.0 { ahead } else { ahead + calendar.year_seconds })
}

// The town as it is this long after the page opens, with a coat that's followed from then on.
pub fn following(coat: Size, seconds: F64) -> World {
  var world = World(1)
  world.step(seconds)
  world.follow(coat)
  world
}

// Coat 1663 has been sent across town, and has just been outgrown there.
pub fn about_to_come_back() -> World {
  var world = following(1663, 0.0)
  _ = world.tie(100, 161)
  skipping.skip_ahead(edit world, 1663)
  world
}

pub fn name_of(child: Int?, world: World) -> Text {
  one = world.town.children[child else return "nobody"]
  names.full(one.name, one.home)
}

// Who gets the coat this year, if the town is left alone from now on.
pub fn wearer(take world: World, coat: Size) -> Size? {
  world.step(max(calendar.Chore.send.at - calendar.time_of_year(world.clock), 0.0))
  world.town.coats[coat].owner()
}

// Towns for a test to start from, and questions to ask of them.
import ../calendar
import ../journey
import ../names
import ../outlook { Fate }
import ../skipping
import ../world { World }
import ./moments

pub fn run_until(edit world: World, moment: F64) {
  require moment >= moments.now(world)

  world.step(moments.clock_at(moment) - world.clock)
}

// The page's town at a moment, if it has been left alone.
pub fn town_at(moment: F64) -> World {
  var world = World(1)
  run_until(edit world, moment)
  world
}

// The same, with a coat that's followed from then on.
pub fn following(coat: Size, moment: F64) -> World {
  var world = town_at(moment)
  world.follow(coat)
  world
}

// Coat 1663 has been sent across town, and has just been outgrown there.
pub fn about_to_come_back() -> World {
  var world = following(1663, moments.opening)
  _ = world.tie(100, 161)
  skipping.skip_ahead(edit world, 1663)
  world
}

pub fn name_of(child: Int?, world: World) -> Text {
  one = world.town.children[child else return "nobody"]
  names.full(one.name, one.home)
}

pub fn offered_to(coat: Size, world: World) -> Text { name_of(world.offers.find(coat), world) }

// Who gets the coat this year, if the town is left alone from now on.
pub fn wearer(take world: World, coat: Size) -> Size? {
  world.step(max(calendar.Chore.send.at - calendar.time_of_year(world.clock), 0.0))
  world.town.coats[coat].owner()
}

// What really becomes of the followed coat, which is in an attic. It's only waiting if it would go
// with the switch off.
pub fn real_fate(world: World) -> Fate {
  coat = world.followed() else never
  if wearer(world, coat) is some(child) {
    is_old = journey.houses(world, coat).has(world.town.children[child].home)
    return if is_old and world.is_onward_only() { :must_go_back_to(child) } else { :goes_to(child) }
  }

  var switched_off = copy world
  switched_off.set_onward_only(false)
  if wearer(switched_off, coat) is none { :needed_by_nobody } else { :waits_for_a_new_house }
}

// Where the followed coat will go this year, and where a new tie could send it.
import ./calendar { Season }
import ./rules/signposts
import ./rules/swap
import ./world { World }

// What becomes of the followed coat this year, as things stand.
pub type Fate =
  | goes_to(child: Size)
  | must_go_back_to(child: Size)  // It's to go onward only, but no other coat can go in its place.
  | waits_for_a_new_house
  | needed_by_nobody

// `signposts` are the houses that a new tie from the coat's own would send it to.
pub data Outlook { fate: Fate, signposts: List<Size> }

// There's only an outlook from the start of autumn until spring, while the coat is in an attic.
pub fn of(world: World) -> Outlook? {
  if not is_in_season(world) { return none }
  followed = try world.first_in_line()

  // Nothing changes between the start of autumn and the offers, so those can be made ahead of time.
  offers = if calendar.swap_at(world.clock) == :closed {
    swap.make_offers(world.town, world.ties, [], followed).plan
  } else {
    world.offers
  }

  Outlook {
    fate: fate_by(offers, followed.coat, world),
    signposts: signposts.find(followed, world.town, world.ties, world.offers),
  }
}

// The same fate, but only while the letters are out. That's quick enough to ask at every tie.
pub fn fate_by_letter(world: World) -> Fate? {
  if calendar.swap_at(world.clock) != :offering { return none }
  fate_by(world.offers, try world.followed(), world)
}

fn fate_by(offers: [Size?], coat: Size, world: World) -> Fate {
  if offers.find(coat) is some(child) {
    is_old_house = world.town.coats[coat].has_been_in(world.town.children[child].home)
    if is_old_house and world.is_onward_only() { return :must_go_back_to(child) }
    return :goes_to(child)
  }

  if swap.is_needed(coat, world.town, world.ties) { return :waits_for_a_new_house }
  :needed_by_nobody
}

fn is_in_season(world: World) -> Bool { calendar.time_of_year(world.clock) >= Season.autumn.starts }

// An outlook takes a while to work out, and stays true for as long as this stays the same.
pub fn version(world: World) -> (Int, Bool) { (world.revision, is_in_season(world)) }

// Where the followed coat will go this year, and where a new tie could send it.
import ./calendar { Season }
import ./rules/signposts
import ./rules/swap
import ./world { World }

// `child` will get the coat as things stand. It `is_needed` if any child in reach needs its size,
// and `must_go_back` if it's to go onward only, but has been in that child's house. `signposts` are
// the houses that a new tie from its own would send it to.
pub data Outlook { child: Size?, is_needed: Bool, must_go_back: Bool, signposts: List<Size> }

// There's only an outlook from the start of autumn until spring, while the coat is in an attic.
pub fn of(world: World) -> Outlook? {
  if not is_in_season(world) { return none }
  followed = try world.first_in_line()

  // Nothing changes between the start of autumn and the offers, so those can be made ahead of time.
  offers = if calendar.swap_at(world.clock) == :closed {
    swap.make_offers(world.town, world.ties, [], followed).plan
  } else {
    world.offers
  }

  child = offers.find(followed.coat).map(id => Size(id))
  Outlook {
    child,
    is_needed: swap.is_needed(followed.coat, world.town, world.ties),
    must_go_back: child is some(id) and followed.avoids(world.town.children[id].home, world.town),
    signposts: signposts.find(followed, world.town, world.ties, world.offers),
  }
}

// While the letters are out, this is the child who's offered the followed coat, and whether any in
// reach needs it. One that's needed and isn't offered is waiting.
pub fn course(world: World) -> (Int?, Bool)? {
  if calendar.swap_at(world.clock) != :offering { return none }
  coat = try world.followed
  (world.offers.find(coat), swap.is_needed(coat, world.town, world.ties))
}

fn is_in_season(world: World) -> Bool { calendar.time_of_year(world.clock) >= Season.autumn.starts }

// An outlook takes a while to work out, and stays true for as long as this stays the same.
pub fn version(world: World) -> (Int, Bool) { (world.revision, is_in_season(world)) }

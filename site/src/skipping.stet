// Skips the years in which a coat can't be steered.
import ./calendar
import ./world { World }

// Lives on to the next start of autumn at which the coat is in an attic or the quilt. Every child
// outgrows a size within three years.
pub fn skip_ahead(edit world: World, coat: Size) {
  claim world.town.coats[coat].place is :attic(_) | :quilt(_)

  loop {
    world.step(calendar.next_autumn(world.clock) - world.clock)
    if world.town.coats[coat].owner() is none { return }
  }
}

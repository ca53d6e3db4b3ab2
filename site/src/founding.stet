// Peoples the town, and lives through its first years, so that the coats already have stories when
// the page opens.
import random { Rng }
import shading { direction }
import ./map { Layout }
import ./rules/child { Child }
import ./rules/routes
import ./rules/sewing
import ./rules/swap
import ./rules/ties { Ties }
import ./rules/town { Town }

const years_before_opening = 20
const family_count = 11
const ties_per_family = 15

pub fn settle(layout: Layout, ties: Ties, edit rng: Rng) -> Town {
  claim routes.are_unbroken(result) and routes.all_keep_to(ties, result) and result.is_at_rest()

  var town = Town(1, layout.houses.size, first_children(layout.houses.size, edit rng))
  for _ in 0..years_before_opening {
    live_to_winter(edit town, ties, edit rng)
    town.end_winter()
  }

  town
}

// A summer and an autumn at once, with no time spent on the way.
pub fn live_to_winter(edit town: Town, ties: Ties, edit rng: Rng) {
  proved require routes.are_unbroken(town) and town.is_at_rest()
  claim routes.are_unbroken(town) and town.is_at_rest()
  claim town.remembers(old town) and routes.keep_to(ties, old town, town)

  town.grow(edit rng)
  sewing.replace_worn_out(edit town, edit rng)
  _ = swap.send_coats(edit town, ties, [])
  town.deliver_all()
}

// They're shuffled because offers are made in this order, and no street should always come first.
fn first_children(house_count: Size, edit rng: Rng) -> List<Child> {
  var children = List<Child>()
  for home in 0..house_count {
    for _ in 0..3 + rng.below(4) {
      height = child.shortest + rng.below(child.grown_up - child.shortest)
      children.push(Child { ..Child.toddler(home, edit rng), height })
    }
  }

  rng.shuffle(edit children)
  children
}

// A few old families wind through the town. The other ties are left for the viewer to draw.
pub fn old_ties(layout: Layout, edit rng: Rng) -> Ties {
  var ties = Ties(layout.houses.size)
  for family in 0..family_count {
    var heading = F32(family) * 2.3 + 0.3
    var house: Size = rng.below(layout.houses.size)

    // The first two cross the old quarter, so that there's plenty to see when the page opens.
    if family < 2 {
      house = layout.house_near(map.old_quarter - direction(heading) * 25, 20) else house
    }

    for _ in 0..ties_per_family {
      cousin = wander(layout, house, edit heading, edit rng)
      ties.tie(house, cousin)
      house = cousin
    }
  }

  ties
}

// Finds a house some way ahead, and keeps turning if that leads out of town.
fn wander(layout: Layout, from: Size, edit heading: F32, edit rng: Rng) -> Size {
  loop {
    heading += F32(rng.normal()) * 0.6
    ahead = layout.houses[from].at + direction(heading) * F32(22 + rng.below(40))
    if layout.house_near(ahead, 12) is some(house) { return house }
  }
}

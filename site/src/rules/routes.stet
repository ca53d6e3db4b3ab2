// What it means for coats to keep to the ties. Only claims use this.
import ./ties { Ties }
import ./town { Town }

// Where the coat was sewn, the house of each child who wore it, and any that it's on its way to.
pub spec fn route(town: Town, id: Size) -> [Size] {
  coat = town.coats[id]
  so_far = [coat.sewn_at] + coat.journey.map(stop => stop.house)
  if coat.place is :on_the_way(_, to) { so_far + [town.children[to].home] } else { so_far }
}

// No coat has changed house without its route saying so.
pub spec fn are_unbroken(town: Town) -> Bool {
  every coat in town.coats {
    latest = coat.journey.last()?.house else coat.sewn_at
    match coat.place {
      :attic(house) | :on_the_way(house, _) => house == latest
      :worn(child) => town.children[child].home == latest
      :quilt(_) => true
    }
  }
}

// Every route goes on from where it was, and each new step stays at home or crosses one tie.
pub spec fn keep_to(ties: Ties, before: Town, after: Town) -> Bool {
  after.coats.size >= before.coats.size and every id, coat in after.coats {
    so_far = if id < before.coats.size { route(before, id) } else { [coat.sewn_at] }
    goes_on(so_far, route(after, id), ties)
  }
}

// The same is true of each whole route, from the attic where it began.
pub spec fn all_keep_to(ties: Ties, town: Town) -> Bool {
  every id, coat in town.coats { goes_on([coat.sewn_at], route(town, id), ties) }
}

pub spec fn goes_on(so_far: [Size], houses: [Size], ties: Ties) -> Bool {
  1 <= so_far.size <= houses.size and every at, house in houses {
    if at < so_far.size {
      house == so_far[at]
    } else {
      house == houses[at - 1] or ties.has(house, houses[at - 1])
    }
  }
}

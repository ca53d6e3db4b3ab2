// Gives each child and coat a spot in the picture. The town changes in an instant, and the stage
// catches up by starting a trip for whatever is now in the wrong spot.
import shading { random, vec2 }
import ./calendar
import ./map { Layout }
import ./quilt
import ./rules/child { Child }
import ./rules/coat { Coat }
import ./rules/town { Town }
import ./trip { Spot, Strand, Trip }

const growing_seconds: F32 = 2

// A child as the picture shows them.
pub data Actor { name: Size, trip: Trip }

// `leavers` are the children who grew up this year, and went indoors for good.
pub type Stage {
  pub readonly children: List<Actor>,
  pub readonly leavers: List<Actor> = [],
  pub readonly coats: List<Trip>,
}

pub fn Stage.new(town: Town, layout: Layout) -> Stage {
  standing = child_spots(town, layout)
  Stage {
    children: List.filled_by(standing.size, id => Actor {
      name: town.children[id].name,
      trip: Trip.resting(standing[id]),
    }),
    coats: coat_spots(town, layout, standing).map(spot => Trip.resting(spot)),
  }
}

// Long trips set off at different times, over the next `spread` seconds. Each coat that's sent
// lands by spring.
pub fn Stage.catch_up(edit self, town: Town, layout: Layout, clock: F64, spread: F32) {
  (now, spring) = (F32(clock), F32(calendar.next_spring(clock)))
  standing = child_spots(town, layout)
  @leavers.retain(leaver => leaver.trip.arrives > now)
  for id, child in town.children { @move_child(id, child, standing[id], layout, now) }

  for id, to in coat_spots(town, layout, standing) {
    if id == @coats.size { @coats.push(Trip.resting(Spot { ..to, scale: 0 })) }
    if @coats[id].to == to { continue }

    // The coats that stay in an attic close up only once the others have left their hooks.
    leaves = now + spread
    short = Trip { from: @coats[id].spot(now), to, leaves, arrives: leaves + growing_seconds }
    @coats[id] = coat_trip(short, town.coats[id], town, layout, now + random(id) * spread)
    if town.coats[id].place is :on_the_way(_, _) {
      @coats[id] = @coats[id].arriving_by(spring, now)
    }
  }
}

fn Stage.move_child(edit self, id: Size, child: Child, to: Spot, layout: Layout, now: F32) {
  actor = @children[id]
  if actor.trip.to == to { return }
  var trip = Trip { from: actor.trip.to, to, leaves: now, arrives: now + growing_seconds }
  if to.scale < trip.from.scale {
    indoors = Spot { at: layout.houses[child.home].at - vec2(0, 0.5), scale: 0 }
    @leavers.push(Actor { name: actor.name, trip: Trip { ..trip, to: indoors } })
    trip = Trip { from: indoors, to, leaves: trip.arrives, arrives: trip.arrives + 1 }
  }

  @children[id] = Actor { name: child.name, trip }
}

// A `short` trip keeps time with a growing child. Trips along a tie or to the quilt take longer.
fn coat_trip(short: Trip, coat: Coat, town: Town, layout: Layout, leaves: F32) -> Trip {
  arrives = leaves + min(2.6 + (short.to.at - short.from.at).length() / 14, 7)
  match coat.place {
    :worn(_) | :attic(_) => short
    :quilt(_) => Trip { ..short, leaves, arrives }
    :on_the_way(from, child) => {
      home = town.children[child].home
      if from == home { return Trip { ..short, leaves, arrives: leaves + 1.6 } }
      Trip { ..short, leaves, arrives, strand: strand_between(layout, from, home) }
    }
  }
}

pub fn strand_between(layout: Layout, from: Size, to: Size) -> Strand {
  Strand { from: layout.houses[from].knot(), to: layout.houses[to].knot() }
}

// At a scale of 1, a child's feet are this far below the middle of their coat.
pub const leg_length: F32 = 1.25

fn child_spots(town: Town, layout: Layout) -> List<Spot> {
  var spots = List.filled(town.children.size, Spot { at: vec2(0, 0), scale: 0 })
  for home, household in town.households() {
    for rank, id in household {
      scale = F32(town.children[id].height) / 1220
      feet = layout.houses[home].foothold(rank, household.size)
      spots[id] = Spot { at: feet - vec2(0, leg_length * scale), scale }
    }
  }

  spots
}

// A coat that's on its way has the spot where it will land.
fn coat_spots(town: Town, layout: Layout, standing: [Spot]) -> List<Spot> {
  // An attic's coats hang from the largest to the smallest, so that none wholly hides the one
  // before.
  attics = town.attics().map(attic => attic.sorted_by(id => -town.coats[id].size))
  List.filled_by(town.coats.size, id => match town.coats[id].place {
    :worn(child) | :on_the_way(_, child) => standing[child]
    :quilt(square) => Spot { at: quilt.center(square), scale: 2.4 }
    :attic(house) => {
      rank = attics[house].find(id) else never
      Spot {
        at: layout.houses[house].hook(rank, attics[house].size),
        scale: 0.56 + F32(town.coats[id].size) * 0.06,
      }
    }
  })
}

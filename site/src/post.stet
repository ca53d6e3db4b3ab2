// Acts out the matching, with a letter for each offer. A letter flies from the coat's attic to the
// child, and if there's a reshuffle, it flies on from that child to another. rules/letters.stet
// says which letters go out, and which are gold.
import shading { vec2 }
import ./map { Layout }
import ./rules/matching { Matching, Offer }
import ./rules/town { Town }
import ./stage { Stage }
import ./trip { Spot, Trip }

// A letter is seen from when its trip starts. It `ends` early if its offer is passed on or
// withdrawn.
pub data Letter { offer: Offer, trip: Trip, ends: F32? = none }

// `standing` finds the letter for each coat that's on offer.
pub type Post { pub readonly letters: List<Letter> = [], standing: Map<Size, Size> = Map() }

pub fn Post.new() -> Post { Post {} }

// Sends the matching's offers in order, over the next `spread` seconds.
pub fn Post.announce(
  edit self,
  matching: Matching,
  town: Town,
  layout: Layout,
  on: Stage,
  now: F32,
  spread: F32,
) {
  // The letters that it doesn't keep are withdrawn.
  for coat, at in copy @standing {
    if matching.kept[@letters[at].offer.child] == coat { continue }
    @letters[at].ends = now
    _ = @standing.swap_remove(coat)
  }

  for turn, offer in matching.offers {
    leaves = now + spread * F32(turn) / F32(matching.offers.size)
    @add(Letter { offer, trip: first_trip(offer, town, layout, on, leaves) })
  }
}

fn first_trip(offer: Offer, town: Town, layout: Layout, on: Stage, leaves: F32) -> Trip {
  child = on.children[offer.child].trip.to
  overhead = Spot { at: child.at - vec2(0, child.scale * 1.8 + 0.8), scale: 1 }
  var trip = Trip {
    from: Spot { ..on.coats[offer.coat].to, scale: 0 },
    to: overhead,
    leaves,
    arrives: leaves + 1,
  }

  home = town.children[offer.child].home
  if town.coats[offer.coat].place is :attic(house) and house != home {
    (trip.strand, trip.arrives) = (stage.strand_between(layout, house, home), leaves + 2.2)
  }

  trip
}

fn Post.add(edit self, take letter: Letter) {
  if letter.offer.is_reshuffle {
    at = @standing.get(letter.offer.coat)
      else panic("a reshuffle only passes on a coat that's on offer")
    earlier = @letters[at].trip
    leaves = max(letter.trip.leaves, earlier.arrives + 0.2)
    @letters[at].ends = leaves
    letter.trip = Trip { from: earlier.to, to: letter.trip.to, leaves, arrives: leaves + 1.6 }
  }

  @standing[letter.offer.coat] = @letters.size
  @letters.push(letter)
}

pub fn Post.reshuffles(self) -> Int { @letters.count(letter => letter.offer.is_reshuffle) }

// A coat, with where it is and where it has been. Houses, children and the quilt's squares are
// known by their numbers.
import ./child { CoatSize }

const scuffs_per_patch = 4

pub type Place =
  | worn(child: Size)
  | attic(house: Size)
  | on_the_way(from: Size, to: Size)  // It's going from a house to a child.
  | quilt(square: Size)

// One child's turn with a coat. `wearer` is their name, since they may have grown up by now.
pub data Stop { year: Int, house: Size, wearer: Size }

// `strength` is how many scuffs it takes to wear the coat out.
pub data Coat {
  size: CoatSize,
  sewn_in: Int,
  sewn_at: Size,
  strength: Int,
  scuffs: Int = 0,
  place: Place,
  journey: List<Stop> = [],
}

pub fn Coat.patches(self) -> Int { @scuffs / scuffs_per_patch }

pub fn Coat.is_worn_out(self) -> Bool { @scuffs >= @strength }

pub fn Coat.has_been_in(self, house: Size) -> Bool {
  @sewn_at == house or @journey.any(stop => stop.house == house)
}

// The child who's wearing it, or waiting for it.
pub fn Coat.owner(self) -> Size? {
  match @place {
    :worn(owner) | :on_the_way(_, owner) => owner
    :attic(_) | :quilt(_) => none
  }
}

// It's the same coat, with all of its wear and its journey so far. Once it's in the quilt, nothing
// about it changes.
pub spec fn Coat.remembers(self, earlier: Coat) -> Bool {
  if earlier.place is :quilt(_) { return self == earlier }
  @size == earlier.size
    and @sewn_in == earlier.sewn_in
    and @sewn_at == earlier.sewn_at
    and @strength == earlier.strength
    and @scuffs >= earlier.scuffs
    and @journey.size >= earlier.journey.size
    and every turn, stop in earlier.journey { @journey[turn] == stop }
}

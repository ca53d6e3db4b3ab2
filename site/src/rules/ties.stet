// The family ties between households.

// `kin[house]` lists the houses that it's tied to, oldest tie first.
pub type Ties { pub readonly kin: List<List<Size>> }
  // A tie joins two different houses, and runs both ways.
  claim every house in 0..@kin.size {
    every other in @kin[house] {
      other != house and other < @kin.size and @kin[other].has(house)
    }
  }

pub fn Ties.new(house_count: Size) -> Ties { Ties { kin: List.filled(house_count, List<Size>()) } }

pub fn Ties.has(self, a: Size, b: Size) -> Bool {
  claim result == (b < @kin.size and @kin[b].has(a))

  a < @kin.size and @kin[a].has(b)
}

pub spec fn is_pair(x: Size, y: Size, a: Size, b: Size) -> Bool {
  (x == a and y == b) or (x == b and y == a)
}

// Returns whether the tie is a new one.
pub fn Ties.tie(edit self, a: Size, b: Size) -> ignorable Bool {
  require a < @kin.size and b < @kin.size
  claim result == (a != b and not (old self).has(a, b))
  claim every x: Size {
    every y: Size {
      @has(x, y) == ((old self).has(x, y) or (a != b and is_pair(x, y, a, b)))
    }
  }

  if a == b or @has(a, b) { return false }
  @kin[a].push(b)
  @kin[b].push(a)
  true
}

pub fn Ties.snip(edit self, a: Size, b: Size) {
  require a < @kin.size and b < @kin.size
  claim every x: Size {
    every y: Size {
      @has(x, y) == ((old self).has(x, y) and not is_pair(x, y, a, b))
    }
  }

  @kin[a].retain(house => house != b)
  @kin[b].retain(house => house != a)
}

// Each tie once, with the lower-numbered house first.
pub fn Ties.pairs(self) -> List<(Size, Size)> {
  claim every a: Size {
    every b: Size { result.has((a, b)) == (a < b and @has(a, b)) }
  }

  var pairs = List<(Size, Size)>()
  for house, others in @kin {
    for at, other in others {
      invariant every a: Size {
        every b: Size {
          pairs.has((a, b))
            == (a < b and if a == house { others[..at].has(b) } else { a < house and @has(a, b) })
        }
      }

      if house < other { pairs.push((house, other)) }
    }
  }

  pairs
}

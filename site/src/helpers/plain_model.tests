// A plain model of the swap, which shares no code with it.
import ../journey
import ../rules/ties { Ties }
import ../rules/town { Town }
import ../stage
import ../world { World }

// `reach` has the spare coats that each child could have.
fn finds_a_coat(
  child: Size,
  reach: [List<Size>],
  edit holders: Map<Size, Size>,
  edit tried: Set<Size>,
) -> Bool {
  for coat in reach[child] {
    if tried.has(coat) { continue }
    tried.add(coat)
    if copy holders.get(coat) is some(holder)
        and not finds_a_coat(holder, reach, edit holders, edit tried) {
      continue
    }

    holders[coat] = child
    return true
  }

  false
}

pub fn with_coats(town: Town) -> Int { town.coat_of.count(held => held is not none) }

// How many children would have coats, if the attics were shared out as well as they could be.
pub fn most_with_coats(town: Town, ties: Ties) -> Int {
  var spare = Map<(Size, Int), List<Size>>()
  for id, coat in town.coats {
    if coat.place is :attic(house) { spare.get_or_insert((house, coat.size), []).push(id) }
  }

  var reach = List<List<Size>>(), holders = Map<Size, Size>()
  for id, child in town.children {
    if town.coat_of[id] is not none { continue }
    houses = ties.kin[child.home] + [child.home]
    reach.push(houses.flat_map(house => spare.get((house, child.size())) else []))
    var tried = Set<Size>()
    _ = finds_a_coat(reach.size - 1, reach, edit holders, edit tried)
  }

  with_coats(town) + holders.size
}

// Whom the followed coat should go to, as the swap goes on from `before`. It tries
// each child in turn, and matches the others afresh, beginning with those whose letters stand.
// A coat that's to go onward tries the new houses, then going to nobody, and only then the old
// ones.
pub fn best_child_for(coat: Size, before: World, ties: Ties, is_onward_only: Bool) -> Size? {
  town = before.town
  :attic(attic) = town.coats[coat].place else return none
  attics = town.attics()
  reach = List.filled_by(town.children.size, id => {
    child = town.children[id]
    (ties.kin[child.home] + [child.home])
      .flat_map(house => attics[house])
      .filter(one => town.coat_of[id] is none and town.coats[one].size == child.size())
  })

  everyone = List.filled_by(reach.size, id => Size(id))
  has_letter = everyone.map(id => before.offers.get(id) is some(some(one)) and reach[id].has(one))
  visited = journey.houses(before, coat)
  wishes = everyone.filter(id => reach[id].has(coat)).sorted_by(id => {
    home = town.children[id].home
    meters = (stage.strand_between(before.layout, attic, home).length() * 5).to_int_clamped()
    (visited.has(home), -meters, home, 9999 - town.children[id].height)
  })

  var turns: List<Size?> = wishes.map(id => some(id))
  if is_onward_only {
    turns.insert(wishes.count(id => not visited.has(town.children[id].home)), none)
  }

  try turns.first_where(wish => {
    left = everyone.map(id => reach[id].filter(one => (one == coat) == (id == wish)))
    var holders = Map<Size, Size>()
    for id in everyone.sorted_by(one => (one != wish, not has_letter[one])) {
      var tried = Set<Size>()
      if not finds_a_coat(id, left, edit holders, edit tried) and has_letter[id] { return false }
    }

    with_coats(town) + holders.size == most_with_coats(town, ties)
  })
}

// Finds the new ties that would send the followed coat along them.
//
// Running the swap for each tie would be far too slow. So this shares out just the other coats of
// that size, and sees which houses are left short. The followed coat has to go to one of those if
// it can, and can otherwise go anywhere, or wait. Children of one size and one house have the same
// choices, so it needn't tell them apart.
import ./followed { Followed }
import ./ties { Ties }
import ./town { Town }

// The houses that the coat would go to, if its own were tied to that one. `offers` are the letters
// that stand.
pub fn find(followed: Followed, town: Town, ties: Ties, offers: [Size?]) -> List<Size> {
  :attic(home) = town.coats[followed.coat].place else return []
  var others = OtherCoats(followed.coat, town, ties, offers)
  rivals = (ties.kin[home] + [home])
    .filter(house => others.is_needed_at[house])
    .sorted_by(house => followed.rank(house, town))

  var found = List<Size>()
  for house in 0..town.house_count {
    if house == home or ties.has(home, house) or not others.is_needed_at[house] { continue }
    is_short = others.short_if_tied(home, house)
    best = if is_short[house] {
      rivals.first_where(rival => is_short[rival])
    } else if rivals.any(rival => is_short[rival]) or followed.avoids(house, town) {
      continue
    } else {
      rivals.first()
    }

    if best is some(rival) and followed.rank(rival, town) < followed.rank(house, town) { continue }
    found.push(house)
  }

  found
}

// The spare coats of the followed one's size, numbered afresh. `attics` has those in each house,
// and `reach` has those that it could be sent. They're shared out twice: among just the children
// who have letters, and among all who need one.
type OtherCoats {
  is_needed_at: List<Bool>,
  attics: List<List<Size>>,
  reach: List<List<Size>>,
  among_promised: Sharing,
  among_all: Sharing,
}

fn OtherCoats.new(followed: Size, town: Town, ties: Ties, offers: [Size?]) -> OtherCoats {
  size = town.coats[followed].size
  var attics = List.filled(town.house_count, List<Size>()), count: Size = 0
  for id, coat in town.coats {
    if id != followed and coat.size == size and coat.place is :attic(house) {
      attics[house].push(count)
      count += 1
    }
  }

  var is_needed_at = List.filled(town.house_count, false)
  var among_promised = Sharing { holders: List.filled(count, none) }
  var among_all = copy among_promised
  for id, child in town.children {
    if town.coat_of[id] is not none or child.size() != size { continue }
    is_needed_at[child.home] = true
    among_all.coatless.push(child.home)
    if offers.get(id) is some(some(_)) { among_promised.coatless.push(child.home) }
  }

  reach = List.filled_by(
    town.house_count,
    home => (ties.kin[home] + [home]).flat_map(house => attics[house]),
  )
  _ = among_promised.share_out(reach)
  _ = among_all.share_out(reach)
  OtherCoats { is_needed_at, attics, reach, among_promised, among_all }
}

// Which houses would be left short, with one more tie. If the letters couldn't all be kept, then
// only their children count.
fn OtherCoats.short_if_tied(edit self, a: Size, b: Size) -> List<Bool> {
  (from_a, from_b) = (@reach[a].size, @reach[b].size)
  @reach[a].extend(@attics[b])
  @reach[b].extend(@attics[a])
  var trial = copy @among_promised
  var is_short = trial.share_out(@reach)
  if trial.coatless.is_empty() {
    trial = copy @among_all
    is_short = trial.share_out(@reach)
  }

  @reach[a].truncate(from_a)
  @reach[b].truncate(from_b)
  is_short
}

// `holders` has the house that each coat goes to, and `coatless` has the house of each child who
// has none yet.
data Sharing { holders: List<Size?>, coatless: List<Size> = [] }

// Finds coats for as many as it can. It returns which houses are short: those where a child is
// still coatless, and those that could pass a coat on to one that's short.
fn Sharing.share_out(edit self, reach: [List<Size>]) -> List<Bool> {
  var is_asked = List.filled(reach.size, false), asked = List<Size>()
  for house in replace(edit @coatless, []) {
    asked.clear()
    if not is_asked[house] and @find_coat(house, reach, edit is_asked, edit asked) {
      for other in asked { is_asked[other] = false }
    } else {
      @coatless.push(house)
    }
  }

  is_asked
}

// Gets a house one more coat. That may come from another house, which then has to find one.
fn Sharing.find_coat(
  edit self,
  house: Size,
  reach: [List<Size>],
  edit is_asked: List<Bool>,
  edit asked: List<Size>,
) -> Bool {
  is_asked[house] = true
  asked.push(house)
  if reach[house].first_where(coat => @holders[coat] is none) is some(free) {
    @holders[free] = house
    return true
  }

  for coat in reach[house] {
    holder = @holders[coat] else panic("a free coat would have been taken above")
    if not is_asked[holder] and @find_coat(holder, reach, edit is_asked, edit asked) {
      @holders[coat] = house
      return true
    }
  }

  false
}

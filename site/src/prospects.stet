// Which ties are worth drawing, as a number of hearts for each roof.
import ./calendar
import ./rules/child { size_count }
import ./rules/ties { Ties }
import ./world { World }

// A number of coats for each size, from the smallest up.
type BySize = [Int; size_count]

// An offer, as one of its two houses sees it.
data OfferEnd { size: Int, other_house: Size }

// For each house, at least how many more children a tie from this one would clothe just now. It's 0
// only if the tie would clothe nobody.
//
// The offers are already the best that the ties allow, so a new tie helps just if it joins a house
// that could use a coat to one that could spare it. Sizes never compete, so their hearts add up.
pub fn heart_counts(world: World, house: Size) -> List<Int> {
  if calendar.swap_at(world.clock) == :closed { return List.filled(world.town.house_count, 0) }
  (needed, spare) = needed_and_spare(world)
  List.filled_by(
    world.town.house_count,
    other => handed_down(spare[house], needed[other]) + handed_down(spare[other], needed[house]),
  )
}

fn handed_down(spare: BySize, needed: BySize) -> Int {
  var total = 0
  for at, count in spare { total += min(count, needed[at]) }
  total
}

// How many more coats each house could use, and how many it could give away.
fn needed_and_spare(world: World) -> (List<BySize>, List<BySize>) {
  town = world.town
  var needed = List.filled(town.house_count, [0; size_count]), spare = copy needed
  var offered_to = Map<Size, Size>()
  for id, one in town.children {
    if not world.is_provided_for(id) { needed[one.home][one.size() - 1] += 1 }
    if world.offers.get(id) is some(some(coat)) { offered_to[coat] = one.home }
  }

  var made = List.filled(town.house_count, List<OfferEnd>()), received = copy made
  for id, coat in town.coats {
    :attic(house) = coat.place else continue
    if offered_to.get(id) is some(home) {
      made[house].push(OfferEnd { size: coat.size, other_house: home })
      received[home].push(OfferEnd { size: coat.size, other_house: house })
    } else {
      spare[house][coat.size - 1] += 1
    }
  }

  // A child who needs a coat could take one that a cousin has offered to someone else, who'd then
  // need one instead. A spare coat could go to a cousin who has an offer, and free that coat
  // instead.
  pass_on(edit needed, made, world.ties)
  pass_on(edit spare, received, world.ties)
  (needed, spare)
}

// Gives a count of one to each house that a chain of reshuffles could pass one to. Each step
// crosses a tie or stays at home, and then follows one of the `offers` there.
fn pass_on(edit counts: List<BySize>, offers: [List<OfferEnd>], ties: Ties) {
  for size in 1..=size_count {
    var reached = List<Size>()
    for house, count in counts {
      if count[size - 1] > 0 { reached.push(house) }
    }

    while reached.pop() is some(house) {
      for cousin in ties.kin[house] + [house] {
        for offer in offers[cousin] {
          if offer.size != size or counts[offer.other_house][size - 1] > 0 { continue }
          counts[offer.other_house][size - 1] = 1
          reached.push(offer.other_house)
        }
      }
    }
  }
}

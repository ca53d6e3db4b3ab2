// The autumn swap, in which spare coats are offered and then sent to the children who have none.
import ./coat { Coat }
import ./followed { Followed }
import ./letters
import ./matching { Matching, clothed_by, offers_no_coat_twice }
import ./routes
import ./steering
import ./ties { Ties }
import ./town { Town }

// A child with no coat may have one of their size, from their own attic or one that it's tied to.
pub spec fn may_have(town: Town, ties: Ties, child: Size, id: Size) -> Bool {
  home = town.children[child].home
  town.coat_of[child] is none
    and id < town.coats.size
    and town.coats[id].size == town.children[child].size()
    and town.coats[id].place is :attic(house)
    and (house == home or ties.has(home, house))
}

// Whether any child in reach needs the coat.
pub fn is_needed(id: Size, town: Town, ties: Ties) -> Bool {
  require id < town.coats.size
  claim result == any child in 0..town.children.size { may_have(town, ties, child, id) }

  :attic(house) = town.coats[id].place else return false
  for at, child in town.children {
    is_in_reach = child.home == house or ties.has(child.home, house)
    if is_in_reach and town.coat_of[at] is none and child.size() == town.coats[id].size {
      return true
    }
  }

  false
}

pub spec fn is_allowed(plan: [Size?], town: Town, ties: Ties) -> Bool {
  plan.size == town.children.size and offers_no_coat_twice(plan) and every child in 0..plan.size {
    if plan[child] is some(id) { may_have(town, ties, child, id) }
  }
}

pub spec fn is_best(plan: [Size?], town: Town, ties: Ties) -> Bool {
  is_allowed(plan, town, ties) and every other: List<Size?> {
    if is_allowed(other, town, ties) { clothed_by(other) <= clothed_by(plan) }
  }
}

// The coats of a best plan have set off, and no other coat has changed.
pub spec fn sends_the_most(ties: Ties, before: Town, after: Town) -> Bool {
  after.coats.size == before.coats.size and any plan: List<Size?> {
    is_best(plan, before, ties)
      and every id, coat in before.coats { is_sent_by(plan, id, coat, after.coats[id]) }
  }
}

// The child was offered a coat that they could still be sent.
pub spec fn is_promised(child: Size, offers: [Size?], town: Town, ties: Ties) -> Bool {
  offers_no_coat_twice(offers)
    and offers.get(child) is some(some(id))
    and may_have(town, ties, child, id)
}

// The plan clothes as many as the ties allow, and everyone whose earlier offer still stands.
pub spec fn is_fair(plan: [Size?], earlier: [Size?], town: Town, ties: Ties) -> Bool {
  is_best(plan, town, ties) and every child, offer in plan {
    if is_promised(child, earlier, town, ties) { offer is not none }
  }
}

// The coat is to go onward only, no child in a new house may have it, and a fair plan does without.
pub spec fn should_wait(followed: Followed, earlier: [Size?], town: Town, ties: Ties) -> Bool {
  followed.is_onward_only
    and (every child, one in town.children {
      not (may_have(town, ties, child, followed.coat) and followed.is_new_to(one.home, town))
    })
    and any other: List<Size?> {
      is_fair(other, earlier, town, ties) and not other.has(followed.coat)
    }
}

// If any child may have the followed coat, the plan gives it to one, unless it should wait. No fair
// plan gives it to a child whom it prefers.
pub spec fn puts_first(
  plan: [Size?],
  followed: Followed?,
  earlier: [Size?],
  town: Town,
  ties: Ties,
) -> Bool {
  steered = followed else return true
  if not steered.belongs_to(town) or not is_allowed(plan, town, ties) { return false }
  if should_wait(steered, earlier, town, ties) { return not plan.has(steered.coat) }
  (every child in 0..town.children.size { not may_have(town, ties, child, steered.coat) })
    or any child in 0..plan.size {
      plan[child] == steered.coat and every other: List<Size?> {
        if is_fair(other, earlier, town, ties) {
          every rival, offer in other {
            offer != steered.coat or not steered.prefers(rival, child, town)
          }
        }
      }
    }
}

// A coat that's to go onward never spends its wear in an old house, if a fair plan does without it.
pub proof fn only_goes_back_if_it_must(
  plan: [Size?],
  followed: Followed,
  earlier: [Size?],
  town: Town,
  ties: Ties,
  without: [Size?],
) {
  require followed.is_onward_only and puts_first(plan, followed, earlier, town, ties)
  require is_fair(without, earlier, town, ties) and not without.has(followed.coat)
  claim every child, offer in plan {
    offer != followed.coat or followed.is_new_to(town.children[child].home, town)
  }

  // Either it waits, or some child in a new house could have it in place of their own offer.
  rival = range_list(0, town.children.size).first_where(
    child => may_have(town, ties, child, followed.coat)
      and followed.is_new_to(town.children[child].home, town)
  ) else {
    prove should_wait(followed, earlier, town, ties)
    return
  }

  onward = without.with_item_at(rival, followed.coat)

  // That plan is fair too, so the coat doesn't settle for an old house.
  prove is_allowed(onward, town, ties)
  prove clothed_by(without) <= clothed_by(onward)
}

// Only a gold letter passes a coat on. No child gets one while another coat that they may have is
// offered to nobody, unless that's the followed coat, and it's waiting.
pub spec fn has_no_needless_gold_letter(
  made: Matching,
  followed: Followed?,
  town: Town,
  ties: Ties,
) -> Bool {
  every turn, offer in made.offers {
    offer.child < town.children.size
      and if offer.is_reshuffle {
        every id: Size {
          not may_have(town, ties, offer.child, id)
            or made.plan.has(id)
            or (followed is some(steered) and steered.coat == id and steered.is_onward_only)
        }
      } else {
        not matching.passes_coat_on(turn, made.offers, made.kept)
      }
  }
}

// Offers coats to as many children as the ties allow, starting from the `earlier` offers.
pub fn make_offers(
  town: Town,
  ties: Ties,
  earlier: [Size?],
  followed: read Followed? = none,
) -> Matching {
  require ties.kin.size == town.house_count
  proved require if followed is some(steered) { steered.belongs_to(town) }
  claim is_allowed(result.plan, town, ties)
  claim every other: List<Size?> {
    if is_allowed(other, town, ties) { clothed_by(other) <= clothed_by(result.plan) }
  }

  claim every child, offer in result.plan {
    if is_promised(child, earlier, town, ties) { offer is not none }
  }

  claim if offers_no_coat_twice(earlier) { puts_first(result.plan, followed, earlier, town, ties) }
  claim has_no_needless_gold_letter(result, followed, town, ties)

  attics = town.attics()
  var choices = List<List<Size>>()
  for child in 0..town.children.size {
    invariant every done in 0..child {
      every id: Size { choices[done].has(id) == may_have(town, ties, done, id) }
    }

    choices.push(choices_for(child, town, ties, attics))
  }

  usual = matching.best(choices, earlier)
  steered = followed else return usual
  queue = steered.queue(choices, town)
  if queue.is_empty() { return usual }

  // Fairness means the same here as it does to steering.stet.
  prove if offers_no_coat_twice(earlier) {
    every other: List<Size?> {
      is_fair(other, earlier, town, ties)
        == steering.is_fair(other, choices, usual.kept, usual.plan)
    }
  }

  // If a fair plan does without the coat, then any child in the queue can fairly have it. So it
  // only has to wait if none of them is in a new house.
  if queue.all(child => steered.avoids(town.children[child].home, town))
      and steering.hold_back(steered.coat, choices, usual) is some(held) {
    return letters.for_steered_plan(held, steered.coat, choices, usual)
  }

  prove if offers_no_coat_twice(earlier) { not should_wait(steered, earlier, town, ties) }

  plan = steering.put_first(steered.coat, queue, choices, usual)
  letters.for_steered_plan(plan, steered.coat, choices, usual)
}

// Coats that are new to the house come first, and among those the ones from the newest tie. So
// coats tend to travel onward, and not back and forth.
fn choices_for(child: Size, town: Town, ties: Ties, attics: [List<Size>]) -> List<Size> {
  proved require child < town.children.size and ties.kin.size == town.house_count
  proved require town.has_attics(attics)
  claim every id: Size { result.has(id) == may_have(town, ties, child, id) }

  if town.coat_of[child] is not none { return [] }
  (home, size) = (town.children[child].home, town.children[child].size())
  houses = ties.kin[home].reversed() + [home]
  prove every house: Size {
    houses.has(house) == (house == home or ties.has(home, house))
  }

  var choices = List<Size>()
  for at, house in houses {
    invariant every id: Size {
      choices.has(id)
        == (id < town.coats.size
          and town.coats[id].size == size
          and town.coats[id].place is :attic(from)
          and houses[..at].has(from))
    }

    add_fitting(edit choices, attics[house], size, town)
  }

  choices.sort_by(id => town.coats[id].has_been_in(home))
  choices
}

fn add_fitting(edit choices: List<Size>, attic: [Size], size: Int, town: Town) {
  proved require every id in attic { id < town.coats.size }
  claim every id: Size {
    choices.has(id) == ((old choices).has(id) or (attic.has(id) and town.coats[id].size == size))
  }

  for id in attic {
    if town.coats[id].size == size { choices.push(id) }
  }
}

// Settles the offers, starts each coat on its way, and returns the plan that it followed.
pub fn send_coats(
  edit town: Town,
  ties: Ties,
  earlier: [Size?],
  followed: read Followed? = none,
) -> List<Size?> {
  require ties.kin.size == town.house_count
  proved require if followed is some(steered) { steered.belongs_to(town) }
  claim is_allowed(result, old town, ties)
  claim town.children == (old town).children and town.coats.size == (old town).coats.size
  claim every child in 0..result.size {
    town.coat_of[child]
      == if result[child] is none { (old town).coat_of[child] } else { result[child] }
  }

  // No other way of sharing out the attics would have clothed more.
  claim every other: List<Size?> {
    if is_allowed(other, old town, ties) { clothed_by(other) <= clothed_by(result) }
  }

  // Nobody has a coat taken from them.
  claim every child, held in (old town).coat_of { held is none or town.coat_of[child] == held }

  // Nobody who was promised a coat goes without.
  claim every child, held in town.coat_of {
    if is_promised(child, earlier, old town, ties) { held is not none }
  }

  claim if offers_no_coat_twice(earlier) { puts_first(result, followed, earlier, old town, ties) }

  // The coats in the plan set off along the ties, and all the others stay as they are.
  claim every id, coat in (old town).coats { is_sent_by(result, id, coat, town.coats[id]) }
  claim town.remembers(old town)
  claim if routes.are_unbroken(old town) {
    routes.are_unbroken(town) and routes.keep_to(ties, old town, town)
  }

  plan = make_offers(town, ties, earlier, followed).plan
  for child, offer in plan {
    invariant every other in 0..plan.size {
      town.coat_of[other]
        == if other < child and plan[other] is not none {
          plan[other]
        } else {
          (old town).coat_of[other]
        }
    }

    invariant every later in child..plan.size {
      if plan[later] is some(id) { town.coats[id] == (old town).coats[id] }
    }

    if offer is some(id) { town.send(id, child, ties) }
  }

  plan
}

pub spec fn is_sent_by(plan: [Size?], id: Size, before: Coat, after: Coat) -> Bool {
  if not plan.has(id) { return after == before }
  after.place is :on_the_way(from, to)
    and before.place == :attic(from)
    and to < plan.size
    and plan[to] == id
    and after == Coat { ..before, place: after.place }
}

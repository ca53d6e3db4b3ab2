// Matches coats to children, so that as many children as possible get one.
//
// Children and coats are only numbers here. `choices[child]` lists the coats that a child could
// take, best first, and a plan says which coat each child is offered, if any.
part proofs/matching

// An offer `is_reshuffle` if it takes its coat from another child, to clothe one more.
pub data Offer { child: Size, coat: Size, is_reshuffle: Bool }

// `kept` has the earlier offers that it goes on from, and making the `offers` in order leads from
// there to the `plan`. A coat comes up again whenever a reshuffle passes it to another child.
pub data Matching { plan: List<Size?>, kept: List<Size?>, offers: List<Offer> }

// The offer at this turn is of a coat that had been offered already.
pub spec fn passes_coat_on(turn: Int, offers: [Offer], kept: [Size?]) -> Bool {
  kept.has(offers[turn].coat) or any before in 0..turn { offers[before].coat == offers[turn].coat }
}

// Only a reshuffle passes a coat on, and only to a child whose choices are all taken, but for one
// that's set `aside`.
pub spec fn Matching.uses_up_choices_before_reshuffling(
  self,
  choices: [List<Size>],
  aside: Size?,
) -> Bool {
  every turn, offer in @offers {
    offer.child < choices.size
      and if offer.is_reshuffle {
        every coat in choices[offer.child] { coat == aside or @plan.has(coat) }
      } else {
        not passes_coat_on(turn, @offers, @kept)
      }
  }
}

pub spec fn offers_no_coat_twice(plan: [Size?]) -> Bool {
  every a in 0..plan.size {
    every b in 0..plan.size { a == b or plan[a] is none or plan[a] != plan[b] }
  }
}

pub spec fn is_possible(plan: [Size?], choices: [List<Size>]) -> Bool {
  plan.size == choices.size and offers_no_coat_twice(plan) and every child in 0..plan.size {
    if plan[child] is some(coat) { choices[child].has(coat) }
  }
}

pub spec fn clothed_by(plan: [Size?]) -> Int {
  range_list(0, plan.size).count(child => plan[child] is not none)
}

// Of a plan that offered no coat twice, just those offers are kept that are still among the
// choices.
pub spec fn keeps_what_stands(kept: [Size?], earlier: [Size?], choices: [List<Size>]) -> Bool {
  if not offers_no_coat_twice(earlier) { return kept.size == choices.size }
  kept.size == choices.size and every child, offer in kept {
    offer
      == if earlier.get(child) is some(some(coat)) and choices[child].has(coat) {
        some(coat)
      } else {
        none
      }
  }
}

pub spec fn clothes_another(plan: [Size?], kept: [Size?]) -> Bool {
  plan.size == kept.size
    and any child in 0..plan.size { kept[child] is none and plan[child] is not none }
}

// Starts from whichever of the `earlier` offers are still possible, so that a small change to the
// choices makes only a small change to the plan.
pub fn best(choices: [List<Size>], earlier: [Size?]) -> Matching {
  claim is_possible(result.plan, choices)
  claim every other: List<Size?> {
    if is_possible(other, choices) { clothed_by(other) <= clothed_by(result.plan) }
  }

  // Offers that still stand are only reshuffled to clothe more, and leave nobody out who had one.
  claim keeps_what_stands(result.kept, earlier, choices)
  claim every child, coat in result.kept { coat is none or result.plan[child] is not none }
  claim (result.plan == result.kept and result.offers.is_empty())
    or clothes_another(result.plan, result.kept)
  claim result.uses_up_choices_before_reshuffling(choices, none)

  var board = Board.keeping(earlier, choices)
  kept = copy board.plan

  // No reshuffle can free these coats, so later searches pass them by.
  var scarce = Set<Size>()
  for child in 0..choices.size {
    invariant board.is_sound(choices)
    invariant every coat in scarce { board.is_stuck(coat, choices, scarce, scarce) }
    invariant every before in 0..child {
      board.plan[before] is not none or are_among(choices[before], scarce, scarce)
    }

    invariant every other, coat in kept { coat is none or board.plan[other] is not none }
    invariant (board.plan == kept and board.offers.is_empty()) or clothes_another(board.plan, kept)
    invariant board.has_reshuffled_in_need(choices, kept)

    if board.plan[child] is not none { continue }
    var asked = Set<Size>()
    if not board.find_coat(child, choices, scarce, edit asked) { add_all(edit scarce, asked) }
  }

  prove every other: List<Size?> {
    if is_possible(other, choices) { clothed_by(other) <= clothed_by(board.plan) }
  } by {
    nothing_is_better(board, choices, scarce, other)
  }

  Matching { plan: board.plan, kept, offers: board.offers }
}

fn add_all(edit coats: Set<Size>, more: Set<Size>) {
  claim every coat: Size { coats.has(coat) == ((old coats).has(coat) or more.has(coat)) }

  for coat in more { coats.add(coat) }
}

// The offers so far. `holders` is the plan read backward, from a coat to its child.
type Board { plan: List<Size?>, holders: Map<Size, Size> = Map(), offers: List<Offer> = [] }

fn Board.keeping(earlier: [Size?], choices: [List<Size>]) -> Board {
  claim result.is_sound(choices) and result.offers.is_empty()
  claim keeps_what_stands(result.plan, earlier, choices)

  var board = Board { plan: List.filled(choices.size, none) }
  for child in 0..min(earlier.size, choices.size) {
    invariant board.is_sound(choices)

    coat = earlier[child] else continue
    if choices[child].has(coat) and not board.holders.has(coat) { board.assign(coat, child) }
  }

  board
}

// Whoever held the coat is left with none.
fn Board.assign(edit self, coat: Size, child: Size) {
  if @holders.get(coat) is some(holder) { @plan[holder] = none }
  @holders[coat] = child
  @plan[child] = coat
}

// Finds a coat for a child who has none. If all of the child's choices are held, it takes one, and
// looks for another for the child who held it, and so on. That's Kuhn's search for an augmenting
// path. `asked` gathers the coats that it has tried.
fn Board.find_coat(
  edit self,
  child: Size,
  choices: [List<Size>],
  scarce: Set<Size>,
  edit asked: Set<Size>,
) -> Bool {
  proved require @is_sound(choices) and child < choices.size and @plan[child] is none
  proved require every coat: Size {
    if scarce.has(coat) or asked.has(coat) { @holders.has(coat) }
  }

  claim @is_sound(choices)

  // Nobody loses a coat in a reshuffle, and one that comes to nothing is undone.
  claim result == (@plan[child] is not none)
  claim result or (@plan == old @plan and @offers == old @offers)
  claim every other in 0..choices.size {
    other == child or (@plan[other] is none) == ((old @plan)[other] is none)
  }

  claim every coat: Size {
    if not result or scarce.has(coat) or (old asked).has(coat) {
      @holders.get(coat) == (old @holders).get(coat)
    }
  }

  // A coat that's held stays held, and only the first new offer can be of one that wasn't.
  claim every coat: Size {
    if (old @holders).has(coat) { @holders.has(coat) }
  }

  claim @offers.size >= (old @offers).size
  claim every turn, offer in @offers {
    if turn < (old @offers).size {
      offer == (old @offers)[turn]
    } else {
      @holders.has(offer.coat)
        and offer.child < choices.size
        and if offer.is_reshuffle {
          @holds_all(choices[offer.child])
        } else {
          turn == (old @offers).size and not (old @holders).has(offer.coat)
        }
    }
  }

  // It only gives up when it has tried everything.
  claim every coat in old asked { asked.has(coat) }
  claim result or are_among(choices[child], scarce, asked)
  claim result or every coat in asked {
    (old asked).has(coat) or @is_stuck(coat, choices, scarce, asked)
  }

  if choices[child].first_where(coat => not @holders.has(coat)) is some(free) {
    @assign(free, child)
    @offers.push(Offer { child, coat: free, is_reshuffle: false })
    return true
  }

  for at, coat in choices[child] {
    invariant @is_sound(choices) and @plan[child] is none
    invariant every other in 0..choices.size {
      (@plan[other] is none) == ((old @plan)[other] is none)
    }

    invariant every other: Size { @holders.get(other) == (old @holders).get(other) }
    invariant every other in old asked { asked.has(other) }
    invariant are_among(choices[child][..at], scarce, asked)
    invariant every other in asked {
      (old asked).has(other) or @is_stuck(other, choices, scarce, asked)
    }

    if scarce.has(coat) or asked.has(coat) { continue }
    asked.add(coat)
    holder = @holders.get(coat) else panic("a free coat would have been taken above")
    @assign(coat, child)
    if @find_coat(holder, choices, scarce, edit asked) {
      @offers.push(Offer { child, coat, is_reshuffle: true })
      return true
    }

    @assign(coat, holder)
  }

  false
}

// Which letters go out for a matching, and which of them are gold.
//
// Each offer is a letter, and it's gold just if it `is_reshuffle`. That means that it takes its
// coat from a child who has a letter for it already, to clothe one more. The search in
// matching.stet marks those as it makes them, and with no coat to steer, that's all there is to it.
//
// Steering changes the plan afterward, but clothes nobody more. So it makes no letter gold, and it
// turns one white in two cases:
// - Its coat now goes to another child. That child gets the coat's only letter.
// - Its child now has a spare coat in reach, and so needs no reshuffle.
//
// A white letter is always its coat's first. Any before it is withdrawn, or never sent.
import ./matching { Matching, Offer }

// The matching that leads to a steered `plan`, in place of the `usual` one. The followed coat's
// letter goes first, and that coat doesn't count as spare, since it's either offered or waiting.
pub fn for_steered_plan(
  take plan: List<Size?>,
  followed_coat: Size,
  choices: [List<Size>],
  usual: Matching,
) -> Matching {
  proved require plan.size == choices.size
  proved require every offer in usual.offers { offer.child < choices.size }
  claim result.plan == plan and result.uses_up_choices_before_reshuffling(choices, followed_coat)

  var drafts = drafted(plan, usual)
  drafts.sort_by(draft => draft.coat != followed_coat)

  // It works back from the last, so that it can leave out those that come before a white one.
  taken = Set.of(plan)
  var offers = List<Offer>(), has_white_letter = Set<Size?>()
  for draft in reverse drafts {
    invariant every at, later in offers {
      later.child < choices.size
        and if later.is_reshuffle {
          every coat in choices[later.child] { coat == followed_coat or taken.has(coat) }
        } else {
          has_white_letter.has(later.coat)
            and every earlier in at + 1..offers.size { offers[earlier].coat != later.coat }
        }
    }

    if has_white_letter.has(draft.coat) { continue }
    is_gold = draft.is_reshuffle
      and choices[draft.child].all(coat => coat == followed_coat or taken.has(coat))
    offers.push(Offer { ..draft, is_reshuffle: is_gold })
    if not is_gold { has_white_letter.add(draft.coat) }
  }

  // An earlier letter stands, unless its coat now goes to nobody or has a new white one.
  var kept = copy usual.kept
  for edit coat in kept {
    if coat is not none and (has_white_letter.has(coat) or not taken.has(coat)) { coat = none }
  }

  Matching { plan, kept, offers: offers.reversed() }
}

// A white letter for each coat that steering has moved, unless its new child has that letter
// already. Then the usual letters for all of the other coats.
fn drafted(plan: [Size?], usual: Matching) -> List<Offer> {
  proved require every offer in usual.offers { offer.child < plan.size }
  claim every draft in result { draft.child < plan.size }

  var moved = Set<Size?>(), drafts = List<Offer>()
  for child, offer in plan {
    if offer == usual.plan[child] { continue }
    moved.add(offer)
    moved.add(usual.plan[child])
    if offer is some(coat) and usual.kept[child] != coat {
      drafts.push(Offer { child, coat, is_reshuffle: false })
    }
  }

  drafts + usual.offers.filter(offer => not moved.has(offer.coat))
}

// Finds a plan that puts one coat first, or holds it back, at no cost to anyone. letters.stet then
// works out the letters for it. As in matching.stet, children and coats are only numbers here.
import ./matching { Matching, clothed_by, is_possible }

part proofs/steering

// The plan clothes as many as `most` does, and everyone who has an offer in `kept`.
pub spec fn is_fair(plan: [Size?], choices: [List<Size>], kept: [Size?], most: [Size?]) -> Bool {
  is_possible(plan, choices) and clothed_by(plan) >= clothed_by(most) and looks_after(plan, kept)
}

pub spec fn looks_after(plan: [Size?], kept: [Size?]) -> Bool {
  plan.size == kept.size and every child, offer in kept { offer is none or plan[child] is not none }
}

// `queue` has all of the children who could take the coat. It goes to the first of them whom any
// fair plan gives it to.
pub fn put_first(coat: Size, queue: [Size], choices: [List<Size>], usual: Matching) -> List<Size?> {
  proved require is_fair(usual.plan, choices, usual.kept, usual.plan)
  proved require every child: Size {
    queue.has(child) == (child < choices.size and choices[child].has(coat))
  }

  claim is_fair(result, choices, usual.kept, usual.plan)
  claim queue.is_empty() or any turn, child in queue {
    result[child] == coat and must_pass_over(queue[..turn], coat, choices, usual)
  }

  if queue.is_empty() { return usual.plan }

  // It halves its way to the shortest front of the queue that the coat can fairly be kept for.
  var plan = copy usual.plan
  var low = 0, high = queue.find_where(child => plan[child] == coat) else 0
  while low < high {
    invariant 0 <= low <= high < queue.size
    invariant is_fair(plan, choices, usual.kept, usual.plan)
    invariant is_kept_for(queue[..high + 1], coat, plan)
    invariant must_pass_over(queue[..low], coat, choices, usual)

    middle = (low + high) / 2
    match fair_plan(keeping_for(queue[..middle + 1], coat, choices), usual) {
      some(found) => (plan, high) = (found, middle)
      none => low = middle + 1
    }
  }

  // Either that child has the coat already, or nobody does.
  plan[queue[high]] = coat
  plan
}

// A fair plan that leaves the coat where it is, if there is one.
pub fn hold_back(coat: Size, choices: [List<Size>], usual: Matching) -> List<Size?>? {
  proved require is_fair(usual.plan, choices, usual.kept, usual.plan)
  claim match result {
    some(held) => is_fair(held, choices, usual.kept, usual.plan) and not held.has(coat)
    none => every other: List<Size?> {
      if is_fair(other, choices, usual.kept, usual.plan) { other.has(coat) }
    }
  }

  fair_plan(keeping_for([], coat, choices), usual)
}

// No fair plan gives the coat to any of these children.
pub spec fn must_pass_over(
  children: [Size],
  coat: Size,
  choices: [List<Size>],
  usual: Matching,
) -> Bool {
  every other: List<Size?> {
    if is_fair(other, choices, usual.kept, usual.plan) {
      every child, offer in other { offer != coat or not children.has(child) }
    }
  }
}

spec fn is_kept_for(children: [Size], coat: Size, plan: [Size?]) -> Bool {
  every child, offer in plan { offer != coat or children.has(child) }
}

// The choices that are left if only these children may have the coat.
fn keeping_for(children: [Size], coat: Size, choices: [List<Size>]) -> List<List<Size>> {
  claim result.size == choices.size and every child, left in result {
    every id: Size {
      left.has(id) == (choices[child].has(id) and (id != coat or children.has(child)))
    }
  }

  List.filled_by(
    choices.size,
    child => choices[child].filter(id => id != coat or children.has(child)),
  )
}

// A fair plan among these choices, which starts from the usual one.
fn fair_plan(choices: [List<Size>], usual: Matching) -> List<Size?>? {
  proved require usual.plan.size == choices.size and usual.kept.size == choices.size
  proved require matching.offers_no_coat_twice(usual.plan)
  claim match result {
    some(plan) => is_fair(plan, choices, usual.kept, usual.plan)
    none => every other: List<Size?> { not is_fair(other, choices, usual.kept, usual.plan) }
  }

  // Those who have to keep an offer are matched by themselves first, and then can't be left out.
  theirs = List.filled_by(choices.size, child => if usual.kept[child] is none {
    List<Size>()
  } else {
    choices[child]
  })

  their_plan = matching.best(theirs, usual.plan).plan
  for child, offer in usual.kept {
    if offer is not none and their_plan[child] is none {
      prove every other: List<Size?> { not is_fair(other, choices, usual.kept, usual.plan) } by {
        someone_is_left_out(child, their_plan, theirs, choices, usual.kept, other)
      }

      return none
    }
  }

  plan = matching.best(choices, filled_in(their_plan, usual.plan)).plan
  if clothed(plan) < clothed(usual.plan) { none } else { plan }
}

// The plan, with each of the `others` offers whose child and coat it leaves free.
fn filled_in(plan: [Size?], others: [Size?]) -> List<Size?> {
  proved require others.size == plan.size
  proved require matching.offers_no_coat_twice(plan) and matching.offers_no_coat_twice(others)
  claim result.size == plan.size and matching.offers_no_coat_twice(result)
  claim every child, offer in plan { offer is none or result[child] == offer }

  taken = Set.of(plan)
  List.filled_by(plan.size, child => if plan[child] is none and not taken.has(others[child]) {
    others[child]
  } else {
    plan[child]
  })
}

fn clothed(plan: [Size?]) -> Int {
  claim result == clothed_by(plan)

  plan.count(offer => offer is not none)
}

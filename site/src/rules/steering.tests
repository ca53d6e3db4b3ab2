// Tests the steered plans, along with the letters that letters.stet makes for them.
import random
import ./letters
import ./matching { Offer }

// The matching for coat 0, with its queue in this order.
fn steered(choices: [List<Size>], earlier: [Size?], queue: [Size]) -> Matching {
  usual = matching.best(choices, earlier)
  letters.for_steered_plan(put_first(0, queue, choices, usual), 0, choices, usual)
}

fn summary(offers: [Offer]) -> List<(Size, Size)> { offers.map(offer => (offer.child, offer.coat)) }

test "a coat that nobody was offered takes the place of another" {
  after = steered([[1, 0]], [1], [0])
  expect after.plan == [0] and after.kept == [none] and summary(after.offers) == [(0, 0)]
}

test "a child is passed over if their having the coat would clothe one fewer" {
  expect steered([[0], [0], [1, 0]], [], [2, 1, 0]).plan == [none, 0, 1]
}

test "a child is passed over if their having the coat would take away somebody's only offer" {
  expect steered([[0], [0]], [], [1, 0]).plan == [none, 0]
  expect steered([[0], [0]], [0], [1, 0]).plan == [0, none]
}

test "a child who had no offer can be left out, so that one who had can have another coat" {
  expect steered([[0, 1], [1], [0]], [0], [2, 0]).plan == [1, none, 0]
}

test "a reshuffle that steering makes needless is never offered" {
  choices: List<List<Size>> = [[1, 0], [1], [0]]
  expect summary(matching.best(choices, [1]).offers) == [(0, 0), (1, 1)]
  after = steered(choices, [1], [2, 0])
  expect after.plan == [1, none, 0] and after.kept == [1, none, none]
  expect summary(after.offers) == [(2, 0)]
}

// The matching that leaves coat 0 out.
fn held(choices: [List<Size>], earlier: [Size?]) -> Matching? {
  usual = matching.best(choices, earlier)
  letters.for_steered_plan(try hold_back(0, choices, usual), 0, choices, usual)
}

test "another coat takes the place of one that's held back, by a chain of offers if need be" {
  after = held([[0, 1], [1, 2]], [0, 1]) else panic("it wasn't held back")
  expect after.plan == [1, 2] and after.kept == [none, none]
  expect summary(after.offers) == [(0, 1), (1, 2)]
}

test "a coat isn't held back if that would clothe one fewer" {
  expect held([[0]], []) is none and held([[0, 1], [1]], [0]) is none
}

test "a reshuffle that clothes one more is still offered, though the coat is held back" {
  after = held([[1, 0, 2], [1]], [1]) else panic("it wasn't held back")
  expect after.plan == [2, 1] and after.kept == [1, none]
  expect summary(after.offers) == [(0, 2), (1, 1)]
}

// Every way of giving each child one of their choices, or none.
fn all_plans(choices: [List<Size>]) -> List<List<Size?>> {
  var plans: List<List<Size?>> = [[]]
  for coats in choices {
    offers: List<Size?> = coats.map(coat => some(coat)) + [none]
    plans = plans.flat_map(
      plan => offers.filter(one => one is none or not plan.has(one)).map(one => plan + [one])
    )
  }

  plans
}

test "the coat goes to the child that trying every plan finds, and the offers lead to that plan" {
  var rng = random.new(each(0..10)), passed_over = 0
  coats: List<Size> = [0, 1, 2, 3]
  for _ in 0..200 {
    choices = List.filled_by(6, _ => coats.filter(_ => rng.chance(0.35)))
    plans = all_plans(choices)
    earlier = plans[rng.below(plans.size)]
    var queue = List.filled_by(6, child => Size(child)).filter(child => choices[child].has(0))
    rng.shuffle(edit queue)

    most = plans.map(plan => plan.count(offer => offer is not none)).max()
    fair = plans.filter(
      plan => plan.count(offer => offer is not none) == most
        and every child in 0..6 { earlier[child] is none or plan[child] is not none }
    )
    best = queue.first_where(child => fair.any(plan => plan[child] == 0))
    after = steered(choices, earlier, queue)
    expect fair.has(after.plan) and after.plan.find(0) == best
    if best != queue.first() { passed_over += 1 }

    for child, offer in after.kept { expect offer is none or offer == earlier[child] }
    expect_offers_to_lead_to_plan(after)

    // Choosing again changes nothing.
    again = steered(choices, after.plan, queue)
    expect again.plan == after.plan and again.kept == after.plan and again.offers.is_empty()
  }

  expect passed_over > 10
}

test "a coat is held back just when some plan clothes as many without it, and nobody loses out" {
  var rng = random.new(each(0..10)), replaced = 0, needed = 0
  coats: List<Size> = [0, 1, 2, 3, 4]
  for _ in 0..200 {
    choices = List.filled_by(4, _ => coats.filter(_ => rng.chance(0.4)))
    plans = all_plans(choices)
    earlier = plans[rng.below(plans.size)]
    usual = matching.best(choices, earlier)
    most = plans.map(plan => plan.count(offer => offer is not none)).max()
    without =
      plans.filter(plan => plan.count(offer => offer is not none) == most and not plan.has(0))
    after = held(choices, earlier) else {
      expect without.is_empty()
      needed += 1
      continue
    }

    expect without.has(after.plan)
    expect after.plan.map(offer => offer is none) == usual.plan.map(offer => offer is none)
    if usual.plan.has(0) { replaced += 1 } else { expect after == usual }
    expect_offers_to_lead_to_plan(after)

    // Choosing again changes nothing.
    expect held(choices, after.plan) == Matching { plan: after.plan, kept: after.plan, offers: [] }
  }

  expect replaced > 10 and needed > 10
}

fn expect_offers_to_lead_to_plan(after: Matching) {
  var holders = Map<Size, Size>()
  for child, offer in after.kept {
    if offer is some(coat) { holders[coat] = child }
  }

  for offer in after.offers {
    expect offer.is_reshuffle == holders.has(offer.coat)
    holders[offer.coat] = offer.child
  }

  expect holders.size == after.plan.count(offer => offer is not none)
  expect holders.all((coat, child) => after.plan[child] == coat)
}

test "a reshuffle is needless if steering leaves its child another coat, but not a waiting one" {
  // Child 2 only gets coat 2 by a reshuffle, until coat 0 frees coat 1.
  choices: List<List<Size>> = [[1, 0], [2, 3], [2, 1]]
  expect summary(matching.best(choices, []).offers) == [(0, 1), (1, 2), (1, 3), (2, 2)]
  expect summary(steered(choices, [], [0]).offers) == [(0, 0), (1, 3), (2, 2)]
  expect steered(choices, [1, 2], [0]).kept == [none, none, none]

  waiting = held([[0, 1], [2, 3], [2, 0]], []) else panic("it wasn't held back")
  expect summary(waiting.offers) == [(0, 1), (1, 2), (1, 3), (2, 2)]
}

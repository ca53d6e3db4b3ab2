type FewCoats = Int where 0 <= it < 5

// Tries every plan for the children from `child` on.
fn most_by_trying_all(choices: [List<Size>], child: Int, taken: [Size]) -> Int {
  if child == choices.size { return 0 }
  var most = most_by_trying_all(choices, child + 1, taken)
  for coat in Set.of(choices[child]) {
    if taken.has(coat) { continue }
    most = max(most, 1 + most_by_trying_all(choices, child + 1, taken + [coat]))
  }

  most
}

test "earlier offers are reshuffled to clothe one more" {
  matching = best([[0, 1], [1, 2], [0]], [])
  expect matching.plan == [1, 2, 0]
  expect matching.offers.map(offer => (offer.child, offer.coat))
    == [(0, 0), (1, 1), (1, 2), (0, 1), (2, 0)]
}

test "nothing is reshuffled while a coat is free" {
  expect best([[0, 2], [0, 1]], []).plan == [0, 1]
}

test "a reshuffle that clothes nobody more is undone, and leaves no offers behind" {
  matching = best([[0, 1], [0, 1], [0, 1], []], [])
  expect matching.plan == [0, 1, none, none]
  expect matching.offers.size == 2
}

test "earlier offers stand, unless they're no longer possible" {
  matching = best([[0, 1], [2], [1, 3]], [1, 9, 1])
  expect matching.plan == [1, 2, 3]
  expect matching.offers.map(offer => offer.child) == [1, 2]
}

test "one reshuffle can pass through a thousand children" {
  var choices: List<List<Size>> = List.filled_by(1000, child => [child, child + 1])
  choices.push([0])
  expect best(choices, []).plan.all(coat => coat is not none)
}

test "it clothes as many as trying every plan does" (
  wishes: List<List<FewCoats>>,
  earlier: List<FewCoats?>,
) {
  choices = wishes[..min(wishes.size, 6)].map(coats => coats.map(coat => Size(coat)))
  plan = best(choices, earlier.map(offer => offer.map(coat => Size(coat)))).plan
  expect plan.count(coat => coat is not none) == most_by_trying_all(choices, 0, [])
}

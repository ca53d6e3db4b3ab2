fn percent_warm(town: Town) -> Int { town.census().worn * 100 / town.children.size }

test "the town opens with thousands of children, well-traveled coats and a quilt begun" {
  var rng = random.new(1)
  layout = Layout(edit rng)
  town = settle(layout, old_ties(layout, edit rng), edit rng)
  expect town.children.size >= 2000 and town.quilt.size > 500
  expect town.coats.any(coat => Set.of(coat.journey.map(stop => stop.house)).size >= 6)
}

test "more ties clothe more children, from the same supply of coats" {
  var rng = random.new(1)
  layout = Layout(edit rng)
  var ties = old_ties(layout, edit rng)
  var town = settle(layout, ties, edit rng)
  live_to_winter(edit town, ties, edit rng)
  expect percent_warm(town) < 70

  for (ties_each, percent) in [(2, 90), (8, 99)] {
    for house in 0..layout.houses.size {
      for _ in 0..ties_each { ties.tie(house, rng.below(layout.houses.size)) }
    }

    town.end_winter()
    live_to_winter(edit town, ties, edit rng)
    expect percent_warm(town) >= percent
  }

  expect town.coats.size - town.quilt.size == town.children.size * 135 / 100
}

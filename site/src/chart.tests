import ./rules/child { Child }
import ./rules/swap
import ./rules/ties { Ties }

test "the bars rise as children get coats, and the oldest winters drop off the chart" {
  var town = Town(1, 1, List.filled(5, Child { home: 0, height: 900 }))
  expect bars(town) == [0]
  for _ in 0..4 {
    town.end_winter()
    town.sew(0, 1, 999)
    _ = swap.send_coats(edit town, Ties(1), [])
    town.deliver_all()
  }

  expect bars(town) == [0, 20, 40, 60, 80] and first_year(town) == 1
  for _ in 0..21 { town.end_winter() }
  expect bars(town) == [40, 60] + List.filled(22, 80) and first_year(town) == 3
}

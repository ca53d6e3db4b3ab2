test "a tie is made once, runs both ways, and can be snipped from either end" {
  var ties = Ties(4)
  expect ties.tie(2, 0)
  expect ties.tie(2, 3)
  expect not ties.tie(0, 2)
  expect not ties.tie(1, 1)
  expect ties.pairs() == [(0, 2), (2, 3)]
  ties.snip(0, 2)
  expect ties.pairs() == [(2, 3)]
}

// Frames that end at these times of year fall on each chore, and just to either side of it.
fn frame_ends(spring: F64, others: [u8]) -> List<F64> {
  near_chores = [9.0, 12.5, 15.5, 22.0, 44.0].flat_map(at => [at - 1e-8, at, at + 1e-8].list())
  (near_chores + others.map(share => F64(share) * 44.0 / 256.0)).sorted().map(time => spring + time)
}

test "in any year, each chore is due once, and the swap is on from the offers until spring" (
  year: u16,
  others: List<u8>,
) {
  var clock = F64(year) * 44.0, done = List<Chore>()
  for end in frame_ends(clock, others) {
    done.append(chores_between(clock, end).map(((_, chore)) => chore))
    clock = end
    expect swap_at(clock) == match done.last() {
      some(:offer) => Swap.offering
      some(:send) => Swap.sending
      else => Swap.closed
    }

    if done.last() == Chore.offer { expect season(clock) == :autumn }
  }

  expect done == [:grow, :sew, :offer, :send, :mend]
}

test "a step to the next autumn lands on its very start, whatever is rounded on the way" (
  year: u8,
  share: u32,
) {
  clock = F64(year) * 44.0 + F64(share) * 44.0 / 4294967311.0
  landed = clock + (next_autumn(clock) - clock)
  expect time_of_year(landed) == 15.0 and clock < landed <= clock + 44.0
}

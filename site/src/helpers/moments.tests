// The tests' one clock. A moment is how many seconds of town time have passed since the page
// opened.
import ../calendar { Chore, Season }
import ../world { World }

// The page opens in the autumn of year 21, with that year's coats on their way.
pub const opening = 0.0
pub const winter = 8.5

// These are in year 22.
pub const spring = 19.5
pub const summer = 26.5
pub const autumn = 34.5
pub const letters_go_out = 35.0
pub const letters_are_out = 37.5  // This is well clear of either end of the offers.
pub const coats_set_off = 41.5
pub const next_winter = 52.5

pub fn years(count: Int) -> F64 { F64(count) * 44.0 }

// What World.clock reads at a moment. It counts from the spring before the page opened.
pub fn clock_at(moment: F64) -> F64 { 24.5 + moment }

pub fn now(world: World) -> F64 { world.clock - clock_at(opening) }

test "each moment is where the calendar has it" {
  expect now(World(1)) == opening and years(1) == calendar.year_seconds
  expect [winter, spring, summer, autumn, next_winter].map(
    moment => calendar.time_of_year(clock_at(moment))
  ) == [Season.winter, :spring, :summer, :autumn, :winter].map(season => season.starts)
  expect calendar.chores_between(clock_at(autumn), clock_at(next_winter))
    == [(clock_at(letters_go_out), Chore.offer), (clock_at(coats_set_off), Chore.send)]
  expect calendar.swap_at(clock_at(letters_are_out)) == :offering
}

// The town's year, which is measured in seconds from the start of spring.

pub const year_seconds = 44.0

pub table Season | title: Str | starts: F64 | ends: F64 {
  spring         | "Spring"   | 0.0         | 7.0
  summer         | "Summer"   | 7.0         | 15.0
  autumn         | "Autumn"   | 15.0        | 33.0
  winter         | "Winter"   | 33.0        | year_seconds
}

// `clock` counts seconds over all the years.
pub fn time_of_year(clock: F64) -> F64 { clock - (clock / year_seconds).floor() * year_seconds }

pub fn next_spring(clock: F64) -> F64 { ((clock / year_seconds).floor() + 1.0) * year_seconds }

expect next_spring(43.9) == 44.0 and next_spring(44.0) == 88.0

// The next start of autumn, which is a whole year away if autumn has just started.
pub fn next_autumn(clock: F64) -> F64 {
  this_year = next_spring(clock) - year_seconds + Season.autumn.starts
  if this_year > clock { this_year } else { this_year + year_seconds }
}

expect next_autumn(14.9) == 15.0 and next_autumn(15.0) == 59.0 and next_autumn(44.0) == 59.0

pub fn season(clock: F64) -> Season {
  Season.all.first_where(one => time_of_year(clock) < one.ends) else :winter
}

expect season(0.0) == :spring and season(14.9) == :summer and season(15.0) == :autumn
expect season(year_seconds * 3.0 - 0.1) == :winter and season(year_seconds * 3.0) == :spring

// What happens each year, and when. What it sets moving leaves over the next `spread` seconds.
pub table Chore | at: F64 | spread: F32 {
  mend          | 0.0     | 3
  grow          | 9.0     | 0
  sew           | 12.5    | 0
  offer         | 15.5    | 3
  send          | 22.0    | 3.5
}

// The chores that fall after one time and up to another, in order.
pub fn chores_between(from: F64, to: F64) -> List<(F64, Chore)> {
  var due = List<(F64, Chore)>(), spring = from - time_of_year(from)
  while spring <= to {
    for chore in Chore.all {
      if from < spring + chore.at <= to { due.push((spring + chore.at, chore)) }
    }

    spring += year_seconds
  }

  due
}

expect chores_between(15.5, 45.0) == [(22.0, Chore.send), (44.0, Chore.mend)]
expect chores_between(15.0, 15.5) == [(15.5, Chore.offer)] and chores_between(9.0, 9.0).is_empty()

// Offers can be reshuffled until the coats are sent. After that, and until spring, a child who
// still has none is sent one as soon as a new tie allows.
pub type Swap = closed | offering | sending

pub fn swap_at(clock: F64) -> Swap {
  time = time_of_year(clock)
  if time < Chore.offer.at { :closed } else if time < Chore.send.at { :offering } else { :sending }
}

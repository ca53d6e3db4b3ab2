// The town's year, which is measured in seconds from the start of spring.

pub const year_seconds = 44.0

pub table Season | title: Str | starts: F64 | ends: F64 {
  spring         | "Spring"   | 0.0         | 7.0
  summer         | "Summer"   | 7.0         | 15.0
  autumn         | "Autumn"   | 15.0        | 33.0
  winter         | "Winter"   | 33.0        | year_seconds
}

// `clock` counts seconds over all the years.
pub fn time_of_year(clock: F64) -> F64 { clock - (clock / year_seconds).floor() * year_seconds }

pub fn season(clock: F64) -> Season {
  Season.all.first_where(one => time_of_year(clock) < one.ends) else :winter
}

expect season(0.0) == :spring and season(14.9) == :summer and season(15.0) == :autumn
expect season(year_seconds * 3.0 - 0.1) == :winter and season(year_seconds * 3.0) == :spring

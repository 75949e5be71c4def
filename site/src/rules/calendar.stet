// The page shows only some of the gully's days, and numbers those from 0. Five of them fall in the
// first year: two in the crew's autumn, and one in each other season. From then on it shows one day
// a year, each a season later than the last.

pub const crew_days = 2
const first_year_days = 5

pub table Season | title: Str {
  autumn         | "Autumn"
  winter         | "Winter"
  spring         | "Spring"
  summer         | "Summer"
}

pub fn season(day: Int) -> Season { Season.all[max(day - 1, 0) % 4] }

pub fn year(day: Int) -> Int {
  if day < first_year_days { 1 } else { day - first_year_days + 2 }
}

pub fn last_day_of(shown_year: Int) -> Int { shown_year + first_year_days - 2 }

pub fn is_crew_here(day: Int) -> Bool { 0 <= day < crew_days }

expect [0, 1, 2, 3, 4, 5].map(season) == [:autumn, :autumn, :winter, :spring, :summer, :autumn]
expect [0, 4, 5, 6, 33].map(year) == [1, 1, 2, 3, 30]
expect [1, 2, 30].map(last_day_of) == [4, 5, 33]

// The crew works through one autumn, and never comes back.
pub proof fn crew_stays_one_autumn(day: Size) {
  claim is_crew_here(day) == (year(day) == 1 and season(day) == :autumn)
}

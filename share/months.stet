// Calendar months, as numbers that can be compared and counted through.
import time

// The number of months since January of the year 0.
pub type Month = Int where 0 <= it <= 130_000

// How many months the appeal plans for.
pub const horizon = 60

pub fn of(year: time.Year, month: time.Month) -> Month { year * 12 + month - 1 }

// The first month in which a gift that's agreed now can be used. This month's supplies have already
// been bought.
pub fn first_usable(now: Moment) -> Month {
  today = time.date(now)
  of(today.year, today.month) + 1
}

pub fn is_in_horizon(month: Month, first_month: Month) -> Bool {
  first_month <= month < first_month + horizon
}

pub fn year(month: Month) -> Int { month / 12 }
pub fn in_year(month: Month) -> time.Month { month % 12 + 1 }

test "December's gifts are used from January" {
  expect first_usable(time.parse("2026-12-01T00:00:00Z") else never) == of(2027, 1)
  expect first_usable(time.parse("2026-12-31T23:59:59Z") else never) == of(2027, 1)
  expect first_usable(time.parse("2027-01-01T00:00:00Z") else never) == of(2027, 2)
  expect year(of(2026, 12)) == 2026 and in_year(of(2026, 12)) == 12
}

// Calendar arithmetic. A subscription's dates are limited to years that are far from the ends of
// the calendar, so running off it would be a bug.
import time { Date }

// Counts months from the start of the calendar, so that they can be subtracted.
pub fn month_number(day: Date) -> Int { Int(day.year) * 12 + day.month }

pub fn days_later(day: Date, count: Int) -> Date {
  day.plus_days(count) else panic("the date is outside the calendar")
}

pub fn months_later(day: Date, count: Int) -> Date {
  day.plus_months(count) else panic("the date is outside the calendar")
}

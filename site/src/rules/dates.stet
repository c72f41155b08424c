// Calendar arithmetic. A subscription's dates are limited to years that are far from the ends of
// the calendar, so running off it would be a bug.
import time { Date }

// Counts months from the start of the calendar, so that they can be subtracted.
pub fn month_number(day: Date) -> Int { Int(day.year) * 12 + day.month }

pub fn days_later(day: Date, count: Int) -> Date {
  day.plus_days(count) else panic("the date is outside the calendar")
}

pub fn months_later(day: Date, count: Int) -> Date {
  day.plus_months(count) else panic("the date is outside the calendar")
}

// Returns the first day after the year that begins on this one. A year from February 29 includes
// February 28.
pub fn year_later(day: Date) -> Date {
  claim result.year == day.year + 1
  claim if day.month == 2 and day.day == 29 {
    result.month == 3 and result.day == 1
  } else {
    result.month == day.month and result.day == day.day
  }

  if day.month == 2 and day.day == 29 {
    months_later(day, 13).with_day(1)
  } else {
    months_later(day, 12)
  }
}

pub fn last_day_of_year_from(day: Date) -> Date { days_later(year_later(day), -1) }

// How long before a renewal a provider has to be told.
import json { Json }
import time { Date }
import ./dates { days_later, month_number, months_later }
import ./schedule { Unit }

pub type NoticeLength = Int where 1 <= it <= 365

// The shortest notice is one day, since on the day of a renewal the money may already have gone.
pub data Notice { length: NoticeLength = 1, unit: Unit = :days }

pub Notice is Json

// This defines when notice is early enough to avoid a renewal.
pub fn Notice.is_in_time_for(self, renewal: Date, given: Date) -> Bool {
  claim if result { given < renewal }

  match @unit {
    :days => time.days_between(given, renewal) >= @length
    :months => {
      months_ahead = month_number(renewal) - month_number(given)
      months_ahead > @length or (months_ahead == @length and given.day <= renewal.day)
    }
  }
}

// Returns the last day on which notice avoids this renewal.
pub fn Notice.last_day_for(self, renewal: Date) -> Date {
  claim every day: Date { @is_in_time_for(renewal, day) == (day <= result) }

  // It counts back just the notice that's asked for. A month that's too short gives its last day.
  claim if @unit == :days { time.days_between(result, renewal) == @length }
  claim if @unit == :months {
    (renewal.year - result.year) * 12 + renewal.month - result.month == @length
      and result.day == min(Int(renewal.day), time.days_in_month(result.year, result.month))
  }

  match @unit {
    :days => days_later(renewal, -@length)
    :months => months_later(renewal, -@length)
  }
}

// Returns the first day on which a renewal is avoided by notice that was given on this day.
pub fn Notice.runs_out(self, given: Date) -> Date {
  claim every day: Date { @is_in_time_for(day, given) == (day >= result) }

  match @unit {
    :days => days_later(given, @length)
    :months => {
      // A month's notice on January 31 is too late for February 28.
      later = months_later(given, @length)
      if later.day < given.day { days_later(later, 1) } else { later }
    }
  }
}

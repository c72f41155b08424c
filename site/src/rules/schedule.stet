// The days on which a subscription renews.
import json { Json }
import time { Date }
import ./dates { days_later, month_number, months_later }

pub type Unit = days | months

pub table Period | unit: Unit | length: Int | label: Str {
  weekly         | :days      | 7           | "every week"
  two_weekly     | :days      | 14          | "every 2 weeks"
  four_weekly    | :days      | 28          | "every 4 weeks"
  monthly        | :months    | 1           | "every month"
  two_monthly    | :months    | 2           | "every 2 months"
  quarterly      | :months    | 3           | "every 3 months"
  half_yearly    | :months    | 6           | "every 6 months"
  yearly         | :months    | 12          | "every year"
  two_yearly     | :months    | 24          | "every 2 years"
}

pub type DayOfMonth = Int where 1 <= it <= 31

// `usual_day` is kept apart from `first`, since a charge on February 28 may belong to a schedule
// that bills on the 28th, 29th, 30th or last day. The last day is 31.
pub data Schedule { first: Date, period: Period, usual_day: DayOfMonth }
  where first.day == min(usual_day, time.days_in_month(first.year, first.month))

pub Unit is Json
pub Period is Json
pub Schedule is Json

// This defines a renewal day. The functions that find them are proved against it.
pub fn Schedule.renews_on(self, day: Date) -> Bool {
  if day < @first { return false }

  match @period.unit {
    :days => time.days_between(@first, day) % @period.length == 0
    :months => (month_number(day) - month_number(@first)) % @period.length == 0
      and day.day == min(@usual_day, time.days_in_month(day.year, day.month))
  }
}

// Returns the first renewal on or after `from`.
pub fn Schedule.next(self, from: Date) -> Date {
  claim result >= from and @renews_on(result)
  claim every day: Date {
    if from <= day < result { not @renews_on(day) }
  }

  if from <= @first { return @first }

  match @period.unit {
    :days => days_later(@first, @period.round_up(time.days_between(@first, from)))
    :months => {
      has_passed = from.day > @usual_day
      months = month_number(from) - month_number(@first) + if has_passed { 1 } else { 0 }
      months_later(@first, @period.round_up(months)).with_day(@usual_day)
    }
  }
}

// Rounds a number of days or months up to a whole number of periods.
fn Period.round_up(self, count: Int) -> Int {
  require count >= 0
  claim result >= count and result % @length == 0
  claim every other in count..result { other % @length != 0 }

  count.ceil_div(@length) * @length
}

// Lists the renewals from `from` up to, but not including, `until`.
pub fn Schedule.between(self, from: Date, until: Date) -> List<Date> {
  claim every day: Date { result.has(day) == (from <= day < until and @renews_on(day)) }
  claim every i in 1..result.size { result[i - 1] < result[i] }

  var renewals = List<Date>(), renewal = @next(from)
  while renewal < until {
    invariant from <= renewal and @renews_on(renewal)
    invariant every day: Date {
      renewals.has(day) == (from <= day < until and day < renewal and @renews_on(day))
    }

    invariant every i in 1..renewals.size { renewals[i - 1] < renewals[i] }

    renewals.push(renewal)
    renewal = @next(days_later(renewal, 1))
  }

  renewals
}

// Monthly billing on the last day takes each month's last day and no other, and an earlier
// billing day comes back after a month that's too short for it.
pub proof fn short_months_cause_no_drift(schedule: Schedule, day: Date) {
  require schedule.period == :monthly and day >= schedule.first

  spec last_day = time.days_in_month(day.year, day.month)
  claim if schedule.usual_day >= last_day { schedule.renews_on(day) == (day.day == last_day) }
  claim if schedule.usual_day <= last_day {
    schedule.renews_on(day) == (day.day == schedule.usual_day)
  }
}

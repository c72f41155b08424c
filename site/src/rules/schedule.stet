// The days on which a subscription renews.
import json { Json }
import time { Date }
import ./dates { days_later, month_number, months_later }

pub type Unit = days | months

pub table Period | unit: Unit | length: Int | label: Str {
  weekly         | :days      | 7           | "every week"
  two_weekly     | :days      | 14          | "every 2 weeks"
  four_weekly    | :days      | 28          | "every 4 weeks"
  monthly        | :months    | 1           | "every month"
  two_monthly    | :months    | 2           | "every 2 months"
  quarterly      | :months    | 3           | "every 3 months"
  half_yearly    | :months    | 6           | "every 6 months"
  yearly         | :months    | 12          | "every year"
  two_yearly     | :months    | 24          | "every 2 years"
}

pub type DayOfMonth = Int where 1 <= it <= 31

// `usual_day` is kept apart from `first`, since a charge on February 28 may belong to a schedule
// that bills on the 28th, 29th, 30th or last day. The last day is 31.
pub data Schedule { first: Date, period: Period, usual_day: DayOfMonth }
  where first.day == min(usual_day, time.days_in_month(first.year, first.month))

pub Unit is Json
pub Period is Json
pub Schedule is Json

// This defines a renewal day. The functions that find them are proved against it.
pub fn Schedule.renews_on(self, day: Date) -> Bool {
  claim if day <= @first { result == (day == @first) }

  if day < @first { return false }

  match @period.unit {
    :days => time.days_between(@first, day) % @period.length == 0
    :months => (month_number(day) - month_number(@first)) % @period.length == 0
      and day.day == min(@usual_day, time.days_in_month(day.year, day.month))
  }
}

// Returns the first renewal on or after `from`.
pub fn Schedule.next(self, from: Date) -> Date {
  claim result >= from and @renews_on(result)
  claim every day: Date {
    if from <= day < result { not @renews_on(day) }
  }

  if from <= @first { return @first }

  match @period.unit {
    :days => days_later(@first, @period.round_up(time.days_between(@first, from)))
    :months => {
      has_passed = from.day > @usual_day
      months = month_number(from) - month_number(@first) + if has_passed { 1 } else { 0 }
      months_later(@first, @period.round_up(months)).with_day(@usual_day)
    }
  }
}

// Returns the renewal before this one, as if billing had always gone on.
pub fn Schedule.period_before(self, renewal: Date) -> Date {
  match @period.unit {
    :days => days_later(renewal, -@period.length)
    :months => months_later(renewal, -@period.length).with_day(@usual_day)
  }
}

// Rounds a number of days or months up to a whole number of periods.
fn Period.round_up(self, count: Int) -> Int {
  require count >= 0
  claim result >= count and result % @length == 0
  claim every other in count..result { other % @length != 0 }

  count.ceil_div(@length) * @length
}

// Lists the renewals from `from` up to, but not including, `until`.
pub fn Schedule.between(self, from: Date, until: Date) -> List<Date> {
  claim every day: Date { result.has(day) == (from <= day < until and @renews_on(day)) }
  claim every i in 1..result.size { result[i - 1] < result[i] }

  var renewals = List<Date>(), renewal = @next(from)
  while renewal < until {
    invariant from <= renewal and @renews_on(renewal)
    invariant every day: Date {
      renewals.has(day) == (from <= day < until and day < renewal and @renews_on(day))
    }

    renewals.push(renewal)
    renewal = @next(days_later(renewal, 1))
  }

  renewals
}

// Returns the renewal that's next once `count` have been skipped, of which `renewal` is the first.
pub fn Schedule.skip(self, renewal: Date, count: Size) -> Date {
  proved require @renews_on(renewal)
  claim @renews_on(result) and result >= renewal
  claim if count > 0 { result > renewal }
  claim if @between(renewal, result) returns skipped { skipped.size == count }

  var later = renewal
  spec var passed: List<Date> = []
  for i in 0..count {
    invariant @renews_on(later) and later >= renewal and passed.size == i

    // `passed` has just the renewals that have been skipped so far.
    invariant every day: Date {
      passed.has(day) == (renewal <= day < later and @renews_on(day))
    }

    spec passed += [later]
    later = @next(days_later(later, 1))
  }

  proof is_listed_by_between(self, renewal, later, passed)
  later
}

// There's only one way to list a span's renewals in order.
proof fn is_listed_by_between(schedule: Schedule, from: Date, until: Date, days: [Date]) {
  require every day: Date {
    days.has(day) == (from <= day < until and schedule.renews_on(day))
  }

  require every i in 1..days.size { days[i - 1] < days[i] }
  claim if schedule.between(from, until) returns listed { listed == days }

  if schedule.between(from, until) returns listed {
    same_members_sorted(listed, days, (a, b) => a < b)
  }
}

// These say which months are billed without using Period's columns or `month_number`, so that a
// slip in one of those can't change a rule along with the code.
spec fn Period.is_in_weeks(self) -> Bool { self is :weekly | :two_weekly | :four_weekly }

spec fn Schedule.bills_in_month_of(self, day: Date) -> Bool {
  (years, months) = (Int(day.year) - @first.year, Int(day.month) - @first.month)
  match @period {
    :monthly => true
    :two_monthly => months % 2 == 0
    :quarterly => months % 3 == 0
    :half_yearly => months % 6 == 0
    :yearly => months == 0
    :two_yearly => months == 0 and years % 2 == 0
    :weekly | :two_weekly | :four_weekly => true
  }
}

// Whatever the period, a month that's billed has one renewal. That's on its last day if it's too
// short for the usual one, and the usual day comes back in each month that has it.
pub proof fn short_months_cause_no_drift(schedule: Schedule, day: Date) {
  require not schedule.period.is_in_weeks() and day >= schedule.first

  spec last_day = time.days_in_month(day.year, day.month)
  spec is_billed = schedule.bills_in_month_of(day)
  claim if schedule.usual_day >= last_day {
    schedule.renews_on(day) == (is_billed and day.day == last_day)
  }

  claim if schedule.usual_day <= last_day {
    schedule.renews_on(day) == (is_billed and day.day == schedule.usual_day)
  }
}

// Quarterly billing on the 31st falls on the day before the 1st, in every third month.
pub proof fn quarters_end_with_their_month(schedule: Schedule, day: Date, next_day: Date) {
  require schedule.period == :quarterly and schedule.usual_day == 31
  require day >= schedule.first and day.plus_days(1) == next_day

  claim schedule.renews_on(day) == (day.month % 3 == schedule.first.month % 3 and next_day.day == 1)
}

// Yearly billing on February 29 falls on the 28th, until there's a 29th again.
pub proof fn leap_day_comes_back(schedule: Schedule, day: Date) {
  require schedule.period == :yearly and schedule.first.month == 2 and schedule.usual_day >= 29
  require day >= schedule.first

  spec is_leap_year = day.year % 4 == 0 and (day.year % 100 != 0 or day.year % 400 == 0)
  spec last_day = if is_leap_year { 29 } else { 28 }
  claim schedule.renews_on(day) == (day.month == 2 and day.day == last_day)
}

// Billing by the week takes no notice of where a month ends.
pub proof fn weeks_ignore_months(schedule: Schedule, day: Date) {
  spec days = time.days_between(schedule.first, day)
  spec renews = schedule.renews_on(day)
  claim if schedule.period == :weekly { renews == (days >= 0 and days % 7 == 0) }
  claim if schedule.period == :two_weekly { renews == (days >= 0 and days % 14 == 0) }
  claim if schedule.period == :four_weekly { renews == (days >= 0 and days % 28 == 0) }
}

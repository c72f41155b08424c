// The renewals at which a change can be made to start.
import time { Date }
import ./dates { days_later, months_later }
import ./decision { Entry }
import ./subscription { is_plausible }

const months_ahead = 24

// Behind a pause that's ticked off, the change is a cancellation, and waits for the pause's end.
fn pause_end(entry: Entry, today: Date) -> Date? {
  if entry.is_done() and entry.effect(today) is :paused(_, until) {
    until
  } else {
    entry.not_before()
  }
}

spec fn can_start_on(day: Date, entry: Entry, today: Date) -> Bool {
  entry.subscription.schedule.renews_on(day)
    and entry.subscription.notice.is_in_time(today, day)
    and day >= (pause_end(entry, today) else day)
}

pub fn soonest_start(entry: Entry, today: Date) -> Date {
  claim can_start_on(result, entry, today)
  claim every day: Date {
    if can_start_on(day, entry, today) { result <= day }
  }

  avoidable = entry.subscription.first_avoidable(today)
  if pause_end(entry, today) is some(day) and avoidable < day {
    entry.subscription.schedule.next(day)
  } else {
    avoidable
  }
}

// Lists the renewals that can be picked, from the soonest to any that's two years from today.
pub fn start_days(entry: Entry, today: Date) -> List<Date> {
  claim every day: Date {
    is_within_two_years = (day.year - 2, day.month, day.day) <= (today.year, today.month, today.day)
    result.has(day)
      == (can_start_on(day, entry, today) and is_within_two_years and is_plausible(day))
  }

  until = days_later(months_later(today, months_ahead), 1)
  entry.subscription.schedule.between(soonest_start(entry, today), until)
    .filter(day => is_plausible(day))
}

// The renewals at which a change can be made to start.
import time { Date }
import ./bill { accounts_of, has_effect, has_effects, has_in_bundles }
import ./dates { days_later, months_later }
import ./decision { Entry, Stage }
import ./forecast { Scope }
import ./subscription { Id, Subscription, is_plausible }

const months_ahead = 24

// Behind a pause that's ticked off, the change is a cancellation, and waits for the pause's end.
fn pause_end(entry: Entry, today: Date) -> Date? {
  if entry.is_ticked() and entry.effect(today) is :paused(_, until) {
    until
  } else {
    entry.prior_pause_ends()
  }
}

spec fn can_start_on(day: Date, entry: Entry, today: Date) -> Bool {
  entry.subscription.can_start_on(day, today, pause_end(entry, today))
}

pub fn soonest_start(entry: Entry, today: Date) -> Date {
  claim can_start_on(result, entry, today)
  claim every day: Date {
    if can_start_on(day, entry, today) { result <= day }
  }

  entry.subscription.first_avoidable(today, earliest: pause_end(entry, today))
}

// Lists the renewals that can be picked, from the soonest to any that's two years from today.
pub fn start_days(entry: Entry, today: Date) -> List<Date> {
  claim every day: Date {
    is_within_two_years = (day.year - 2, day.month, day.day) <= (today.year, today.month, today.day)
    result.has(day)
      == (can_start_on(day, entry, today) and is_within_two_years and is_plausible(day))
  }

  until = days_later(months_later(today, months_ahead), 1)
  entry.subscription.schedule.between(soonest_start(entry, today), until)
    .filter(day => is_plausible(day) and entry.subscription.is_in_time_for(day, today))
}

// Prices decide what a change saves, and never when it starts or what it costs to leave.
pub proof fn prices_move_no_change(entry: Entry, priced: Subscription, today: Date) {
  spec subscription = Subscription {
    ..entry.subscription,
    price: priced.price,
    later_prices: priced.later_prices,
  }

  spec edited = Entry { ..entry, subscription }
  claim if has_effect(entry, today) {
    edited.effect(today) == entry.effect(today)
      and edited.after_pause(today).effect(today) == entry.after_pause(today).effect(today)
  }
}

spec fn is_deferred_past(day: Date, entry: Entry, stage: Stage) -> Bool {
  decision = if stage == :first { entry.decision } else { entry.cancellation }
  decision?.deferred_to is some(picked) and day < picked
}

// A deferred change alters no charge before the day that was picked, on any subscription.
pub proof fn deferred_change_alters_nothing_sooner(
  entries: [Entry],
  id: Id,
  stage: Stage,
  today: Date,
  day: Date,
) {
  require has_effects(entries, today)
  require every entry in entries {
    entry.subscription.id != id or is_deferred_past(day, entry, stage)
  }

  spec scope = Scope.only(id, stage)
  spec accounts = accounts_of(entries, today)
  spec unchanged = bill.without(accounts, scope)
  claim every account in accounts {
    account.due_on(day, accounts) == account.without(scope).due_on(day, unchanged)
  }

  prove every account in accounts { account.is_alike_on(day, account.without(scope)) }
  prove every other: Id {
    has_in_bundles(accounts, other, day) == has_in_bundles(unchanged, other, day)
  }
}

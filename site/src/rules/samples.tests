// Helpers that the rules' tests share.
import time { Date }
import ./decision { Choice, Decision, Entry }
import ./schedule { Schedule }
import ./subscription { Cents, Id, LaterPrice, Subscription }

pub fn date(text: Str) -> Date { Date.parse(text) else panic("that isn't a date") }

pub fn monthly(id: Id, name: Str, price: Cents, first_charge: Str) -> Subscription {
  first = date(first_charge)
  Subscription {
    id,
    name,
    price,
    schedule: Schedule { first, period: :monthly, usual_day: first.day },
  }
}

pub fn later(price: Cents, from: Str) -> LaterPrice { LaterPrice { from: date(from), price } }

pub fn decided(
  subscription: Subscription,
  choice: Choice,
  on: Str,
  notice_given: Str? = none,
) -> Entry {
  given = notice_given.map(text => date(text))
  Entry { subscription, decision: Decision { choice, decided_on: date(on), notice_given: given } }
}

// It's paused for three renewals on March 1, 2027, and that's ticked off at once.
pub fn canceled_after_pause(
  subscription: Subscription,
  on: Str,
  notice_given: Str? = none,
) -> Entry {
  Entry {
    ..decided(subscription, :pause(3), "2027-03-01", "2027-03-01"),
    cancellation: decided(subscription, :cancel, on, notice_given).decision,
  }
}

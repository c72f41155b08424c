// Helpers that the rules' tests share.
import time { Date }
import ./decision { Choice, Decision, Entry }
import ./schedule { Schedule }
import ./subscription { Cents, Id, Subscription }

pub fn date(text: Str) -> Date { Date.parse(text) else panic("that isn't a date") }

pub fn monthly(id: Id, name: Str, price: Cents, first_charge: Str) -> Subscription {
  first = date(first_charge)
  Subscription {
    id,
    name,
    price,
    schedule: Schedule { first, period: :monthly, usual_day: first.day },
  }
}

pub fn decided(
  subscription: Subscription,
  choice: Choice,
  on: Str,
  notice_given: Str? = none,
) -> Entry {
  given = notice_given.map(text => date(text))
  Entry { subscription, decision: Decision { choice, decided_on: date(on), notice_given: given } }
}

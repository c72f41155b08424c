// Helpers that the rules' tests share.
import time { Date }
import ./schedule { Schedule }
import ./subscription { Cents, Id, Subscription }

pub fn date(text: Str) -> Date { Date.parse(text) else panic("that isn't a date") }

pub fn monthly(id: Id, name: Str, price: Cents, first_charge: Str) -> Subscription {
  first = date(first_charge)
  Subscription {
    id,
    name,
    price,
    schedule: Schedule { first, period: :monthly, usual_day: first.day },
  }
}

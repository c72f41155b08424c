import ./samples { date, later, monthly }

const a_month = Notice { length: 1, unit: :months }

fn gym() -> Subscription { monthly(1, "Gym", 4000, "2027-01-31") }

fn gym_with_fee(term_ends: Str?, is_per_renewal: Bool = false) -> Subscription {
  fee = ExitFee { amount: 1000, term_ends: term_ends.map(text => date(text)), is_per_renewal }
  Subscription { ..gym(), exit_fee: fee }
}

test "the last day for notice counts back from the renewal" {
  expect Notice {}.last_day_for(date("2027-03-01")) == date("2027-02-28")
  expect Notice { length: 30 }.last_day_for(date("2027-03-31")) == date("2027-03-01")
  expect a_month.last_day_for(date("2027-03-31")) == date("2027-02-28")
  expect a_month.last_day_for(date("2027-02-28")) == date("2027-01-28")
}

test "notice on the last day is in time, and a day later costs another renewal" {
  strict = Subscription { ..gym(), notice: a_month }
  expect strict.first_avoidable(date("2027-02-28")) == date("2027-03-31")
  expect strict.first_avoidable(date("2027-03-01")) == date("2027-04-30")
  expect strict.first_avoidable(date("2027-03-31")) == date("2027-05-31")
}

test "today's charge can't be avoided today" {
  expect gym().first_avoidable(date("2027-02-28")) == date("2027-03-31")
}

test "a flat fee is owed until the term ends" {
  expect gym().fee_to_leave_at(date("2027-02-28")) == 0
  expect gym_with_fee(none).fee_to_leave_at(date("2030-02-28")) == 1000
  expect gym_with_fee("2027-08-31").fee_to_leave_at(date("2027-07-31")) == 1000
  expect gym_with_fee("2027-08-31").fee_to_leave_at(date("2027-08-31")) == 0
}

test "a fee for each renewal left counts February as one" {
  expect gym_with_fee("2027-08-31", is_per_renewal: true).fee_to_leave_at(date("2027-02-28"))
    == 6000
}

test "leaving at the end of a free trial costs nothing" {
  trial = Subscription { ..gym_with_fee(none), has_trial: true }
  expect trial.fee_to_leave_at(date("2027-01-31")) == 0
  expect trial.fee_to_leave_at(date("2027-02-28")) == 1000
}

test "the latest price whose day has come applies, whatever order they're in" {
  terms = Subscription {
    ..gym(),
    later_prices: [later(3500, "2027-09-01"), later(4500, "2027-04-30")],
  }

  days = ["2027-04-29", "2027-04-30", "2027-08-31", "2027-09-01"]
  expect days.map(day => Int(terms.price_on(date(day)))) == [4000, 4500, 4500, 3500]
}

import ../example { add_example }
import ../household { Household }
import ../samples { date, later }

fn filled() -> Form {
  Form { name: " TV ", price: 17.99, first: date("2027-03-10") }
}

fn wrong_field(form: Form) -> Field? {
  _ = form.subscription([7]) catch problem { return problem.field }
  none
}

test "a name, a price and a date are enough" {
  expect filled().subscription([]) == samples.monthly(0, "TV", 1799, "2027-03-10")
}

test "opening a subscription and saving it changes nothing" {
  var home = Household()
  add_example(edit home, date("2027-02-01"))
  today = date(each("2027-02-01", "2027-06-01"))
  for entry in home.entries {
    expect Form.of(entry.subscription, today).subscription([0, 1]) == entry.subscription
  }
}

test "no notice at all is a day's notice, whatever its unit" {
  form = Form { ..filled(), notice_length: 0, notice_unit: :months }
  expect form.subscription([]).notice == Notice { length: 1, unit: :days }
}

test "each mistake is pinned on its field" {
  expect wrong_field(Form { ..filled(), name: " " }) == :title
  expect wrong_field(Form { ..filled(), price: none }) == :price
  expect wrong_field(Form { ..filled(), first: date("0027-03-10") }) == :first
  expect wrong_field(Form { ..filled(), notice_length: -1 }) == :notice
  expect wrong_field(Form { ..filled(), term_ends: date("2027-09-01") }) == :fee
  expect wrong_field(Form { ..filled(), fee: 5, is_fee_per_renewal: true }) == :term_ends
  expect wrong_field(Form { ..filled(), cheaper_price: 17.99 }) == :cheaper
  gone = DiscountRow { row: 0, amount: 1, needs: 8 }
  expect wrong_field(Form { ..filled(), discounts: [gone] }) == :discounts
  mistyped = DiscountRow { row: 0, amount: 1, needs: 7, ends: date("0027-07-15") }
  expect wrong_field(Form { ..filled(), discounts: [mistyped] }) == :discounts
}

test "the end of a short month needs its usual day" {
  april = Form { ..filled(), first: date("2027-04-30") }
  expect april.possible_days() == [30, 31]
  expect wrong_field(april) == :usual_day
  expect wrong_field(Form { ..april, usual_day: 10 }) == :usual_day
  expect wrong_field(Form { ..april, usual_day: 31 }) is none
  expect wrong_field(Form { ..april, period: :weekly }) is none
}

// It's $55, then $45 from May 1, $30 from August 20 and $35 from December 1, with a plan at $50.
fn falling() -> Subscription {
  Subscription {
    ..samples.monthly(0, "Net", 5500, "2027-03-15"),
    later_prices: [later(4500, "2027-05-01"), later(3000, "2027-08-20"), later(3500, "2027-12-01")],
    cheaper: CheaperPlan { price: 5000, keeps_bundles: true },
  }
}

test "whichever prices have come, opening and saving changes none of them" {
  (day, shown, rows) = each(
    ("2027-04-30", 5500, 3),
    ("2027-05-01", 4500, 2),
    ("2027-09-01", 3000, 1),
    ("2028-01-01", 3500, 0),
  )
  form = Form.of(falling(), date(day))
  expect form.price == amount_of(shown) and form.later_prices.size == rows
  expect form.subscription([]) == falling()
}

test "a plan that's typed has to be below a price that's shown" {
  form = Form.of(falling(), date("2027-09-01"))
  expect wrong_field(Form { ..form, cheaper_price: 34.99 }) is none
  expect wrong_field(Form { ..form, cheaper_price: 35 }) == :cheaper
}

test "a price that's no longer shown neither overrides a row nor clashes with it" {
  row = PriceRow { row: 0, price: 60, from: date(each("2027-08-01", "2027-08-20", "2027-08-21")) }
  form = Form { ..Form.of(falling(), date("2027-09-01")), later_prices: [row] }
  expect form.subscription([]).price_on(date("2027-09-15")) == 6000
}

test "a trial's notice takes 0 to 365 days, whatever the usual one's unit" {
  form = Form { ..filled(), has_trial: true, notice_unit: :months }
  (length, saved) = each((0, 1), (1, 1), (365, 365))
  expect Form { ..form, trial_notice: length }.subscription([]).notice_for(date("2027-03-10"))
    == Notice { length: saved, unit: :days }
  expect form.subscription([]).trial_notice is none
  expect wrong_field(Form { ..form, trial_notice: each(-1, 366) }) == :trial_notice
}

test "a trial's notice that's hidden is neither saved nor refused" {
  hidden = each(5, 366)
  expect Form { ..filled(), trial_notice: hidden }.subscription([]).trial_notice is none

  terms = Form { ..filled(), has_trial: true, trial_notice: 3 }.subscription([])
  ended = Form { ..Form.of(terms, date("2027-03-10")), trial_notice: hidden }
  expect ended.subscription([]) == terms
  expect Form { ..ended, first: date("2027-04-10") }.subscription([]).trial_notice is none
}

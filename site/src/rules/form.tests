import ./example { add_example }
import ./household { Household }
import ./samples { date }

fn filled() -> Form {
  Form { name: " TV ", price: 17.99, first: date("2027-03-10") }
}

fn wrong_field(form: Form) -> Field? {
  _ = form.subscription([7]) catch problem { return problem.field }
  none
}

test "a name, a price and a date are enough" {
  expect filled().subscription([]) == samples.monthly(0, "TV", 1799, "2027-03-10")
}

test "opening a subscription and saving it changes nothing" {
  var home = Household()
  add_example(edit home, date("2027-02-01"))
  today = date(each("2027-02-01", "2027-06-01"))
  for entry in home.entries {
    expect Form.of(entry.subscription, today).subscription([0, 1]) == entry.subscription
  }
}

test "no notice at all is a day's notice, whatever its unit" {
  form = Form { ..filled(), notice_length: 0, notice_unit: :months }
  expect form.subscription([]).notice == Notice { length: 1, unit: :days }
}

test "each mistake is pinned on its field" {
  expect wrong_field(Form { ..filled(), name: " " }) == :title
  expect wrong_field(Form { ..filled(), price: none }) == :price
  expect wrong_field(Form { ..filled(), first: date("0027-03-10") }) == :first
  expect wrong_field(Form { ..filled(), notice_length: -1 }) == :notice
  expect wrong_field(Form { ..filled(), term_ends: date("2027-09-01") }) == :fee
  expect wrong_field(Form { ..filled(), fee: 5, is_fee_per_renewal: true }) == :term_ends
  expect wrong_field(Form { ..filled(), cheaper_price: 17.99 }) == :cheaper
  gone = DiscountRow { row: 0, amount: 1, needs: 8 }
  expect wrong_field(Form { ..filled(), discounts: [gone] }) == :discounts
}

test "the end of a short month needs its usual day" {
  april = Form { ..filled(), first: date("2027-04-30") }
  expect april.possible_days() == [30, 31]
  expect wrong_field(april) == :usual_day
  expect wrong_field(Form { ..april, usual_day: 10 }) == :usual_day
  expect wrong_field(Form { ..april, usual_day: 31 }) is none
  expect wrong_field(Form { ..april, period: :weekly }) is none
}

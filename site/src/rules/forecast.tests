import ./decision { Choice }
import ./samples { date, decided, monthly }
import ./subscription { CheaperPlan }

// TV renews on the 10th, and has a discount while the household has Phone, which renews on the
// 20th.
fn tv_charges(
  phone_choice: Choice,
  discount: Cents = 500,
  keeps_bundles: Bool = false,
) -> List<Int> {
  phone = Subscription {
    ..monthly(1, "Phone", 3000, "2027-03-20"),
    cheaper: CheaperPlan { price: 2000, keeps_bundles },
  }

  tv = Subscription {
    ..monthly(2, "TV", 1500, "2027-03-10"),
    discounts: [Discount { amount: discount, needs: 1 }],
  }

  entries = [decided(phone, phone_choice, "2027-03-01"), Entry { subscription: tv }]
  household = entries.map(entry => Course(entry, date("2027-03-01")))
  household[1].renewals[..4].map(day => Int(household[1].charge(day, household)))
}

test "a discount lasts until the service that earns it stops" {
  expect tv_charges(:keep) == [1000, 1000, 1000, 1000]
  expect tv_charges(:cancel) == [1000, 1500, 1500, 1500]
}

test "a discount comes back after a pause" {
  expect tv_charges(:pause(2)) == [1000, 1500, 1500, 1000]
}

test "a cheaper plan earns a discount only if it's still in the bundle" {
  expect tv_charges(:downgrade) == [1000, 1500, 1500, 1500]
  expect tv_charges(:downgrade, keeps_bundles: true) == [1000, 1000, 1000, 1000]
}

test "a discount that's more than the price makes it free" {
  expect tv_charges(:cancel, discount: 9900) == [0, 1500, 1500, 1500]
}

test "the year includes today, and not the same day next year" {
  course = Course(Entry { subscription: monthly(1, "TV", 100, "2020-01-01") }, date("2027-03-01"))
  expect course.renewals.size == 12
  expect course.renewals.first() == date("2027-03-01")
}

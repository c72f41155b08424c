import ./samples { date, later, monthly }
import ./subscription { Discount }

const today = date("2027-03-01")
const phone = 0
const tv = 1

// This is for terms that a test has made itself, or that the editor would refuse.
pub fn as_checked(terms: Subscription, typed: Typed = Typed {}) -> CheckedEdit {
  CheckedEdit { purpose: :change, terms, typed }
}

fn phone_and_tv() -> Household {
  var home = Household()
  cheaper = CheaperPlan { price: 2000, keeps_bundles: false }
  _ = home.add(Subscription { ..monthly(0, "Phone", 3000, "2027-03-20"), cheaper })
  discount = Discount { amount: 500, needs: phone }
  _ = home.add(Subscription { ..monthly(0, "TV", 1500, "2027-03-10"), discounts: [discount] })
  home
}

// TV is paused from March 10 until June 10, and is to be canceled then.
fn leaving_after_pause() -> Household {
  var home = phone_and_tv()
  home.decide(tv, :pause(3), today)
  home.set_notice_given(tv, today)
  home.decide(tv, :cancel, today)
  home
}

// Net is $30, and then $55 from August 20. It has been on its $40 plan since March 15.
fn downgraded_before_a_rise() -> Household {
  var home = Household()
  id = home.add(Subscription {
    ..monthly(0, "Net", 3000, "2027-03-15"),
    later_prices: [later(5500, "2027-08-20")],
    cheaper: CheaperPlan { price: 4000, keeps_bundles: true },
  })

  home.decide(id, :downgrade, today)
  home.set_notice_given(id, today)
  home
}

test "removing a subscription takes its discounts with it, and its id isn't used again" {
  var home = phone_and_tv()
  home.remove(phone)
  home.remove(phone)
  expect home.entries.map(entry => entry.subscription.discounts.size) == [0]
  expect home.add(monthly(0, "Gym", 100, "2027-03-01")) == 2
}

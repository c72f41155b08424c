import ../samples { date, later, monthly }
import ../subscription { ExitFee, LaterPrice }

test "a pause that has begun isn't taken again from a new billing date" {
  var home = phone_and_tv()
  home.decide(tv, :pause(2), today)
  home.set_notice_given(tv, today)
  home.update(monthly(tv, "TV", 1500, "2027-03-12"), today)
  home.update(monthly(tv, "TV", 1600, "2027-03-12"), date("2027-05-01"))
  expect home.entries[1].is_ticked()
  home.update(monthly(tv, "TV", 1600, "2027-05-15"), date("2027-05-01"))
  expect home.entries[1].decision is none
}

test "a pause that's ticked off isn't taken again from the day that billing resumes" {
  var home = phone_and_tv()
  home.decide(tv, :pause(2), today)
  home.set_notice_given(tv, today)
  home.update(monthly(tv, "TV", 1500, "2027-05-10"), today)
  expect Ledger(home.entries, today, :every_change).after() == 12 * 3000 + 10 * 1500
}

test "a service earns no discount while it waits for its new billing date" {
  var home = phone_and_tv()
  home.decide(phone, each(Choice.pause(2), :cancel), today)
  home.set_notice_given(phone, today)
  april = date("2027-04-01")
  for name in ["Phone", "Mobile"] {
    home.update(monthly(phone, name, 3000, "2027-05-20"), april)
    expect Ledger(home.entries, april, :every_change).after() == 11 * 3000 + 2 * 1500 + 10 * 1000
  }
}

test "a pause that's over isn't taken again under new terms" {
  var home = phone_and_tv()
  home.decide(tv, :pause(2), today)
  home.set_notice_given(tv, today)
  var terms = copy home.entries[tv].subscription
  if each(true, false) { terms.notice.length = 90 } else { terms.schedule.period = :quarterly }
  may = date("2027-05-15")
  home.update(terms, may)
  expect Ledger(home.entries, may, :every_change).saving() == 0
}

test "a pause that's only been decided moves with the billing date" {
  var home = phone_and_tv()
  home.decide(tv, :pause(2), today)
  home.update(monthly(tv, "TV", 1500, "2027-05-10"), today)
  expect home.entries[1].effect(today) == :paused(date("2027-05-10"), date("2027-07-10"))
}

test "a downgrade that has begun isn't put off by entering the next charge" {
  var home = phone_and_tv()
  home.decide(phone, :downgrade, today)
  home.set_notice_given(phone, today)
  april = date("2027-04-01")
  cheaper = home.entries[0].subscription.cheaper
  home.update(Subscription { ..monthly(phone, "Phone", 3000, "2027-04-20"), cheaper }, april)
  expect Ledger(home.entries, april, :every_change).after() == 12 * 2000 + 12 * 1500
}

test "entering the price of a downgrade that has begun changes no charge" {
  var home = phone_and_tv()
  home.decide(phone, :downgrade, today)
  home.set_notice_given(phone, today)
  april = date("2027-04-01")

  // The form insists that a cheaper plan costs less, so the old one has to be cleared or replaced.
  cheaper = each(none, some(CheaperPlan { price: 900, keeps_bundles: false }))
  terms = monthly(phone, "Phone", 2000, each("2027-03-20", "2027-04-20"))
  typed = Typed { price: 2000, has_plan_price: cheaper is not none }
  home.update(Subscription { ..terms, cheaper }, april, typed: typed)
  expect Ledger(home.entries, april, :every_change).after() == 12 * 2000 + 12 * 1500
  expect home.entries[phone].subscription.cheaper == cheaper
}

test "a downgrade that has begun outlasts corrected prices, and can be left for the full plan" {
  var home = phone_and_tv()
  home.decide(phone, :downgrade, today)
  home.set_notice_given(phone, today)
  april = date("2027-04-01")
  terms = monthly(phone, "Phone", each(2900, 3200), "2027-03-20")
  cheaper = CheaperPlan { price: 2100, keeps_bundles: false }
  home.update(Subscription { ..terms, cheaper }, april, typed: Typed {
    price: terms.price,
    has_plan_price: true,
  })

  expect home.entries[phone].is_ticked()
  expect Ledger(home.entries, april, :every_change).after() == 12 * 2100 + 12 * 1500
  home.update(terms, april)
  expect Ledger(home.entries, april, :every_change).after() == 12 * terms.price + 12 * 1000
}

test "an edit that settles a pause leaves its cancellation on the same day" {
  var home = leaving_after_pause()
  home.set_notice_given(tv, today, stage: :after_pause)
  (day, charge) =
    each(("2027-06-10", "2027-03-10"), ("2027-06-01", "2027-06-10"), ("2027-04-01", "2027-05-10"))
  for name in ["TV", "Films"] {
    home.update(monthly(tv, name, 1500, charge), date(day))
    expect home.entries[tv].is_ticked()
    expect home.entries[tv].effect(date(day)) == :stopped(date("2027-06-10"), 0)
  }
}

test "coming back after a pause and a cancellation drops both, and it's off until then" {
  var home = leaving_after_pause()
  home.set_notice_given(tv, today, stage: :after_pause)
  july = date("2027-07-01")
  home.update(monthly(tv, "TV", 1500, "2027-08-10"), july)
  expect home.entries[tv].decision is none and home.entries[tv].subscription.is_off_on(july)
}

test "removing the fee that's being waited out drops the cancellation, and leaves the pause" {
  var home = leaving_after_pause()
  terms = monthly(tv, "TV", 1500, "2027-03-10")
  exit_fee = ExitFee { amount: 900, term_ends: date("2027-09-01"), is_per_renewal: false }
  home.update(Subscription { ..terms, exit_fee }, today)
  home.decide(tv, :cancel_at_term_end, today)
  expect home.entries[tv].latest(today).effect(today) == :stopped(date("2027-09-10"), 0)
  home.update(terms, today)
  expect home.entries[tv].has_ticked_pause() and home.entries[tv].cancellation is none
}

test "moving only a pause's end has to be agreed, and an unticked cancellation isn't asked about" {
  var home = leaving_after_pause()
  var terms = copy home.entries[tv].subscription
  terms.schedule.period = :quarterly
  (march, december) = (date("2027-03-10"), date("2027-12-10"))
  asked = home.correct(as_checked(terms), [], today)
  expect asked
    == [Move { ticked: :paused(march, date("2027-06-10")), corrected: :paused(march, december) }]
  expect home == leaving_after_pause()
  expect home.correct(as_checked(terms), asked, today).is_empty()
  expect home.entries[tv].latest(today).effect(today) == :stopped(december, 0)
}

test "a price that isn't retyped is never taken for the plan's, however low it is" {
  var home = downgraded_before_a_rise()
  april = date("2027-04-01")
  terms = Subscription { ..home.entries[0].subscription, name: "Web" }
  home.update(terms, april)
  expect home.entries[0].is_ticked()
  expect Ledger(home.entries, april, :every_change).after() == 12 * 4000

  later_prices: List<LaterPrice> = [later(3500, "2027-03-20")]
  home.update(Subscription { ..terms, later_prices }, april, typed: Typed { later_prices })
  expect home.entries[0].subscription.price == 4000
  expect Ledger(home.entries, april, :every_change).after() == 12 * 3500
}

test "entering the plan's price keeps only the later prices that are typed with it" {
  var home = downgraded_before_a_rise()
  var terms = Subscription { ..home.entries[0].subscription, price: 4000 }
  added: List<LaterPrice> = if each(false, true) { [later(3800, "2028-01-01")] } else { [] }
  terms.later_prices += added
  home.update(terms, date("2027-04-01"), typed: Typed { price: 4000, later_prices: added })
  expected = Subscription { ..monthly(0, "Net", 4000, "2027-03-15"), later_prices: added }
  expect home.entries == [Entry { subscription: expected }]
}

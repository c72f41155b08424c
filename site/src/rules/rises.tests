import ./samples { date, decided, later, monthly }
import ./subscription { CheaperPlan, LaterPrice }

fn tv(prices: [LaterPrice], first: Str = "2027-03-10") -> Subscription {
  cheaper = CheaperPlan { price: 900, keeps_bundles: true }
  Subscription { ..monthly(0, "TV", 1000, first), later_prices: prices, cheaper }
}

fn rises_of(entries: [Entry], today: Str = "2027-03-01") -> List<Text> {
  coming_rises(entries[0], entries, date(today)).map(rise => "{rise.renewal}")
}

test "a price is a rise only if a renewal costs more than the one before" {
  subscription = tv([
    later(1100, "2027-10-10"),  // This is above the last price, though it's below an earlier one.
    later(1500, "2027-04-11"),
    later(1600, "2027-05-10"),
    later(800, "2027-06-01"),
    later(2000, "2027-07-11"),  // This is gone again before anything is charged.
    later(800, "2027-08-01"),
  ])

  expect rises_of([Entry { subscription }]) == ["2027-05-10", "2027-10-10"]
  expect rises_of([Entry { subscription }], today: "2027-05-10") == ["2027-05-10", "2027-10-10"]
  expect rises_of([Entry { subscription }], today: "2027-05-11") == ["2027-10-10"]
}

test "a schedule's first charge is a rise only if its price has yet to be paid" {
  subscription = tv([later(1200, "2027-07-01")], first: "2027-09-10")
  expect rises_of([Entry { subscription }]) == ["2027-09-10"]
  expect rises_of([Entry { subscription }], today: "2027-08-20").is_empty()
  paused = Subscription { ..subscription, off_since: date("2027-06-10") }
  expect rises_of([Entry { subscription: paused }], today: "2027-08-20") == ["2027-09-10"]
}

test "a change moves a rise or takes it away, but only once it's ticked off" {
  subscription = tv([later(1200, "2027-04-01")])
  for choice in [decision.Choice.pause(3), :downgrade, :cancel] {
    expect rises_of([decided(subscription, choice, "2027-03-01")]) == ["2027-04-10"]
    ticked = rises_of([decided(subscription, choice, "2027-03-01", "2027-03-01")])
    expect ticked.join("") == if choice == :pause(3) { "2027-06-10" } else { "" }
  }
}

test "a discount that has already been lost can't run out" {
  discount = Discount { amount: 800, needs: 0, ends: date("2027-07-15") }
  fiber = Entry {
    subscription: Subscription { ..monthly(1, "Fiber", 5000, "2027-03-15"), discounts: [discount] },
  }

  expect rises_of([fiber, decided(tv([]), :cancel, "2027-03-01")]) == ["2027-07-15"]
  expect rises_of([fiber, decided(tv([]), :cancel, "2027-03-01", "2027-03-01")]).is_empty()
}

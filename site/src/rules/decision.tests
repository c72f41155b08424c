import ./notice { Notice }
import ./samples { date, decided, monthly }
import ./subscription { ExitFee }

fn gym() -> Subscription {
  Subscription {
    ..monthly(1, "Gym", 4000, "2027-01-31"),
    notice: Notice { length: 10 },
    exit_fee: ExitFee { amount: 5000, term_ends: date("2027-06-15"), is_per_renewal: false },
  }
}

test "a cancellation that's put off past its deadline starts a renewal later" {
  entry = decided(gym(), :cancel, "2027-03-01")
  expect entry.effect(date("2027-03-21")) == :stopped(date("2027-03-31"), 5000)
  expect entry.effect(date("2027-03-22")) == :stopped(date("2027-04-30"), 5000)
}

test "once notice is given, the stop day stays put" {
  entry = decided(gym(), :cancel, "2027-03-01", notice_given: "2027-03-21")
  expect entry.effect(date("2027-09-01")) == :stopped(date("2027-03-31"), 5000)
}

test "waiting for the term to end avoids the fee, but still needs notice" {
  entry = decided(gym(), :cancel_at_term_end, "2027-03-01")
  expect entry.effect(date("2027-03-01")) == :stopped(date("2027-06-30"), 0)
  expect entry.effect(date("2027-06-21")) == :stopped(date("2027-07-31"), 0)
}

test "there's no fee to wait out while a free trial can still be left" {
  entry = decided(Subscription { ..gym(), has_trial: true }, :cancel_at_term_end, "2027-01-05")
  expect entry.effect(date("2027-01-21")) == :stopped(date("2027-01-31"), 0)
  expect entry.effect(date("2027-01-22")) == :stopped(date("2027-06-30"), 0)
}

test "a pause skips whole renewals, and comes back on the usual day" {
  effect = decided(gym(), :pause(3), "2027-02-01").effect(date("2027-02-01"))
  expect effect == :paused(date("2027-02-28"), date("2027-05-31"))
  expect effect.service_on(date("2027-02-27")) == :usual
  expect effect.service_on(date("2027-05-30")) == :off
  expect effect.service_on(date("2027-05-31")) == :usual
}

test "a cancellation waits for a pause's end, needs its own notice, and has that day's fee" {
  (march, late, may) = (date("2027-03-01"), date("2027-05-22"), date("2027-05-31"))
  expect effect_of(:cancel, gym(), march, may) == :stopped(may, 5000)
  expect effect_of(:cancel, gym(), late, may) == :stopped(date("2027-06-30"), 0)
  expect effect_of(:cancel, gym(), march, date("2027-07-05")) == :stopped(date("2027-07-31"), 0)
  expect effect_of(:cancel_at_term_end, gym(), march, may) == :stopped(date("2027-06-30"), 0)
}

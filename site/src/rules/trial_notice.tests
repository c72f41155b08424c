// A trial's own notice, where the usual one is too long for the renewal after the trial's end.
import ./decision { Entry, effect_of }
import ./deferring { start_days }
import ./ledger { Ledger }
import ./notice { Notice }
import ./queue { Deadline, deadline_of }
import ./samples { date, decided, monthly }
import ./subscription { ExitFee, Subscription }

const today = date("2027-03-01")

// With the usual notice alone, nothing before May 8 could be avoided.
fn gym() -> Subscription {
  Subscription {
    ..monthly(1, "Gym", 4000, "2027-03-08"),
    notice: Notice { length: 60 },
    has_trial: true,
    trial_notice: 1,
    exit_fee: ExitFee { amount: 10000, term_ends: date("2027-09-01"), is_per_renewal: false },
  }
}

fn unavoidable(entry: Entry, on: Str) -> List<Text> {
  lines = Ledger([entry], date(on), :every_change).lines
  lines.filter(line => line.kind == :unavoidable).map(line => "{line.day}")
}

test "the trial's notice counts only at the end of a trial, and in days" {
  terms = Subscription { ..gym(), notice: Notice { length: 2, unit: :months }, trial_notice: 3 }
  expect terms.last_day_for(date("2027-03-08")) == date("2027-03-05")
  expect terms.last_day_for(date("2027-04-08")) == date("2027-02-08")
  no_trial = Subscription { ..terms, has_trial: false }
  expect no_trial.last_day_for(date("2027-03-08")) == date("2027-01-08")
}

test "leaving at the trial's end avoids a renewal that the usual notice is too late for" {
  entry = decided(gym(), each(:cancel, :cancel_at_term_end), "2027-03-01")
  expect Ledger([entry], date("2027-03-07"), :every_change).saving() == 48000
  expect unavoidable(entry, "2027-03-07").is_empty()
  expect unavoidable(entry, "2027-03-08") == ["2027-03-08", "2027-04-08"]
}

test "no change starts at a renewal that the usual notice is too late for" {
  expect start_days(Entry { subscription: gym() }, today)[..3]
    == [date("2027-03-08"), date("2027-05-08"), date("2027-06-08")]
  expect effect_of(:cancel, gym(), today, date("2027-04-08")) == :stopped(date("2027-05-08"), 10000)
}

test "a cancellation behind a pause at the trial's end needs the usual notice" {
  paused = decided(gym(), :pause(1), "2027-03-01", "2027-03-01")
  expect deadline_of(paused, today)
    == Deadline { last_day: date("2027-03-09"), renewal: date("2027-05-08") }

  canceled = Entry {
    ..paused,
    cancellation: decided(gym(), :cancel, "2027-03-01", "2027-03-01").decision,
  }

  expect canceled.after_pause(today).effect(today) == :stopped(date("2027-05-08"), 10000)
  expect unavoidable(canceled, "2027-03-01") == ["2027-04-08"]
  expect unavoidable(canceled.after_pause(today), "2027-04-08") == ["2027-04-08"]
}

test "a trial that's too late to leave makes just its own charge unavoidable" {
  terms = Subscription { ..gym(), notice: Notice {}, trial_notice: 365 }
  expect unavoidable(Entry { subscription: terms }, "2027-03-01") == ["2027-03-08"]
  expect terms.first_avoidable(today) == date("2027-04-08")
}

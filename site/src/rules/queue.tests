import ./decision { Decision }
import ./notice { Notice }
import ./samples { canceled_after_pause, date, decided, monthly }
import ./subscription { CheaperPlan, ExitFee }

const today = date("2027-03-01")

fn tv() -> Subscription { monthly(1, "TV", 1500, "2027-03-10") }

fn gym() -> Subscription {
  Subscription { ..monthly(2, "Gym", 4000, "2027-03-31"), notice: Notice { length: 28 } }
}

fn order(entries: [Entry]) -> List<Text> {
  review_order(entries, today).map(item => {
    name = item.entry.subscription.name
    if item.deadline is some(deadline) { "{name} {deadline.last_day}" } else { name }
  })
}

test "a later renewal comes first if its notice is due sooner" {
  expect order([Entry { subscription: tv() }, Entry { subscription: gym() }])
    == ["Gym 2027-03-03", "TV 2027-03-09"]
}

test "a decision doesn't move a subscription until notice is given" {
  tv_entry = Entry { subscription: tv() }
  expect order([decided(gym(), :cancel, "2027-03-01"), tv_entry])
    == ["Gym 2027-03-03", "TV 2027-03-09"]
  expect order([decided(gym(), :cancel, "2027-03-01", "2027-03-01"), tv_entry])
    == ["TV 2027-03-09", "Gym"]
  expect order([decided(gym(), :pause(2), "2027-03-01", "2027-03-01"), tv_entry])
    == ["TV 2027-03-09", "Gym 2027-05-03"]
}

test "only changes are errands" {
  entries = [decided(tv(), :keep, "2027-03-01"), decided(gym(), :cancel, "2027-03-01")]
  expect errands(entries, today).map(errand => errand.entry.subscription.name) == ["Gym"]
}

test "each kind of change is listed once by its own deadline, even in a tie" {
  fee = ExitFee { amount: 5000, term_ends: date("2027-06-15"), is_per_renewal: false }
  cheaper = CheaperPlan { price: 900, keeps_bundles: true }
  entries = [
    decided(Subscription { ..gym(), exit_fee: fee }, :cancel_at_term_end, "2027-03-01"),
    decided(tv(), :pause(2), "2027-03-01"),
    decided(Subscription { ..tv(), id: 3, cheaper }, :downgrade, "2027-03-01"),
    Entry { subscription: Subscription { ..tv(), id: 4 } },
    decided(monthly(5, "Paper", 800, "2027-01-05"), :cancel, "2027-02-01", "2027-02-02"),
  ]

  expect errands(entries, today).map(it => "{it.entry.subscription.id}: {it.deadline.last_day}")
    == ["5: 2027-02-04", "1: 2027-03-09", "3: 2027-03-09", "2: 2027-06-02"]
  expect errands([], today).is_empty()
}

test "an errand is missed on the day after its deadline, unless it was ticked off" {
  pending = [decided(gym(), :cancel, "2027-03-01")]
  expect errands(pending, date("2027-03-03"))[0].missed is none
  late = errands(pending, date("2027-03-04"))[0]
  expect late.missed?.last_day == date("2027-03-03")
  expect late.deadline == Deadline { last_day: date("2027-04-02"), renewal: date("2027-04-30") }

  ticked = [decided(gym(), :cancel, "2027-03-01", "2027-03-03")]
  expect errands(ticked, date("2027-03-04"))[0].missed is none
}

test "a cancellation behind a pause has its own deadline, which is missed only once that passes" {
  entries = [canceled_after_pause(tv(), "2027-03-01")]
  listed = errands(entries, date("2027-06-09"))
  expect listed.map(it => "{it.stage.name}: {it.deadline.last_day}")
    == ["first: 2027-03-09", "after_pause: 2027-06-09"]
  expect listed.all(errand => errand.missed is none)
  expect errands(entries, date("2027-06-10"))[1].missed?.last_day == date("2027-06-09")
}

test "a paused subscription has a deadline until its cancellation is ticked off" {
  expect order([canceled_after_pause(tv(), "2027-03-01")]) == ["TV 2027-06-09"]
  expect order([canceled_after_pause(tv(), "2027-03-01", "2027-03-01")]) == ["TV"]
}

// TV can be left for free from July 10, and for a fee until then.
fn tv_in_term() -> Subscription {
  fee = ExitFee { amount: 30000, term_ends: date("2027-07-01"), is_per_renewal: false }
  Subscription { ..tv(), exit_fee: fee }
}

test "the card has the deadline of a change for later, and the queue has the next one" {
  (choice, picked, standing) = each<(Choice, Date?, Standing)>(
    (:cancel, date("2027-07-10"), :needs_action),
    (:cancel_at_term_end, none, :for_later),
  )

  decision = Decision { choice, decided_on: today, deferred_to: picked }
  entries = [Entry { subscription: tv_in_term(), decision }]
  (march, july) = (date("2027-03-09"), date("2027-07-09"))
  early = review_order(entries, march)[0]
  expect early.deadline?.last_day == march and early.deadline_to_meet(march)?.last_day == july
  expect early.standing(march) == :for_later and not early.is_urgent(march)

  late = review_order(entries, july)[0]
  expect late.deadline_to_meet(july) == late.deadline and late.standing(july) == standing
  expect late.is_urgent(july) == (standing == :needs_action)
  expect errands(entries, july)[0].is_urgent(july)
}

test "a deadline is urgent for its last week, unless it's kept or ticked off" {
  (day, is_near) = each((date("2027-03-01"), false), (date("2027-03-02"), true))
  entries = [
    Entry { subscription: tv() },
    decided(tv(), :cancel, "2027-03-01"),
    decided(tv(), :keep, "2027-03-01"),
    decided(tv_in_term(), :cancel_at_term_end, "2027-03-01", "2027-03-01"),
  ]

  expect review_order(entries, day).map(item => item.is_urgent(day))
    == [is_near, is_near, false, false]
}

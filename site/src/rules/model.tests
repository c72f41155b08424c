// Checks the ledger against a slow model, which lives through each day in turn. The model shares
// no arithmetic with the rules, and has to stay that way.
import time { Date }
import ./decision { Choice, Decision, Entry, Skipped, Stage, Timing }
import ./edits/form { Form }
import ./household { Household, as_checked }
import ./ledger { Ledger }
import ./notice { Notice }
import ./queue { deadline_of }
import ./rises { coming_rises }
import ./samples { date }
import ./schedule { Period, Schedule }
import ./subscription { CheaperPlan, Discount, ExitFee, LaterPrice, Subscription }

// The model's days cover a leap year, and reach past the last term's end.
const calendar: List<Date> = date("2026-12-01").through(date("2029-12-31"))

type DayIndex = Int where 0 <= it <= 600
type Amount = Int where 0 <= it <= 9999

const notices = [
  Notice {},
  Notice { length: 10 },
  Notice { length: 45 },
  Notice { length: 1, unit: :months },
  Notice { length: 3, unit: :months },
]

const trial_notices = [1, 2, 14, 60, 365]

data Sample {
  price: Amount,
  later_prices: [(Amount, DayIndex)?; 3],
  first: DayIndex,
  is_near_month_end: Bool,
  period: Period,
  notice: u8,
  has_trial: Bool,
  trial_notice: u8?,
  days_off: u8?,
  fee: (Amount, DayIndex?, Bool)?,
  discounts: [(Amount, u8, DayIndex?); 2],
  cheaper: (Amount, Bool),
  choice: Choice,
  deferred_to: DayIndex?,
  days_since_notice: u8?,
  // This makes the choice a ticked pause, and says how to cancel it and how long ago that was done,
  // and what day it's deferred to.
  then_canceled: (Skipped, Bool, u8?, DayIndex?)?,
}

fn Sample.entry(self, id: Size, today: Date) -> Entry {
  usual_day = if @is_near_month_end { 28 + @first % 4 } else { Int(calendar[@first].day) }
  subscription = Subscription {
    id,
    name: "Sample",
    price: @price,
    // These are in no order, and each has a day of its own.
    later_prices: [0, 1, 2].filter_map(i => @later_prices[i].map(((price, index)) => LaterPrice {
      from: calendar[index / 2 * 3 + i],
      price,
    })),
    schedule: Schedule { first: calendar[@first].with_day(usual_day), period: @period, usual_day },
    notice: notices[@notice % 5],
    has_trial: @has_trial,
    trial_notice: @trial_notice.map(index => trial_notices[index % 5]),
    off_since: @days_off.map(days => calendar[max(@first - days, 0)]),
    exit_fee: @fee.map(((amount, ends, is_per_renewal)) => ExitFee {
      amount,
      term_ends: ends.map(index => calendar[index + 200]),
      is_per_renewal: is_per_renewal and ends is not none,
    }),
    discounts: @discounts.map(((amount, other, ends)) => Discount {
      amount: amount / 8,
      needs: other % 4,
      ends: ends.map(index => calendar[index + 100]),
    }),
    cheaper: CheaperPlan { price: @cheaper.0, keeps_bundles: @cheaper.1 },
  }

  notice_given = today.plus_days(-Int(@days_since_notice else 0))
  deferred_to = @deferred_to.map(index => calendar[index + 150])
  decision = Decision {
    choice: @choice,
    decided_on: today,
    deferred_to: if @choice is :keep | :cancel_at_term_end { none } else { deferred_to },
    notice_given: if @days_since_notice is none { none } else { notice_given },
  }

  (skipped, is_waiting, days_since_canceled, stop_index) = @then_canceled
    else return Entry { subscription, decision }
  Entry {
    subscription,
    decision: Decision { choice: :pause(skipped), decided_on: today, notice_given, deferred_to },
    cancellation: Decision {
      choice: if is_waiting { :cancel_at_term_end } else { :cancel },
      decided_on: today,
      deferred_to: if is_waiting { none } else { stop_index.map(index => calendar[index + 300]) },
      notice_given: if days_since_canceled is some(days) {
        today.plus_days(-Int(days))
      } else {
        none
      },
    },
  }
}

fn model_renewals(schedule: Schedule) -> List<Date> {
  var renewals = List<Date>(), units_passed = 0
  for day in calendar {
    if day < schedule.first { continue }
    is_month_end = day.plus_days(1)?.day == 1
    is_billing_day =
      day.day == schedule.usual_day or (is_month_end and day.day < schedule.usual_day)
    if schedule.period.unit == :months and not is_billing_day { continue }
    if units_passed % schedule.period.length == 0 { renewals.push(day) }
    units_passed += 1
  }

  renewals
}

// `changed` has the renewals that the last choice applies to, and `paused` has those that a pause
// before it skips.
data Life {
  terms: Subscription,
  choice: Choice,
  renewals: List<Date>,
  changed: List<Date>,
  paused: List<Date>,
}

fn live_through(entry: Entry, today: Date, left_out: Stage?) -> Life {
  var first = live_with(entry.decision, entry.subscription, today, [])
  is_past_the_calendar = first.changed.is_empty()
  if entry.cancellation is none or left_out == :after_pause or is_past_the_calendar {
    if left_out == :first { first.changed.clear() }
    return first
  }

  var both = live_with(entry.cancellation, entry.subscription, today, first.changed)
  if left_out == :first { both.paused.clear() }
  both
}

fn live_with(decision: Decision?, terms: Subscription, today: Date, paused: [Date]) -> Life {
  choice = decision?.choice else Choice.keep
  given = decision?.notice_given else today
  renewals = model_renewals(terms.schedule)
  start = renewals.first_where(day => {
    length = terms.notice.length
    deadline = if terms.has_trial and renewals.first() == day and terms.trial_notice is some(days) {
      day.plus_days(-days)
    } else if terms.notice.unit == :days {
      day.plus_days(-length)
    } else {
      day.plus_months(-length)
    }

    is_after_pause =
      paused.all(skipped => skipped < day) and day >= (decision?.prior_pause_ends else day)
    is_late_enough = is_after_pause and day >= (decision?.deferred_to else day)
    deadline is some(last_day) and given <= last_day and is_late_enough
  })

  // Once a change has started, the renewals after it need no notice of their own.
  var changed = renewals.filter(day => start is some(from) and from <= day)
  match choice {
    :keep => changed.clear()
    :pause(skipped) => changed.truncate(skipped)
    :cancel | :cancel_at_term_end | :downgrade => {}
  }

  var life = Life { terms, choice, renewals, changed, paused }
  is_waiting = choice == :cancel_at_term_end and terms.exit_fee?.term_ends is not none
  while is_waiting and life.changed.first() is some(day) and life.fee(day) > 0 {
    _ = life.changed.remove(0)
  }

  life
}

fn Life.is_in_bundles(self, day: Date) -> Bool {
  latest = @renewals.last_where(renewal => renewal <= day)
    else return @terms.off_since is not some(since) or day < since
  if @paused.has(latest) { return false }
  not @changed.has(latest) or (@choice == :downgrade and @terms.cheaper?.keeps_bundles == true)
}

fn Life.fee(self, day: Date) -> Int {
  fee = @terms.exit_fee else return 0
  if @choice is not (:cancel | :cancel_at_term_end) or @changed.first() != day { return 0 }
  if @terms.has_trial and @renewals.first() == day { return 0 }
  term_ends = fee.term_ends else return fee.amount
  left = @changed.count(renewal => renewal < term_ends)
  fee.amount * if fee.is_per_renewal { left } else { min(left, 1) }
}

fn Life.full_price(self, day: Date) -> Int {
  var price = Int(@terms.price), since = calendar[0]
  for later in @terms.later_prices {
    if since <= later.from <= day { (price, since) = (later.price, later.from) }
  }

  price
}

fn Life.pays(self, day: Date, lives: [Life]) -> Int {
  if @paused.has(day) { return 0 }
  var price = @full_price(day)
  if @changed.has(day) {
    if @choice != :downgrade { return @fee(day) }
    price = @terms.cheaper?.price else price
  }

  for discount in @terms.discounts {
    if day >= (discount.ends else calendar[calendar.size - 1]) { continue }
    other = lives.first_where(life => life.terms.id == discount.needs) else continue
    if @is_in_bundles(day) and other.is_in_bundles(day) { price -= discount.amount }
  }

  max(price, 0)
}

fn model_total(entries: [Entry], today: Date, without: (Int, Stage)? = none) -> Int {
  lives = entries.map(entry => {
    left_out: Stage? = if without is some((id, stage)) and id == entry.subscription.id {
      stage
    } else {
      none
    }

    live_through(entry, today, left_out)
  })

  var total = 0
  for life in lives {
    for day in life.renewals {
      is_in_year =
        day >= today and (day.year - 1, day.month, day.day) < (today.year, today.month, today.day)
      if is_in_year { total += life.pays(day, lives) }
    }
  }

  total
}

test "every saving matches the model" (samples: [Sample; 3], today_index: DayIndex) {
  set_time_limit(120s)
  today = calendar[today_index]
  expect_savings_of_model(List.filled_by(3, id => samples[id].entry(id, today)), today)
}

// Days that are drawn apart seldom fall within a notice of each other.
test "every saving matches the model near the end of a trial with its own notice" (
  samples: [Sample; 3],
  trials: [(u8, u8); 3],
) {
  set_time_limit(120s)
  today = calendar[90]
  entries = List.filled_by(3, id => {
    (days, trial_notice) = trials[id]
    Sample { ..samples[id], first: 80 + days % 40, has_trial: true, trial_notice }.entry(id, today)
  })

  expect_savings_of_model(entries, today)
}

fn expect_savings_of_model(entries: [Entry], today: Date) {
  with_changes = model_total(entries, today)
  whole = Ledger(entries, today, :every_change)
  expect whole.after() == with_changes
  expect whole.before()
    == model_total(entries.map(entry => Entry { subscription: entry.subscription }), today)

  for id in 0..3 {
    var others: List<Entry> = entries
    others[id] = Entry { subscription: entries[id].subscription }
    expect Ledger(entries, today, :change_to(id)).saving()
      == model_total(others, today) - with_changes
    for stage in Stage.all {
      expect Ledger(entries, today, :only(id, stage)).saving()
        == model_total(entries, today, without: (id, stage)) - with_changes
    }
  }
}

fn timing_of(decision: Decision?) -> Timing {
  if decision?.deferred_to is some(day) { :from(day) } else { :soonest }
}

fn household_of(entries: [Entry], today: Date) -> Household {
  var home = Household()
  for id, entry in entries {
    home.decide(
      home.add(entry.subscription),
      entry.choice() else :keep,
      today,
      timing: timing_of(entry.decision),
    )
    home.set_notice_given(id, entry.decision?.notice_given)
    if entry.cancellation is some(behind) {
      home.decide(id, behind.choice, entry.notice_day(today), timing: timing_of(behind))
      home.set_notice_given(id, behind.notice_given, stage: :after_pause)
    }
  }

  home
}

test "a new review doesn't change what will be paid" (samples: [Sample; 3], today_index: DayIndex) {
  today = calendar[today_index]
  var home = household_of(List.filled_by(3, id => samples[id].entry(id, today)), today)
  with_changes = model_total(home.entries, today)
  home.start_new_review(today)
  expect model_total(home.entries, today) == with_changes
  expect Ledger(home.entries, today, :every_change).after() == with_changes
}

test "on any day of a ticked pause, canceling avoids the charge that the queue warns of" (
  sample: Sample,
  skipped: Skipped,
  ticked_index: DayIndex,
  days_passed: DayIndex,
) {
  ticked_on = calendar[ticked_index]
  var home = Household()
  id = home.add(sample.entry(0, ticked_on).subscription)
  home.decide(id, :pause(skipped), ticked_on)
  home.set_notice_given(id, ticked_on)
  :paused(_, until) = home.entries[0].effect(ticked_on) else panic("it isn't paused")
  today = calendar[ticked_index + days_passed % min(time.days_between(ticked_on, until), 500)]
  deadline = deadline_of(home.entries[0], today) else panic("a pause has a deadline")

  home.decide(id, :cancel, today)
  home.set_notice_given(id, today, stage: :after_pause)
  later = Ledger(home.entries, deadline.renewal, :every_change)
  expect later.lines.all(line => line.kind == :exit_fee or line.after == 0)
}

fn only_ticked(entry: Entry) -> Entry {
  if entry.decision?.notice_given is none { return Entry { subscription: entry.subscription } }
  if entry.cancellation?.notice_given is none {
    Entry { ..entry, cancellation: none }
  } else {
    entry
  }
}

fn Life.is_rise(self, before: Date, day: Date, lives: [Life]) -> Bool {
  if not @changed.has(day) and @full_price(day) > @full_price(before) { return true }

  @is_in_bundles(day) and @terms.discounts.any(it => {
    is_last_one = it.ends is some(end) and before < end <= day
    is_last_one
      and it.amount > 0
      and lives.any(other => other.terms.id == it.needs and other.is_in_bundles(before))
  })
}

// The first renewal that's billed has none to be compared with, so rises.tests has its cases.
test "the rises are those of the model" (samples: [Sample; 3], today_index: DayIndex) {
  set_time_limit(120s)
  today = calendar[today_index]
  entries = List.filled_by(3, id => samples[id].entry(id, today))
  lives = entries.map(entry => live_through(only_ticked(entry), today, none))
  for id, life in lives {
    billed = life.renewals.filter(
      day => not life.paused.has(day) and (life.choice == :downgrade or not life.changed.has(day))
    )
    first = billed.first() else continue
    var expected = List<Date>()
    for i in 1..billed.size {
      if billed[i] >= today and life.is_rise(billed[i - 1], billed[i], lives) {
        expected.push(billed[i])
      }
    }

    found = coming_rises(entries[id], entries, today).map(rise => rise.renewal)
    expect found.filter(day => first < day <= calendar[calendar.size - 1]) == expected
  }
}

// The form takes no plan that's as dear as every price, and saves a fee of nothing as no fee.
fn as_entered(take entry: Entry) -> Entry {
  edit terms = entry.subscription
  plan_price = terms.cheaper?.price else 0
  if plan_price >= terms.price and terms.later_prices.all(it => plan_price >= it.price) {
    terms.cheaper = none
  }

  if terms.exit_fee?.amount == 0 { terms.exit_fee = none }
  entry
}

// Lists each charge to come, under just the changes that are ticked off.
fn ticked_charges(entries: [Entry], today: Date) -> List<(Int, Date, Int)> {
  lives = entries.map(entry => live_through(only_ticked(entry), today, none))
  charges = lives.flat_map(
    life => life.renewals.map(day => (Int(life.terms.id), day, life.pays(day, lives)))
  )
  charges.filter(((_, day, amount)) => day >= today and amount > 0)
}

type Tidying = rename | settle | new_review

test "renaming, settling and a new review alter no renewal's cost under the ticked changes" (
  samples: [Sample; 3],
  today_index: DayIndex,
  steps: [(Tidying, u8); 3],
) {
  set_time_limit(240s)
  today = calendar[today_index]
  var home = household_of(List.filled_by(3, id => as_entered(samples[id].entry(id, today))), today)
  expected = ticked_charges(home.entries, today)
  for (step, number) in steps {
    entry = home.find(number % 3) else continue
    match step {
      :rename => {
        // The editor would refuse a drawn discount that needs its own service, or a missing one.
        opened = Form.of(entry.subscription, today)
        form = Form { ..opened, name: "Renamed" }
        typed = form.typed_since(opened, [0, 1, 2, 3])
        renamed = as_checked(form.subscription([0, 1, 2, 3]), typed: typed)
        expect home.save(renamed, [], today) == :saved(entry.subscription.id)
      }
      :settle => home.settle(entry.subscription.id, today)
      :new_review => home.start_new_review(today)
    }

    expect ticked_charges(home.entries, today) == expected
  }
}

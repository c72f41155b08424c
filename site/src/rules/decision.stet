// What the household chose for a subscription, and when that takes effect.
import json { Json }
import time { Date }
import ./subscription { Cents, CheaperPlan, Subscription, is_plausible }

pub const longest_pause = 12

pub type Skipped = Int where 1 <= it <= longest_pause
pub type Choice = keep | pause(Skipped) | downgrade | cancel | cancel_at_term_end

// The longest notice and the longest pause, from the last plausible day, end well before this.
const last_year_of_a_pause = 2299

pub data Decision {
  choice: Choice,
  decided_on: Date,
  notice_given: Date? = none,
  // A cancellation that has outlasted a pause still waits for the day on which that was to end.
  prior_pause_ends: Date? = none,
  // The day that was picked, for a change that isn't to start as soon as it can.
  deferred_to: Date? = none,
}
  where is_plausible(decided_on) and is_plausible(notice_given),
    prior_pause_ends is not some(day)
      or (choice.is_cancellation() and day.year <= last_year_of_a_pause),
    deferred_to is none or (choice.can_be_deferred() and is_plausible(deferred_to))

// When a choice is to start. `as_picked` keeps any day that was picked for the same option.
pub type Timing = as_picked | soonest | from(Date)

// A pause that's ticked off can have a `cancellation` behind it.
pub data Entry {
  subscription: Subscription,
  decision: Decision? = none,
  cancellation: Decision? = none,
}
  where cancellation is not some(behind)
    or (behind.choice.is_cancellation() and is_ticked_pause(decision))

fn is_ticked_pause(decision: Decision?) -> Bool {
  decision is some(made) and made.choice is :pause(_) and made.notice_given is not none
}

// Which of an entry's changes is meant: its decision, or the cancellation behind that.
pub type Stage = first | after_pause

pub Choice is Json

// Saved households and backups have their own names for these fields.
pub Decision is Json {
  prior_pause_ends as "not_before", deferred_to as "planned_for"
}

pub Entry is Json

// Every change starts at a renewal, so what has been paid for is used up and nothing is refunded.
pub type Effect =
  | unchanged
  | paused(from: Date, until: Date)
  | downgraded(from: Date, plan: CheaperPlan)
  | stopped(from: Date, fee: Int)

// What the household is getting on a given day.
pub type Service = usual | cheaper(CheaperPlan) | off

pub fn Choice.is_cancellation(self) -> Bool { self is :cancel | :cancel_at_term_end }

pub fn Choice.can_be_deferred(self) -> Bool { self is :pause(_) | :downgrade | :cancel }

pub fn Choice.is_offered_by(self, terms: Subscription) -> Bool {
  match self {
    :downgrade => terms.cheaper is not none
    :cancel_at_term_end => terms.exit_fee?.term_ends is not none
    :keep | :pause(_) | :cancel => true
  }
}

// Returns the day to defer a choice to, as it takes the place of the `previous` decision.
pub fn Timing.day_for(self, choice: Choice, previous: Decision?) -> Date? {
  if not choice.can_be_deferred() { return none }

  match self {
    :soonest => none
    :from(day) => day
    :as_picked => {
      was = try previous
      is_same_option = was.choice == choice or (was.choice is :pause(_) and choice is :pause(_))
      if is_same_option { was.deferred_to } else { none }
    }
  }
}

// A change waits both for a pause's end and for the day that was picked.
pub fn Decision.earliest(self) -> Date? {
  claim every day: Date {
    (day >= (result else day))
      == (day >= (@prior_pause_ends else day) and day >= (@deferred_to else day))
  }

  picked = @deferred_to else return @prior_pause_ends
  if @prior_pause_ends is some(pause_ends) and picked < pause_ends { pause_ends } else { picked }
}

pub fn Decision.can_be_notice_day(self, day: Date, today: Date) -> Bool {
  @decided_on <= day <= today
}

pub fn Effect.start(self) -> Date? {
  match self {
    :unchanged => none
    :paused(from, _) | :downgraded(from, _) | :stopped(from, _) => from
  }
}

pub fn Effect.service_on(self, day: Date) -> Service {
  match self {
    :paused(from, until) if from <= day < until => :off
    :downgraded(from, plan) if from <= day => :cheaper(plan)
    :stopped(from, _) if from <= day => :off
    else => :usual
  }
}

pub fn Entry.choice(self) -> Choice? { @decision?.choice }
pub fn Entry.has_change(self) -> Bool { @choice() is some(choice) and choice != :keep }

// A change is ticked off once the household has said that it gave notice.
pub fn Entry.is_ticked(self) -> Bool { @decision?.notice_given is not none }

// The pause may be still to come, under way or over.
pub fn Entry.has_ticked_pause(self) -> Bool { is_ticked_pause(@decision) }

pub fn Entry.is_waiting_out_fee(self) -> Bool { @choice() == :cancel_at_term_end }
pub fn Entry.prior_pause_ends(self) -> Date? { @decision?.prior_pause_ends }
pub fn Entry.deferred_to(self) -> Date? { @decision?.deferred_to }
pub fn Entry.earliest(self) -> Date? { @decision?.earliest() }

pub fn Entry.is_deferred(self) -> Bool {
  @deferred_to() is not none or @cancellation?.deferred_to is not none
}

// Pressing Pause a second time keeps the length that was picked. At first it's three renewals, or
// one if they're far apart.
pub fn Entry.pause_to_offer(self) -> Choice {
  if @choice() is some(:pause(skipped)) { return :pause(skipped) }

  period = @subscription.schedule.period
  if period.unit == :months and period.length > 1 { :pause(1) } else { :pause(3) }
}

// Pressing Cancel a second time goes on waiting out a fee.
pub fn Entry.cancel_to_offer(self) -> Choice {
  if @is_waiting_out_fee() { :cancel_at_term_end } else { :cancel }
}

// Deciding isn't giving notice. Until that's been done, the earliest it can be done is today.
pub fn Entry.notice_day(self, today: Date) -> Date {
  claim if not @is_ticked() { result == today }
  claim if @decision?.notice_given is some(given) { result == given }

  @decision?.notice_given else today
}

pub fn Entry.effect(self, today: Date) -> Effect {
  // A change starts at a renewal that its notice is in time for.
  claim if result.start() is some(start) {
    @subscription.can_start_on(start, @notice_day(today), @prior_pause_ends())
  }

  // Canceling stops every renewal that its notice can avoid, and no other. It leaves alone those
  // before a pause's end, or before the day that was picked.
  claim if @choice() == :cancel {
    every day: Date {
      if @subscription.schedule.renews_on(day) {
        is_avoidable = @subscription.is_avoidable(day, @notice_day(today), @earliest())
        (result.service_on(day) == :off)
          == (is_avoidable
            and day >= (@prior_pause_ends() else day)
            and day >= (@deferred_to() else day))
      }
    }
  }

  // Each choice starts on the right day, and has the right length, plan or fee.
  claim result.carries_out(@choice() else :keep, @subscription, @notice_day(today), @earliest())

  choice = @choice() else return :unchanged
  effect_of(choice, @subscription, @notice_day(today), @earliest())
}

// The entry as it will be once its pause is settled, when the cancellation behind that becomes its
// decision. So every rule about a decision covers that cancellation too.
pub fn Entry.after_pause(self, today: Date) -> Entry {
  claim result.subscription == @subscription and result.cancellation is none
  claim if @cancellation is some(behind) {
    @effect(today) is :paused(_, until)
      and result.decision is some(now)
      and now.choice == behind.choice
      and now.decided_on == behind.decided_on
      and now.notice_given == behind.notice_given
      and now.deferred_to == behind.deferred_to
      and now.prior_pause_ends == until
  } else {
    result.decision is none
  }

  if @cancellation is some(behind) and @effect(today) is :paused(_, until) {
    Entry {
      subscription: @subscription,
      decision: Decision { ..behind, prior_pause_ends: until },
      cancellation: none,
    }
  } else {
    Entry { subscription: @subscription, decision: none, cancellation: none }
  }
}

// The last thing that was decided, as an entry of its own.
pub fn Entry.latest(self, today: Date) -> Entry {
  if @cancellation is none { self } else { @after_pause(today) }
}

// The entry with just the changes that are ticked off.
pub fn Entry.as_ticked(self) -> Entry {
  if not @is_ticked() {
    return Entry { subscription: @subscription, decision: none, cancellation: none }
  }

  if @cancellation?.notice_given is none { Entry { ..self, cancellation: none } } else { self }
}

// Returns the price of the next renewal before discounts, under the changes that are ticked off.
pub fn Entry.next_price(self, today: Date) -> Cents {
  renewal = @subscription.schedule.next(today)
  match @as_ticked().effect(today) {
    :paused(from, until) if from <= renewal < until => @subscription.price_on(until)
    :downgraded(from, plan) if from <= renewal => plan.price
    else => @subscription.price_on(renewal)
  }
}

// Whether a change has been made and has run its course, so that there's something new to decide.
pub fn Entry.is_over(self, today: Date) -> Bool {
  // A change that isn't ticked off is never taken as made.
  claim if result { @is_ticked() and @has_change() }

  // Nobody is locked out for good: once a ticked change's last date has passed, it's over.
  claim if @is_ticked() and @effect(today).start() is some(start) {
    last_date = if @effect(today) is :paused(_, until) { until } else { start }
    result or today <= last_date
  }

  @is_ticked() and match @effect(today) {
    :unchanged => false
    :paused(_, until) => until <= today
    :downgraded(from, _) => from <= today
    :stopped(from, _) => from < today  // An exit fee that's due today is still to be paid.
  }
}

// A cancellation behind a pause is settled along with it, if that's over too.
pub fn Entry.effect_to_settle(self, today: Date) -> Effect {
  rest = @after_pause(today)
  if rest.is_over(today) { rest.effect(today) } else { @effect(today) }
}

// A cancellation that has been chosen can still be changed once its pause is over.
pub fn Entry.can_cancel_after_pause(self, today: Date) -> Bool {
  if @cancellation is some(behind) { return behind.notice_given is none }
  @is_ticked() and @effect(today) is :paused(_, until) and today < until
}

// From a pause's end, it's the notice of the cancellation behind it that has to be in time. One
// that has outlasted its pause can be started afresh, until it's ticked off.
pub spec fn Entry.is_avoidable(self, renewal: Date, today: Date) -> Bool {
  if @cancellation is some(behind) and @effect(today) is :paused(_, until) and until <= renewal {
    @subscription.is_avoidable(renewal, behind.notice_given else today, until)
  } else if @is_ticked() {
    @subscription.is_avoidable(renewal, @notice_day(today), @prior_pause_ends())
  } else {
    @subscription.is_avoidable(renewal, today, none)
  }
}

// Once notice has been given, a change's dates and its fee no longer move with the days.
pub proof fn notice_fixes_the_effect(entry: Entry, today: Date, later: Date) {
  require entry.is_ticked()
  claim if entry.effect(today) returns now and entry.effect(later) returns then { now == then }
}

// This defines what each choice does, if notice of it is given on that day.
pub spec fn Effect.carries_out(
  self,
  choice: Choice,
  terms: Subscription,
  given: Date,
  earliest: Date?,
) -> Bool {
  match self {
    :unchanged => choice == :keep or (choice == :downgrade and terms.cheaper is none)
    :paused(from, until) => choice is :pause(count)
      and is_first_avoidable(from, terms, given, earliest)
      and from < until
      and terms.schedule.renews_on(until)
      and if terms.schedule.between(from, until) returns skipped { skipped.size == count }
    :downgraded(from, plan) => choice == :downgrade
      and terms.cheaper == plan
      and is_first_avoidable(from, terms, given, earliest)
    :stopped(from, fee)
      if choice == :cancel_at_term_end and terms.exit_fee?.term_ends is not none =>
        is_first_free_exit(from, terms, given, earliest) and fee == 0
    :stopped(from, fee) => choice is (:cancel | :cancel_at_term_end)
      and is_first_avoidable(from, terms, given, earliest)
      and if terms.fee_to_leave_at(from) returns owed { fee == owed }
  }
}

spec fn is_first_avoidable(day: Date, terms: Subscription, given: Date, earliest: Date?) -> Bool {
  terms.can_start_on(day, given, earliest) and every other: Date {
    if terms.can_start_on(other, given, earliest) { day <= other }
  }
}

spec fn is_first_free_exit(day: Date, terms: Subscription, given: Date, earliest: Date?) -> Bool {
  terms.can_start_on(day, given, earliest)
    and terms.is_free_to_leave_at(day)
    and every other: Date {
      if terms.can_start_on(other, given, earliest) and terms.is_free_to_leave_at(other) {
        day <= other
      }
    }
}

pub fn effect_of(choice: Choice, terms: Subscription, notice_day: Date, earliest: Date?) -> Effect {
  claim result.carries_out(choice, terms, notice_day, earliest)

  soonest = terms.first_avoidable(notice_day, earliest: earliest)
  match choice {
    :keep => :unchanged
    :pause(skipped) => :paused(soonest, terms.schedule.skip(soonest, skipped))
    :downgrade => if terms.cheaper is some(plan) { :downgraded(soonest, plan) } else { :unchanged }
    :cancel => :stopped(soonest, terms.fee_to_leave_at(soonest))
    :cancel_at_term_end => {
      fee = terms.fee_to_leave_at(soonest)
      if fee > 0 and terms.exit_fee?.term_ends is some(term_ends) {
        :stopped(terms.schedule.next(term_ends), 0)
      } else {
        :stopped(soonest, fee)
      }
    }
  }
}

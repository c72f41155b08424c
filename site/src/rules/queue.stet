// The order in which to review the subscriptions, and the order in which to act on the review.
import time { Date }
import ./bill { Account, account_of, has_effect }
import ./dates { days_later }
import ./decision { Choice, Effect, Entry, Stage, effect_of }
import ./deferring { soonest_start }
import ./forecast { Scope }
import ./subscription { Subscription }

// Canceling on or before `last_day` avoids the charge on `renewal`.
pub data Deadline { last_day: Date, renewal: Date }

fn Deadline.new(terms: Subscription, renewal: Date) -> Deadline {
  Deadline { last_day: terms.last_day_for(renewal), renewal }
}

// The card marks any such deadline as urgent. The queue and To do also ask what's left to do.
pub fn Deadline.is_near(self, today: Date) -> Bool { time.days_between(today, @last_day) <= 7 }

// A subscription that has been canceled has no deadline once there's no charge left to avoid.
pub data Item { entry: Entry, deadline: Deadline? }

spec fn is_left_to_avoid(day: Date, entry: Entry, today: Date) -> Bool {
  entry.subscription.schedule.renews_on(day)
    and entry.subscription.is_in_time_for(day, today)
    and not is_off_as_ticked(day, entry, today)
    and not is_off_as_ticked(day, entry.after_pause(today), today)
}

spec fn is_off_as_ticked(day: Date, entry: Entry, today: Date) -> Bool {
  entry.is_ticked() and entry.effect(today).service_on(day) == :off
}

// The queue's deadline goes by the ticked changes alone, so that deciding neither reorders the
// queue nor hides a charge that can still be avoided.
pub fn deadline_of(entry: Entry, today: Date) -> Deadline? {
  spec terms = entry.subscription
  claim entry.is_ticked() or result?.renewal == terms.first_avoidable(today)

  // A deadline hasn't passed, and it's neither too late nor earlier than it has to be.
  claim if result is some(deadline) { deadline.last_day >= today and deadline.is_exact(terms) }

  // It's for the first charge that can be avoided, and that notice hasn't stopped already.
  claim if result is some(deadline) { is_left_to_avoid(deadline.renewal, entry, today) }
  claim every day: Date {
    if is_left_to_avoid(day, entry, today) { result is some(deadline) and deadline.renewal <= day }
  }

  soonest = entry.subscription.first_avoidable(today)
  ticked = if entry.is_ticked() { entry.effect(today) } else { Effect.unchanged }
  renewal = match ticked {
    :stopped(from, _) if from <= soonest => return none
    :paused(from, until) if from <= soonest < until =>
      entry.subscription.first_avoidable(today, earliest: until)
    else => soonest
  }

  rest = entry.after_pause(today)
  if rest.is_ticked() and rest.effect(today).service_on(renewal) == :off { return none }
  Deadline(entry.subscription, renewal)
}

// The card's deadline is the one to act on. It's later than the queue's for someone who has
// deferred a change or is waiting out a fee, since notice by the queue's would start the change too
// soon. It stays later after a tick, so only the queue then has a trial's deadline. That's a known
// limit.
pub fn Item.deadline_to_meet(self, today: Date) -> Deadline? {
  (terms, latest) = (@entry.subscription, @entry.latest(today))
  if not latest.is_waiting_out_fee() and not @entry.is_deferred() { return @deadline }

  effect = latest.effect(today)
  if latest.is_ticked() and effect is :stopped(_, _) { return none }
  from = max(try effect.start(), soonest_start(@entry, today))
  Deadline(terms, terms.first_avoidable(today, earliest: from))
}

// Whether the queue's deadline is one to act on, as it is while undecided, or else why it isn't.
pub type Standing = needs_action | kept | for_later | ticked

// A deferred change is for later until the queue's deadline is its own. Waiting out a fee is for
// later even then, so it never turns urgent here, though it does on the card and in To do. No rule
// calls for that difference, and README.md gives it as a known limit.
pub fn Item.standing(self, today: Date) -> Standing {
  latest = @entry.latest(today)
  if latest.is_ticked() { return :ticked }
  if latest.choice() == :keep { return :kept }
  if latest.is_waiting_out_fee() { return :for_later }

  is_further_off = @entry.is_deferred() and latest.effect(today).start() != @deadline?.renewal
  if is_further_off { :for_later } else { :needs_action }
}

pub fn Item.is_urgent(self, today: Date) -> Bool {
  @deadline is some(deadline) and deadline.is_near(today) and @standing(today) == :needs_action
}

pub fn review_order(entries: [Entry], today: Date) -> List<Item> {
  claim is_permutation(result.map(item => item.entry), entries)
  claim every item in result { item.deadline == deadline_of(item.entry, today) }
  claim every i in 1..result.size {
    if result[i].deadline is some(later) {
      result[i - 1].deadline is some(earlier) and earlier.last_day <= later.last_day
    }
  }

  items = entries.map(entry => Item { entry, deadline: deadline_of(entry, today) })
  items.sorted_by(item => item.rank())
}

fn Item.rank(self) -> Int {
  if @deadline is some(deadline) { deadline.last_day.day_number() } else { Int.max_value() }
}

// A change that the provider has to be told about. `missed` is the deadline that it had when it was
// decided, if that has gone by with no notice given. For a cancellation behind a pause, `entry` is
// as it will be after the pause.
pub data Errand {
  entry: Entry,
  stage: Stage,
  effect: Effect,
  deadline: Deadline,
  missed: Deadline?,
}

pub fn Errand.scope(self) -> Scope { :only(@entry.subscription.id, @stage) }

pub fn Errand.is_urgent(self, today: Date) -> Bool {
  not @entry.is_ticked() and @deadline.is_near(today)
}

// A downgrade with no plan to go to changes nothing. Only a backup edited by hand could have one.
spec fn needs_notice(entry: Entry) -> Bool {
  match entry.decision?.choice {
    none | some(:keep) => false
    some(:downgrade) => entry.subscription.cheaper is not none
    else => true
  }
}

spec fn Deadline.is_exact(self, terms: Subscription) -> Bool {
  every day: Date { terms.is_in_time_for(@renewal, day) == (day <= @last_day) }
}

// An errand has the effect that the saving counts on, and the last day that's in time for it.
spec fn Errand.is_dated_right(self, today: Date) -> Bool {
  @effect == @entry.effect(today)
    and @effect.start() == @deadline.renewal
    and @deadline.is_exact(@entry.subscription)
    and @deadline.last_day >= @entry.notice_day(today)
}

// There's a warning just when it has become too late to start the change as it was decided.
spec fn Errand.warns_if_missed(self, today: Date) -> Bool {
  decision = @entry.decision else return false
  terms = @entry.subscription
  intended = effect_of(decision.choice, terms, decision.decided_on, decision.earliest()).start()
    else return false
  if @entry.is_ticked() or terms.is_in_time_for(intended, today) { return @missed is none }
  @missed is some(missed) and missed.renewal == intended and missed.is_exact(terms)
}

// Returns the day of notice for someone who met a deadline that has passed, if there's no need to
// ask them which day it was.
pub fn Errand.implied_notice_day(self, today: Date) -> Date? {
  spec terms = @entry.subscription

  // Whichever deadline they met, the change has the dates and the fee that it had on that day.
  claim if @warns_if_missed(today) and result is some(day) and @entry.decision is some(made) {
    every given: Date {
      if made.decided_on <= given
          and effect_of(made.choice, terms, given, made.earliest()) returns real
          and effect_of(made.choice, terms, day, made.earliest()) returns recorded
          and real.start() is some(start)
          and not terms.is_in_time_for(start, today) {
        recorded == real
      }
    }
  }

  (last_day, decision) = (try @missed?.last_day, try @entry.decision)
  (choice, earliest, day_after) = (decision.choice, decision.earliest(), days_later(last_day, 1))
  next = effect_of(choice, @entry.subscription, day_after, earliest)
  if not @entry.subscription.is_in_time_for(try next.start(), today) { return none }

  // Notice up to the missed deadline has one effect, and any later notice is still in time today.
  prove every given: Date {
    if @warns_if_missed(today)
        and decision.decided_on <= given
        and effect_of(choice, terms, given, earliest) returns real
        and effect_of(choice, terms, last_day, earliest) returns recorded
        and real.start() is some(start) {
      if given <= last_day { recorded == real } else { terms.is_in_time_for(start, today) }
    }
  } by {
    notice_in_time_is_alike(choice, terms, decision.decided_on, given, earliest)
    notice_in_time_is_alike(choice, terms, decision.decided_on, last_day, earliest)
    notice_in_time_is_alike(choice, terms, day_after, given, earliest)
  }

  last_day
}

proof fn notice_in_time_is_alike(
  choice: Choice,
  terms: Subscription,
  sooner: Date,
  later: Date,
  earliest: Date?,
) {
  claim if sooner <= later
      and effect_of(choice, terms, sooner, earliest) returns if_sooner
      and if_sooner.start() is some(start)
      and terms.is_in_time_for(start, later)
      and effect_of(choice, terms, later, earliest) returns if_later {
    if_later == if_sooner
  }

  prove every day: Date {
    if sooner <= later and terms.can_start_on(day, later, earliest) {
      terms.can_start_on(day, sooner, earliest)
    }
  }
}

fn errand_for(entry: Entry, stage: Stage, today: Date) -> Errand? {
  claim (result is not none) == needs_notice(entry)
  claim if result is some(errand) {
    errand.entry == entry
      and errand.stage == stage
      and errand.is_dated_right(today)
      and errand.warns_if_missed(today)
  }

  claim (result is none) == (entry.effect(today) == :unchanged)
  claim if result is some(errand) { entry.is_ticked() or errand.deadline.last_day >= today }

  decision = try entry.decision
  effect = entry.effect(today)
  deadline = try deadline_for(entry, effect)
  intended = deadline_for(
    entry,
    effect_of(decision.choice, entry.subscription, decision.decided_on, decision.earliest()),
  )
  is_missed = not entry.is_ticked() and intended is some(first) and first.last_day < today
  Errand { entry, stage, effect, deadline, missed: if is_missed { intended } else { none } }
}

fn deadline_for(entry: Entry, effect: Effect) -> Deadline? {
  renewal = try effect.start()
  Deadline(entry.subscription, renewal)
}

pub fn errands(entries: [Entry], today: Date) -> List<Errand> {
  claim is_permutation(
    result.map(errand => errand.entry),
    entries.filter(entry => needs_notice(entry))
      + entries.map(entry => entry.after_pause(today)).filter(entry => needs_notice(entry)),
  )
  claim every errand in result {
    errand.is_dated_right(today) and errand.warns_if_missed(today)
  }

  claim every i in 1..result.size {
    result[i - 1].deadline.last_day <= result[i].deadline.last_day
  }

  after_pauses = entries.map(entry => entry.after_pause(today))
  found = errands_at(:first, entries, today) + errands_at(:after_pause, after_pauses, today)
  found.sorted_by(errand => errand.deadline.last_day.day_number())
}

fn errands_at(stage: Stage, entries: [Entry], today: Date) -> List<Errand> {
  claim result.map(errand => errand.entry) == entries.filter(entry => needs_notice(entry))
  claim every errand in result {
    errand.stage == stage and errand.is_dated_right(today) and errand.warns_if_missed(today)
  }

  entries.filter_map(entry => errand_for(entry, stage, today))
}

// Nobody loses by using the time that the list gives them. Notice on any day through the deadline
// has the same effect as notice at once, and after it the change starts later.
pub proof fn waiting_for_the_deadline_costs_nothing(
  choice: Choice,
  terms: Subscription,
  today: Date,
  later: Date,
  earliest: Date?,
) {
  require today <= later
  claim if effect_of(choice, terms, today, earliest) returns if_sooner
      and if_sooner.start() is some(start)
      and terms.last_day_for(start) returns last_day
      and effect_of(choice, terms, later, earliest) returns if_later {
    if later <= last_day {
      if_later == if_sooner
    } else {
      if_later.start() is some(day) and day > start
    }
  }

  // Notice that's given later is in time for nothing more.
  prove every day: Date {
    if terms.can_start_on(day, later, earliest) { terms.can_start_on(day, today, earliest) }
  }
}

// Someone who cancels at a trial's end, by the day that the queue or the list gives for it, pays
// nothing for that subscription on any day, whatever its usual notice and its exit fee.
pub proof fn canceling_a_trial_in_time_is_free(
  entry: Entry,
  deadline: Deadline,
  accounts: [Account],
  today: Date,
  day: Date,
) {
  spec terms = entry.subscription
  spec trial_ends = terms.schedule.first

  require terms.has_trial and has_effect(entry, today)
  require deadline.renewal == trial_ends and deadline.is_exact(terms)
  require entry.choice() is some(:cancel | :cancel_at_term_end)
  require (entry.earliest() else trial_ends) <= trial_ends
  require entry.notice_day(today) <= deadline.last_day

  claim entry.effect(today) == :stopped(trial_ends, 0)
  claim account_of(entry, today).due_on(day, accounts) == 0
}

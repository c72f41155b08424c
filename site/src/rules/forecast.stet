// What the household will be charged in the coming year.
import time { Date }
import ./bill { Account }
import ./dates { year_later }
import ./decision { Effect, Entry, Service, Stage }
import ./subscription { Cents, Discount, Id, Subscription }

// One subscription's coming year. `renewals` includes those that its change skips.
pub type Course {
  pub readonly terms: Subscription,
  pub readonly notice_day: Date,
  // The end of the pause that a ticked cancellation has outlasted.
  prior_pause_ends: Date?,
  pub readonly effect: Effect,
  pub readonly ending: Ending?,
  pub readonly renewals: List<Date>,
  pub readonly fee: Fee?,
}
  claim @effect.start() is not some(start)
    or @terms.can_start_on(start, @notice_day, @prior_pause_ends)
  claim every day in @renewals { @terms.schedule.renews_on(day) }
  claim @fee is not some(fee) or (@ending?.effect else @effect) == :stopped(fee.day, fee.amount)
  claim if @ending is some(ending) {
    ending.effect is :stopped(from, _)
      and @terms.can_start_on(from, ending.notice_day, ending.pause_ends)
      and (@effect == :unchanged or (@effect is :paused(_, until) and until == ending.pause_ends))
  }

// A cancellation that's behind a pause.
pub data Ending { pause_ends: Date, notice_day: Date, effect: Effect }

pub data Fee { day: Date, amount: Int }

// Which changes a saving is about: the household's, a subscription's, or just one of those.
pub type Scope = every_change | change_to(Id) | only(Id, Stage)

pub fn Course.new(entry: Entry, today: Date) -> Course {
  claim result.terms == entry.subscription and result.notice_day == entry.notice_day(today)
  claim result.account() == bill.account_of(entry, today)
  claim every day: Date { result.is_unavoidable(day) != entry.is_avoidable(day, today) }

  claim result.renewals == entry.subscription.schedule.between(today, year_later(today))

  // An exit fee is in the year just when the day that service stops is.
  claim (result.fee?.amount else 0) == result.account().fee_between(today, year_later(today))

  (terms, effect, until) = (entry.subscription, entry.effect(today), year_later(today))
  ending = ending_of(entry, today)
  fee: Fee? = match ending?.effect else effect {
    :stopped(day, amount) if amount > 0 and today <= day < until => Fee { day, amount }
    else => none
  }

  renewals = terms.schedule.between(today, until)
  prior_pause_ends = if entry.is_ticked() { entry.prior_pause_ends() } else { none }
  Course {
    terms,
    notice_day: entry.notice_day(today),
    prior_pause_ends,
    effect,
    ending,
    renewals,
    fee,
  }
}

fn ending_of(entry: Entry, today: Date) -> Ending? {
  claim if result is some(ending) {
    entry.effect(today) is :paused(_, until)
      and ending.pause_ends == until
      and ending.effect is :stopped(from, _)
      and entry.subscription.can_start_on(from, ending.notice_day, until)
  }

  if entry.cancellation is none { return none }

  rest = entry.after_pause(today)
  pause_ends = try rest.prior_pause_ends()
  Ending { pause_ends, notice_day: rest.notice_day(today), effect: rest.effect(today) }
}

pub spec fn Course.account(self) -> Account {
  Account { terms: @terms, effect: @effect, ending: @ending?.effect else :unchanged }
}

pub spec fn accounts_in(household: [Course]) -> List<Account> { household.map(it => it.account()) }

// Returns the day of the notice that counts for a renewal, and any pause's end that it waits for.
fn Course.given_and_earliest_for(self, renewal: Date) -> (Date, Date?) {
  if @ending is some(ending) and ending.pause_ends <= renewal {
    (ending.notice_day, ending.pause_ends)
  } else {
    (@notice_day, @prior_pause_ends)
  }
}

pub fn Course.is_unavoidable(self, renewal: Date) -> Bool {
  // Its deadline has passed, and so has that of any trial's end that a change could start at.
  claim if @terms.last_day_for(renewal) returns last_day {
    (given, earliest) = @given_and_earliest_for(renewal)
    first = @terms.schedule.first
    can_leave_trial =
      @terms.is_in_trial(given) and @terms.can_start_on(first, given, earliest) and first <= renewal
    result == (last_day < given and not can_leave_trial)
  }

  claim if renewal <= @given_and_earliest_for(renewal).0 { result }

  (given, earliest) = @given_and_earliest_for(renewal)
  not @terms.can_avoid(renewal, given, earliest)
}

pub fn Course.without(self, scope: Scope) -> Course {
  claim result.terms == @terms and result.renewals == @renewals
  claim result.account() == @account().without(scope)
  claim if scope is (:change_to(id) | :only(id, _)) and id != @terms.id { result == self }
  claim result.fee == if result.account().last_effect() is :stopped(_, _) { @fee } else { none }

  match scope {
    :change_to(id) | :only(id, _) if id != @terms.id => self
    :only(_, :after_pause) if @ending is none => self
    :only(_, :after_pause) => Course { ..self, ending: none, fee: none }
    :only(_, :first) if @ending is not none => Course { ..self, effect: :unchanged }
    else => Course { ..self, effect: :unchanged, ending: none, fee: none }
  }
}

pub fn Course.service_on(self, day: Date) -> Service {
  if @ending?.effect.service_on(day) == :off { :off } else { @effect.service_on(day) }
}

pub fn Course.earns_discounts(self, day: Date) -> Bool {
  if @terms.is_off_on(day) { return false }

  match @service_on(day) {
    :usual => true
    :cheaper(plan) => plan.keeps_bundles
    :off => false
  }
}

// Returns the charge for one renewal, which depends on what else the household has that day.
pub fn Course.charge(self, day: Date, household: [Course]) -> Cents {
  claim result == @account().charge_on(day, accounts_in(household))

  // A discount never raises a charge, and a service that's stopped or paused isn't charged for.
  claim result <= @account().price_on(day)

  match @service_on(day) {
    :usual => less(@terms.price_on(day), discount_on(day, @terms.discounts, household))
    :cheaper(plan) if plan.keeps_bundles =>
      less(plan.price, discount_on(day, @terms.discounts, household))
    :cheaper(plan) => plan.price
    :off => 0
  }
}

// A discount can make a renewal free, but never pays the household.
fn less(price: Cents, discount: i128) -> Cents {
  require discount >= 0

  if discount >= price { 0 } else { Int(price - discount) }
}

fn discount_on(day: Date, discounts: [Discount], household: [Course]) -> i128 {
  discounts.sum(discount => if is_earned(discount, day, household) {
    i128(discount.amount)
  } else {
    0
  })
}

fn is_earned(discount: Discount, day: Date, household: [Course]) -> Bool {
  claim result == bill.is_given(discount, day, accounts_in(household))

  if discount.has_run_out(day) { return false }
  household.any(other => other.terms.id == discount.needs and other.earns_discounts(day))
}

// These add up the courses' charges, on the way to showing that a ledger matches the bill.
pub spec fn total_cost(household: [Course]) -> Int {
  household.sum(course => course.years_cost(household))
}

pub spec fn Course.years_cost(self, household: [Course]) -> Int {
  @renewals.sum(day => @charge(day, household)) + (@fee?.amount else 0)
}

pub spec fn Course.is_for_year_from(self, today: Date) -> Bool {
  year_later(today) returns _
    and @terms.schedule.between(today, year_later(today)) returns _
    and @renewals == @terms.schedule.between(today, year_later(today))
    and (@fee?.amount else 0) == @account().fee_between(today, year_later(today))
}

pub proof fn total_matches_bill(household: [Course], today: Date) {
  require every course in household { course.is_for_year_from(today) }
  claim total_cost(household) == bill.years_charges(accounts_in(household), today)
}

// No change, to this subscription or to any other, lowers a charge that it's too late to avoid.
pub proof fn unavoidable_charge_stands(
  household: [Course],
  scope: Scope,
  course: Course,
  day: Date,
) {
  spec unchanged = household.map(it => it.without(scope))
  claim if course.is_unavoidable(day) {
    course.charge(day, household) >= course.without(scope).charge(day, unchanged)
  }

  // Dropping a change can only bring discounts back.
  prove every discount in course.terms.discounts {
    if is_earned(discount, day, household) { is_earned(discount, day, unchanged) }
  }

  // So the charge without the change has at least as much taken off it.
  prove discount_on(day, course.terms.discounts, household)
    <= discount_on(day, course.terms.discounts, unchanged)
}

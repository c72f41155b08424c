// A subscription's terms, as the household entered them.
import json { Json }
import time { Date }
import ./bill
import ./dates { days_later }
import ./notice { Notice, NoticeLength }
import ./schedule { Schedule }

pub type Id = Int where it >= 0
pub type Cents = Int where 0 <= it <= 100_000_000

// A price that takes the usual one's place, for renewals on or after its day.
pub data LaterPrice { from: Date, price: Cents } where is_plausible(from)

// `amount` comes off each charge, for as long as the household also has the subscription `needs`.
// Charges from the day that it `ends` don't get it.
pub data Discount { amount: Cents, needs: Id, ends: Date? = none } where is_plausible(ends)

// Unless it `keeps_bundles`, a cheaper plan neither gets a bundle discount nor earns one elsewhere.
pub data CheaperPlan { price: Cents, keeps_bundles: Bool }

// A fee is owed for leaving before `term_ends`, or at any time if there's no such day.
pub data ExitFee { amount: Cents, term_ends: Date?, is_per_renewal: Bool }
  where term_ends is not none or not is_per_renewal, is_plausible(term_ends)

pub data Subscription {
  key id: Id,
  name: Text,
  price: Cents,
  later_prices: List<LaterPrice> = [],
  schedule: Schedule,
  notice: Notice = Notice {},
  // A free trial lasts until the schedule's first charge.
  has_trial: Bool = false,
  // The days of notice for a change that starts at the trial's end, in place of the usual notice.
  trial_notice: NoticeLength? = none,
  // After a pause or a stop, the service is off from this day until the schedule's first charge.
  off_since: Date? = none,
  exit_fee: ExitFee? = none,
  discounts: List<Discount> = [],
  cheaper: CheaperPlan? = none,
  how_to_cancel: Text = "",
} where is_plausible(schedule.first)

pub LaterPrice is Json
pub Discount is Json
pub CheaperPlan is Json
pub ExitFee is Json
pub Subscription is Json

// A year outside this range is a slip of the keyboard.
pub fn is_plausible(day: Date?) -> Bool { day is not some(known) or 1970 <= known.year <= 2199 }

pub fn Discount.has_run_out(self, day: Date) -> Bool { @ends is some(end) and end <= day }

// Returns the later price that applies on this day, or none while the usual one does.
pub fn Subscription.later_price_on(self, day: Date) -> LaterPrice? {
  claim (result is none) == @later_prices.all(it => it.from > day)

  @later_prices.filter(it => it.from <= day).max_by(it => it.from.day_number())
}

pub fn Subscription.price_on(self, day: Date) -> Cents {
  claim result == bill.listed_price(self, day)

  @later_price_on(day)?.price else @price
}

pub fn Subscription.is_in_trial(self, day: Date) -> Bool { @has_trial and day < @schedule.first }

pub fn Subscription.is_off_on(self, day: Date) -> Bool {
  @off_since is some(since) and since <= day < @schedule.first
}

pub fn Subscription.has_yet_to_restart(self, today: Date) -> Bool {
  @off_since is some(since) and since < @schedule.first and today < @schedule.first
}

// Returns the notice that a change needs, to start at this renewal.
pub fn Subscription.notice_for(self, renewal: Date) -> Notice {
  if @has_trial and renewal == @schedule.first and @trial_notice is some(length) {
    Notice { length, unit: :days }
  } else {
    @notice
  }
}

// Whether a change can start at this renewal. Notice that's in time for a trial's end may be too
// late for the renewals just after it.
pub fn Subscription.is_in_time_for(self, renewal: Date, given: Date) -> Bool {
  @notice_for(renewal).is_in_time_for(renewal, given)
}

pub fn Subscription.last_day_for(self, renewal: Date) -> Date {
  claim every day: Date { @is_in_time_for(renewal, day) == (day <= result) }

  @notice_for(renewal).last_day_for(renewal)
}

pub spec fn Subscription.can_start_on(self, day: Date, given: Date, earliest: Date?) -> Bool {
  @schedule.renews_on(day) and @is_in_time_for(day, given) and day >= (earliest else day)
}

// Returns the first renewal that notice is in time for. `earliest` is any day that has to be waited
// for, such as a pause's end or a day that was picked.
pub fn Subscription.first_avoidable(self, given: Date, earliest: Date? = none) -> Date {
  claim @can_start_on(result, given, earliest)
  claim every day: Date {
    if @can_start_on(day, given, earliest) { result <= day }
  }

  claim every day: Date {
    if earliest is none and @schedule.renews_on(day) {
      @is_avoidable(day, given, none) == (day >= result)
    }
  }

  if @can_leave_at_first(given, earliest) { return @schedule.first }
  day_after = days_later(@schedule.first, 1)
  @schedule.next(max(@notice.runs_out(given), max(day_after, earliest else day_after)))
}

fn Subscription.can_leave_at_first(self, given: Date, earliest: Date?) -> Bool {
  first = @schedule.first
  first >= (earliest else first) and @is_in_time_for(first, given)
}

// A change that starts at a trial's end avoids the renewals after it too, whatever their notice.
pub fn Subscription.can_avoid(self, renewal: Date, given: Date, earliest: Date?) -> Bool {
  claim result == @is_avoidable(renewal, given, earliest)

  @is_in_time_for(renewal, given)
    or (@schedule.first <= renewal and @can_leave_at_first(given, earliest))
}

// A charge is avoidable if notice is in time for it, or for a change that starts before it.
pub spec fn Subscription.is_avoidable(self, renewal: Date, given: Date, earliest: Date?) -> Bool {
  @is_in_time_for(renewal, given)
    or any start: Date { start <= renewal and @can_start_on(start, given, earliest) }
}

// Leaving is free if there's no fee, at the end of a free trial, and once the term has ended.
pub spec fn Subscription.is_free_to_leave_at(self, renewal: Date) -> Bool {
  fee = @exit_fee else return true
  fee.amount == 0
    or (@has_trial and renewal == @schedule.first)
    or (fee.term_ends is some(end) and end <= renewal)
}

// Returns what it costs to leave in place of paying this renewal.
pub fn Subscription.fee_to_leave_at(self, renewal: Date) -> Int {
  proved require @schedule.renews_on(renewal)
  claim result >= 0
  claim (result == 0) == @is_free_to_leave_at(renewal)

  // A fee is owed once, or for each renewal that's left of the term, including this one.
  claim if @exit_fee is some(owed) and not @is_free_to_leave_at(renewal) {
    if owed.is_per_renewal and owed.term_ends is some(end) {
      result == owed.amount * @schedule.between(renewal, end).size
    } else {
      result == owed.amount
    }
  }

  fee = @exit_fee else return 0
  if @has_trial and renewal == @schedule.first { return 0 }
  term_ends = fee.term_ends else return fee.amount
  if renewal >= term_ends { return 0 }
  if not fee.is_per_renewal { return fee.amount }
  fee.amount * @schedule.between(renewal, term_ends).size
}

// A trial's own notice counts at its end, whether it's shorter or longer, and nowhere else.
pub proof fn trial_notice_counts_at_its_end(terms: Subscription, given: Date, renewal: Date) {
  claim if terms.has_trial and terms.trial_notice is some(days) {
    terms.is_in_time_for(terms.schedule.first, given)
      == (time.days_between(given, terms.schedule.first) >= days)
  }

  claim if renewal != terms.schedule.first {
    terms.is_in_time_for(renewal, given) == terms.notice.is_in_time_for(renewal, given)
  }
}

// Without one, the usual notice alone gives each deadline, start and unavoidable charge.
pub proof fn usual_notice_applies_otherwise(
  terms: Subscription,
  given: Date,
  renewal: Date,
  earliest: Date?,
) {
  require terms.trial_notice is none or not terms.has_trial

  claim terms.notice_for(renewal) == terms.notice
  claim terms.is_avoidable(renewal, given, earliest) == terms.notice.is_in_time_for(renewal, given)
  claim if terms.first_avoidable(given, earliest: earliest) returns start
      and terms.notice.runs_out(given) returns soonest
      and terms.schedule.next(max(soonest, earliest else soonest)) returns usual {
    start == usual
  }
}

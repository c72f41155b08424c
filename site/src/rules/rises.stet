// The renewals at which a subscription gets dearer. Only the changes that are ticked off count, so
// deciding to leave doesn't hide the rise that it's meant to avoid.
import time { Date }
import ./dates { days_later, year_later }
import ./decision { Entry }
import ./forecast { Course }
import ./queue { deadline_of }
import ./subscription { Cents, Discount, Subscription }

// `renewal` is the first at this higher `price`, or without the discounts that have `run_out`.
// Notice on or before `last_day` avoids it.
pub data Rise { renewal: Date, last_day: Date, price: Cents?, run_out: List<Discount> }

pub fn Rise.is_in_year_from(self, today: Date) -> Bool { @renewal < year_later(today) }

spec fn Rise.is_dated_right(self, terms: Subscription) -> Bool {
  terms.schedule.renews_on(@renewal)
    and every day: Date { terms.is_in_time_for(@renewal, day) == (day <= @last_day) }
}

// A rise that's too late for its own notice may still be avoided by leaving at a trial's end.
pub fn Rise.last_day_in_trial(self, entry: Entry, today: Date) -> Date? {
  spec terms = entry.subscription
  claim if @is_dated_right(terms) and result is some(last_day) {
    terms.is_in_trial(today)
      and terms.trial_notice is not none
      and today <= last_day
      and terms.is_in_time_for(terms.schedule.first, last_day)
  }

  // Until a change is ticked off, nobody is told that it's too late for a rise they can avoid.
  claim if @is_dated_right(terms) and not entry.is_ticked() and @last_day < today {
    (result is not none) == entry.is_avoidable(@renewal, today)
  }

  if today <= @last_day { return none }
  deadline = try deadline_of(entry, today)
  if deadline.renewal <= @renewal { deadline.last_day } else { none }
}

pub fn coming_rises(entry: Entry, entries: [Entry], today: Date) -> List<Rise> {
  claim every rise in result {
    rise.renewal >= today and rise.is_dated_right(entry.subscription)
  }

  terms = entry.subscription
  days = terms.later_prices.map(it => it.from) + terms.discounts.filter_map(it => it.ends)
  if days.is_empty() { return [] }

  course = Course(entry.as_ticked(), today)
  var renewals = List<Date>()
  for day in days.sorted_by(it => it.day_number()) {
    renewal = next_billed(course, day)
    if renewal >= today and renewals.last() != renewal { renewals.push(renewal) }
  }

  renewals.filter_map(renewal => rise_at(renewal, course, entries, today))
}

fn next_billed(course: Course, day: Date) -> Date {
  renewal = course.terms.schedule.next(day)
  if course.effect is :paused(from, until) and from <= renewal < until { until } else { renewal }
}

// Returns the day whose terms a renewal is compared with, which is when the one before was billed.
// The schedule's first is compared with a period earlier, or with today or the last day of service
// if that's sooner, so that entering the next charge neither makes a rise nor hides one.
fn billed_before(course: Course, renewal: Date, today: Date) -> Date {
  terms = course.terms
  next = if course.effect is :paused(from, until) and renewal == until { from } else { renewal }
  previous = terms.schedule.period_before(next)
  if next != terms.schedule.first { return previous }
  min(min(previous, today), days_later(terms.off_since else next, -1))
}

fn rise_at(renewal: Date, course: Course, entries: [Entry], today: Date) -> Rise? {
  (terms, service) = (course.terms, course.service_on(renewal))
  if service == :off or (service is :cheaper(plan) and not plan.keeps_bundles) { return none }

  (before, price) = (billed_before(course, renewal, today), terms.price_on(renewal))
  is_dearer = service == :usual and price > terms.price_on(before)
  run_out =
    terms.discounts.filter(it => it.has_run_out(renewal) and was_given(it, before, entries, today))
  if not is_dearer and run_out.is_empty() { return none }

  Rise {
    renewal,
    last_day: terms.last_day_for(renewal),
    price: if is_dearer { price } else { none },
    run_out,
  }
}

fn was_given(discount: Discount, day: Date, entries: [Entry], today: Date) -> Bool {
  if discount.amount == 0 or discount.has_run_out(day) { return false }
  other = entries.first_where(entry => entry.subscription.id == discount.needs) else return false
  Course(other.as_ticked(), today).earns_discounts(day)
}

// What an edit has to do, and what it mustn't forget. The claims about edits are written with
// these. None of this runs, and it has to stay apart from new_terms.stet, which it checks.
import time { Date }
import ../bill { account_of }
import ../decision { Effect, Entry }
import ../settling_proofs { adopted }
import ../subscription { Subscription }
import ./form { Typed }
import ./settlement { settlement_by, with_new_offers }

pub spec fn is_edit_of(
  now: [Entry],
  was: [Entry],
  terms: Subscription,
  typed: Typed,
  today: Date,
) -> Bool {
  at = was.find_where(entry => entry.subscription.id == terms.id) else return now == was
  if now.size != was.size { return false }

  saved = Subscription { ..terms, off_since: now[at].subscription.off_since }
  now == edited(was, at, saved, typed, today)
}

// An edit replaces one subscription's terms, and may settle a downgrade that has begun.
pub spec fn edited(
  entries: [Entry],
  at: Int,
  terms: Subscription,
  typed: Typed,
  today: Date,
) -> List<Entry> {
  replaced = entries.with_item_at(at, what_is_kept(entries[at], terms, today))
  settlement = settlement_by(entries[at], terms, typed, today) else return replaced
  moved = adopted(replaced, at, settlement.plan)
  subscription = with_new_offers(moved[at].subscription, settlement, typed)
  moved.with_item_at(at, Entry { subscription })
}

pub spec fn what_is_kept(entry: Entry, terms: Subscription, today: Date) -> Entry {
  rest = entry.after_pause(today)
  keeps_rest = not is_undone_by(terms, rest, rest.effect(today), today)
  if is_undone_by(terms, entry, entry.effect(today), today) {
    Entry {
      subscription: terms,
      decision: if keeps_rest { rest.decision } else { none },
      cancellation: none,
    }
  } else {
    Entry {
      subscription: terms,
      decision: entry.decision,
      cancellation: if keeps_rest { entry.cancellation } else { none },
    }
  }
}

// An edit undoes a decision by removing the plan or the term's end that was chosen, or by moving
// the billing date past a change that has begun, or past all of a pause that's ticked off. Any edit
// settles a pause that's over.
pub spec fn is_undone_by(terms: Subscription, entry: Entry, effect: Effect, today: Date) -> Bool {
  (entry.choice() == :downgrade and terms.cheaper is none)
    or (entry.choice() == :cancel_at_term_end and terms.exit_fee?.term_ends is none)
    or (entry.is_ticked() and effect is :paused(_, until) and until <= terms.schedule.first)
    or (effect is :paused(_, until) and until <= today)
    or is_left_behind(effect, terms, today)
}

spec fn is_left_behind(effect: Effect, terms: Subscription, today: Date) -> Bool {
  effect.start() is some(start) and start <= today and start < terms.schedule.first
}

// Either the terms are saved just as they were entered, or else all that was typed is carried over.
pub spec fn keeps_what_was_typed(now: Subscription, terms: Subscription, typed: Typed) -> Bool {
  if now == Subscription { ..terms, off_since: now.off_since } { return true }

  has_plan = terms.cheaper is not some(plan)
    or not typed.has_plan_price
    or if typed.price is none { now.price == plan.price } else { now.cheaper == plan }

  has_plan
    and now.price == (typed.price else now.price)
    and now.later_prices == typed.later_prices
    and (now.discounts == typed.discounts or now.discounts == terms.discounts)
}

pub spec fn keeps_cancellation(was: Entry, now: Entry, today: Date) -> Bool {
  opaque

  choice = was.cancellation?.choice else return true
  if choice == :cancel_at_term_end and now.subscription.exit_fee?.term_ends is none { return true }

  rest = was.after_pause(today)
  rest.effect(today).service_on(today) == :off
    or now.cancellation == was.cancellation
    or now.decision == rest.decision
}

pub spec fn stays_off_if_dropped(was: Entry, now: Entry, today: Date) -> Bool {
  opaque

  is_ticked_pause_or_stop =
    was.is_ticked() and was.effect(today) is (:paused(_, _) | :stopped(_, _))
  if not is_ticked_pause_or_stop or not has_lost_decision(now, was, today) { return true }

  is_stop_dropped = was.cancellation?.notice_given is not none and now.decision is none
  account = account_of(was, today)
  dropped = if is_stop_dropped {
    account
  } else {
    account.without(:only(was.subscription.id, :after_pause))
  }

  every day: Date {
    if today <= day < now.subscription.schedule.first and not dropped.earns_discounts(day) {
      now.subscription.is_off_on(day)
    }
  }
}

pub spec fn is_off_as_before(was: Entry, now: Subscription, today: Date) -> Bool {
  opaque

  is_running = account_of(was, today).earns_discounts(today)
  not (is_running and now.is_off_on(today)) and every day: Date {
    if today <= day < now.schedule.first and was.subscription.is_off_on(day) { now.is_off_on(day) }
  }
}

pub spec fn has_lost_decision(now: Entry, was: Entry, today: Date) -> Bool {
  now.decision is none or now.decision == was.after_pause(today).decision
}

pub spec fn is_ended_after_pause(was: Entry, effect: Effect) -> Bool {
  was.cancellation is not none and effect is :stopped(_, _)
}

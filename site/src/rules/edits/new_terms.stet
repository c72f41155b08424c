// What becomes of a subscription's decisions when an edit gives it new terms.
import time { Date }
import ../decision { Entry }
import ../subscription { Subscription }
import ./promises {
  is_ended_after_pause, is_off_as_before, is_undone_by, keeps_cancellation, stays_off_if_dropped,
  what_is_kept,
}

// If an edit drops a pause, the cancellation behind it takes its place.
pub fn with_terms(entry: Entry, terms: Subscription, today: Date) -> Entry {
  claim result.subscription == Subscription { ..terms, off_since: result.subscription.off_since }
  claim entry.choice() == :downgrade or result == what_is_kept(entry, result.subscription, today)
  claim if entry.choice() == :downgrade {
    result.cancellation is none
      and result.decision == if terms.cheaper is none { none } else { entry.decision }
  }

  claim if entry.effect(today) is :paused(_, until)
      and until <= today
      and result.effect(today) returns effect {
    effect == :unchanged or is_ended_after_pause(entry, effect)
  }

  claim keeps_cancellation(entry, result, today)
  claim stays_off_if_dropped(entry, result, today)
  claim is_off_as_before(entry, result.subscription, today)

  rest = entry.after_pause(today)
  (is_dropped, is_rest_dropped) =
    (is_dropped_by(terms, entry, today), is_dropped_by(terms, rest, today))
  var since = off_since(entry, is_dropped, today)
  if since is none { since = off_since(rest, is_rest_dropped, today) }

  subscription = Subscription { ..terms, off_since: since }
  match (is_dropped, is_rest_dropped) {
    (false, false) => Entry { ..entry, subscription }
    (false, true) => Entry { subscription, decision: entry.decision, cancellation: none }
    (true, false) => Entry { ..rest, subscription }
    (true, true) => Entry { subscription }
  }
}

pub fn is_dropped_by(terms: Subscription, entry: Entry, today: Date) -> Bool {
  claim entry.choice() == :downgrade
    or result == is_undone_by(terms, entry, entry.effect(today), today)

  would_repeat(entry, terms.schedule.first, today)
    or (entry.choice() is some(choice) and not choice.is_offered_by(terms))
}

// Someone who comes back after a pause or a cancellation enters their new billing date, and may
// know it as soon as a pause is ticked off. The old notice mustn't then skip those charges too.
fn would_repeat(entry: Entry, first_charge: Date, today: Date) -> Bool {
  match entry.effect(today) {
    :paused(_, until) if entry.is_ticked() and (until <= first_charge or until <= today) => true
    :paused(from, _) | :stopped(from, _) => from <= today and from < first_charge
    :unchanged | :downgraded(_, _) => false
  }
}

// A provider that was told to pause or stop still does, even if an edit drops the decision.
fn off_since(entry: Entry, is_dropped: Bool, today: Date) -> Date? {
  if entry.subscription.has_yet_to_restart(today) { return entry.subscription.off_since }
  if not is_dropped or not entry.is_ticked() { return none }

  match entry.effect(today) {
    :paused(from, until) if today < until => from
    :stopped(from, _) => from
    else => none
  }
}

// The proof that a new name changes no charge. None of this runs.
import time { Date }
import ../bill {
  account_of, accounts_of, due_on, has_effect, has_effects, has_in_bundles, pay_the_same,
  pay_the_same_as_ticked, ticked_effects, ticked_only,
}
import ../decision { Entry }
import ../subscription { Id, Subscription }
import ./new_terms { is_dropped_by, with_terms }

pub spec fn is_renaming(entry: Entry, terms: Subscription) -> Bool {
  terms == Subscription { ..entry.subscription, name: terms.name, off_since: terms.off_since }
    and (entry.choice() else :keep).is_offered_by(terms)
    and (entry.cancellation?.choice else :keep).is_offered_by(terms)
}

// Renaming changes nothing that's due on any day to come, with all the changes in place, or with
// just those that are ticked off. Only a backup edited by hand has a choice that isn't offered.
pub proof fn renaming_changes_no_charge(
  entries: [Entry],
  at: Int,
  terms: Subscription,
  today: Date,
) {
  require 0 <= at < entries.size and has_effects(entries, today)
  require is_renaming(entries[at], terms)
  claim if with_terms(entries[at], terms, today) returns renamed {
    after = entries.with_item_at(at, renamed)
    pay_the_same(entries, after, today) and pay_the_same_as_ticked(entries, after, today)
  }

  if with_terms(entries[at], terms, today) returns renamed {
    renamed_entry_is_alike(entries[at], terms, today)

    // The same argument does for all the changes, and then for the ticked ones.
    alike_entry_changes_no_charge(entries, at, renamed, today)
    ticked_effects(entries, today)
    ticked = ticked_only(entries)
    alike_entry_changes_no_charge(ticked, at, renamed.as_ticked(), today)
    prove ticked_only(entries.with_item_at(at, renamed))
      == ticked.with_item_at(at, renamed.as_ticked())
  }
}

proof fn renamed_entry_is_alike(entry: Entry, terms: Subscription, today: Date) {
  require has_effect(entry, today) and is_renaming(entry, terms)
  claim if with_terms(entry, terms, today) returns renamed {
    is_billed_alike(entry, renamed, today)
      and is_billed_alike(entry.as_ticked(), renamed.as_ticked(), today)
  }

  if with_terms(entry, terms, today) returns renamed {
    // All that it can do is settle a pause that's over, and forget an old gap in the service.
    is_settled = entry.is_ticked() and entry.effect(today) is :paused(_, until) and until <= today
    prove not is_dropped_by(terms, entry.after_pause(today), today)
    prove is_dropped_by(terms, entry, today) == is_settled
    kept = if is_settled { entry.after_pause(today) } else { entry }
    prove renamed == Entry { ..kept, subscription: renamed.subscription }
    prove renamed.subscription.off_since
      == if entry.subscription.has_yet_to_restart(today) {
        entry.subscription.off_since
      } else {
        none
      }

    new_name_changes_nothing(entry, renamed.subscription, is_settled, today)
    new_name_changes_nothing(entry.as_ticked(), renamed.subscription, is_settled, today)
    ticked = if is_settled { entry.as_ticked().after_pause(today) } else { entry.as_ticked() }
    prove renamed.as_ticked() == Entry { ..ticked, subscription: renamed.subscription }
  }
}

// From today on, the one is charged just as the other is, and earns the same discounts elsewhere.
spec fn is_billed_alike(was: Entry, now: Entry, today: Date) -> Bool {
  opaque

  has_effect(was, today)
    and has_effect(now, today)
    and now.subscription.id == was.subscription.id
    and now.subscription.schedule == was.subscription.schedule
    and now.subscription.discounts == was.subscription.discounts
    and every day: Date {
      if day >= today {
        account_of(was, today).is_alike_on(day, account_of(now, today))
      }
    }
}

proof fn alike_entry_changes_no_charge(entries: [Entry], at: Int, now: Entry, today: Date) {
  require 0 <= at < entries.size and has_effects(entries, today)
  require is_billed_alike(entries[at], now, today)
  claim pay_the_same(entries, entries.with_item_at(at, now), today)

  edited = entries.with_item_at(at, now)
  (before, after) = (accounts_of(entries, today), accounts_of(edited, today))
  prove every day: Date {
    if day >= today { due_on(before, day) == due_on(after, day) }
  } by {
    prove every i in 0..before.size {
      before[i].is_alike_on(day, after[i]) and before[i].terms.id == after[i].terms.id
    }

    prove every other: Id {
      has_in_bundles(before, other, day) == has_in_bundles(after, other, day)
    }

    prove every i in 0..before.size { before[i].due_on(day, before) == after[i].due_on(day, after) }
  }
}

proof fn new_name_changes_nothing(
  entry: Entry,
  terms: Subscription,
  is_settled: Bool,
  today: Date,
) {
  spec was = entry.subscription

  require has_effect(entry, today)
  require terms == Subscription {
    ..was,
    name: terms.name,
    off_since: if was.has_yet_to_restart(today) { was.off_since } else { none },
  }

  require not is_settled or (entry.effect(today) is :paused(_, until) and until <= today)

  spec kept = if is_settled { entry.after_pause(today) } else { entry }
  spec renamed = Entry { ..kept, subscription: terms }
  claim is_billed_alike(entry, renamed, today)

  prove has_effect(kept, today)
  prove has_effect(renamed, today)
  prove renamed.effect(today) == kept.effect(today)
  prove renamed.after_pause(today).effect(today) == kept.after_pause(today).effect(today)
  prove every day: Date {
    if day >= today {
      account_of(entry, today).is_alike_on(day, account_of(kept, today))
    }
  }

  prove every day: Date {
    if day >= today {
      account_of(kept, today).is_alike_on(day, account_of(renamed, today))
    }
  }
}

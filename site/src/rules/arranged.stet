// The proofs that renaming and tidying up leave alone what's due under the changes that are ticked
// off, whatever else has only been decided. None of this runs.
import time { Date }
import ./bill {
  account_of, accounts_of, due_on, has_effect, has_effects, has_in_bundles, pay_the_same,
}
import ./decision { Entry }
import ./settling_proofs { is_only_one_with_its_id, reopened, settled }
import ./subscription { Id, Subscription }

pub spec fn arranged(entries: [Entry]) -> List<Entry> { entries.map(entry => entry.as_arranged()) }

pub spec fn pay_the_same_as_arranged(a: [Entry], b: [Entry], today: Date) -> Bool {
  opaque

  pay_the_same(arranged(a), arranged(b), today)
}

pub proof fn arranged_effects(entries: [Entry], today: Date) {
  claim if has_effects(entries, today) { has_effects(arranged(entries), today) }
  claim if has_effects(entries, today) { pay_the_same_as_arranged(entries, entries, today) }
}

pub proof fn steps_add_up(a: [Entry], b: [Entry], c: [Entry], today: Date) {
  claim if pay_the_same_as_arranged(a, b, today) and pay_the_same_as_arranged(b, c, today) {
    pay_the_same_as_arranged(a, c, today)
  }
}

pub proof fn settling_keeps_what_is_arranged(entries: [Entry], at: Int, today: Date) {
  require is_only_one_with_its_id(entries, at)
  claim if has_effects(entries, today) and entries[at].is_over(today) {
    pay_the_same_as_arranged(
      entries,
      settled(entries, at, entries[at].effect_to_settle(today), today),
      today,
    )
  }

  if not has_effects(entries, today) or not entries[at].is_over(today) { return }

  // It's the same to settle first as to leave out the unticked changes first.
  (ticked, effect) = (arranged(entries), entries[at].effect_to_settle(today))
  arranged_effects(entries, today)
  prove ticked[at].is_over(today) and ticked[at].effect_to_settle(today) == effect
  prove settled(ticked, at, effect, today) == arranged(settled(entries, at, effect, today))
  settling_proofs.settling_changes_no_charge(ticked, at, today)
}

pub proof fn reopening_keeps_what_is_arranged(entries: [Entry], today: Date) {
  spec after = entries.map(entry => reopened(entry))
  claim if has_effects(entries, today) { pay_the_same_as_arranged(entries, after, today) }

  arranged_effects(entries, today)
  prove arranged(after) == arranged(entries).map(entry => reopened(entry))
  settling_proofs.reopening_changes_no_charge(arranged(entries), today)
}

// From today on, the one is charged just as the other is, and earns the same discounts elsewhere.
pub spec fn is_billed_alike(was: Entry, now: Entry, today: Date) -> Bool {
  opaque

  has_effect(was, today)
    and has_effect(now, today)
    and now.subscription.id == was.subscription.id
    and now.subscription.schedule == was.subscription.schedule
    and now.subscription.discounts == was.subscription.discounts
    and every day: Date {
      if day >= today {
        account_of(was, today).is_alike_on(day, account_of(now, today))
      }
    }
}

pub proof fn alike_entry_changes_no_charge(entries: [Entry], at: Int, now: Entry, today: Date) {
  require 0 <= at < entries.size and has_effects(entries, today)
  require is_billed_alike(entries[at], now, today)
  claim pay_the_same(entries, entries.with_item_at(at, now), today)

  edited = entries.with_item_at(at, now)
  (before, after) = (accounts_of(entries, today), accounts_of(edited, today))
  prove every day: Date {
    if day >= today { due_on(before, day) == due_on(after, day) }
  } by {
    prove every i in 0..before.size {
      before[i].is_alike_on(day, after[i]) and before[i].terms.id == after[i].terms.id
    }

    prove every other: Id {
      has_in_bundles(before, other, day) == has_in_bundles(after, other, day)
    }

    prove every i in 0..before.size { before[i].due_on(day, before) == after[i].due_on(day, after) }
  }
}

pub proof fn new_name_changes_nothing(
  entry: Entry,
  terms: Subscription,
  is_settled: Bool,
  today: Date,
) {
  spec was = entry.subscription

  require has_effect(entry, today)
  require terms == Subscription {
    ..was,
    name: terms.name,
    off_since: if was.has_yet_to_restart(today) { was.off_since } else { none },
  }

  require not is_settled or (entry.effect(today) is :paused(_, until) and until <= today)

  spec kept = if is_settled { entry.after_pause(today) } else { entry }
  spec renamed = Entry { ..kept, subscription: terms }
  claim is_billed_alike(entry, renamed, today)

  prove has_effect(kept, today)
  prove has_effect(renamed, today)
  prove renamed.effect(today) == kept.effect(today)
  prove renamed.after_pause(today).effect(today) == kept.after_pause(today).effect(today)
  prove every day: Date {
    if day >= today {
      account_of(entry, today).is_alike_on(day, account_of(kept, today))
    }
  }

  prove every day: Date {
    if day >= today {
      account_of(kept, today).is_alike_on(day, account_of(renamed, today))
    }
  }
}

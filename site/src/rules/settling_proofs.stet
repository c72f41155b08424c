// What it means to settle a change that has run its course, and the proof that doing so leaves
// every charge to come as it was. None of this runs.
import time { Date }
import ./bill {
  Account, account_of, accounts_of, due_on, has_effect, has_effects, has_in_bundles, pay_the_same,
  pay_the_same_as_ticked, ticked_effects, ticked_only,
}
import ./decision { Effect, Entry }
import ./subscription { CheaperPlan, Id, Subscription }

pub spec fn unbundled(entry: Entry, id: Id) -> Entry {
  discounts = entry.subscription.discounts.filter(discount => discount.needs != id)
  Entry { ..entry, subscription: Subscription { ..entry.subscription, discounts } }
}

pub spec fn removed(entries: [Entry], at: Int) -> List<Entry> {
  entries.without(at).map(entry => unbundled(entry, entries[at].subscription.id))
}

// The cheaper plan's price becomes the usual one. The old plan's later prices are gone, and so are
// any bundles that the new one isn't in.
pub spec fn adopted(entries: [Entry], at: Int, plan: CheaperPlan) -> List<Entry> {
  terms = Subscription {
    ..entries[at].subscription,
    price: plan.price,
    later_prices: [],
    cheaper: none,
  }

  if plan.keeps_bundles {
    return entries.with_item_at(at, Entry { subscription: terms })
  }

  entries
    .map(entry => unbundled(entry, terms.id))
    .with_item_at(at, Entry { subscription: Subscription { ..terms, discounts: [] } })
}

pub spec fn settled(entries: [Entry], at: Int, effect: Effect, today: Date) -> List<Entry> {
  match effect {
    :stopped(_, _) => removed(entries, at)
    :downgraded(_, plan) => adopted(entries, at, plan)
    else => entries.with_item_at(at, entries[at].after_pause(today))
  }
}

pub spec fn reopened(entry: Entry) -> Entry {
  if entry.choice() == :keep { Entry { subscription: entry.subscription } } else { entry }
}

pub spec fn has_ended(entry: Entry, today: Date) -> Bool {
  (entry.is_over(today) and entry.effect(today) is :stopped(_, _))
    or entry.after_pause(today).is_over(today)
}

// What's left of an entry's decision, before or after its turn to be settled.
spec fn becomes(was: Entry, now: Entry, had_turn: Bool, today: Date) -> Bool {
  now.subscription.id == was.subscription.id
    and if had_turn and was.is_over(today) {
      now.decision == was.after_pause(today).decision
        and now.cancellation is none
        and not now.is_over(today)
        and not has_ended(was, today)
    } else {
      now.decision == was.decision
        and now.cancellation == was.cancellation
        and now.effect(today) == was.effect(today)
        and now.after_pause(today).effect(today) == was.after_pause(today).effect(today)
    }
}

// `after` is what has become of `before`, once these subscriptions have had their turn.
pub spec fn are_settled(ids: [Id], before: [Entry], after: [Entry], today: Date) -> Bool {
  if not has_effects(before, today) or not has_effects(after, today) { return false }

  has_nothing_new = every now in after {
    any was in before { becomes(was, now, ids.has(was.subscription.id), today) }
  }

  has_nothing_new and every was in before {
    had_turn = ids.has(was.subscription.id)
    (had_turn and has_ended(was, today)) or any now in after { becomes(was, now, had_turn, today) }
  }
}

// Settling one more subscription is one step of a new review.
pub proof fn turns_add_up(
  ids: [Id],
  id: Id,
  start: [Entry],
  before: [Entry],
  after: [Entry],
  today: Date,
) {
  claim if are_settled(ids, start, before, today) and are_settled([id], before, after, today) {
    are_settled(ids + [id], start, after, today)
  }
}

// Settling one subscription leaves the others with their decisions and their dates.
pub proof fn settling_spares_the_rest(entries: [Entry], at: Int, today: Date) {
  require is_only_one_with_its_id(entries, at)

  spec id = entries[at].subscription.id
  claim if has_effects(entries, today) and entries[at].is_over(today) {
    are_settled(
      [id],
      entries,
      settled(entries, at, entries[at].effect_to_settle(today), today),
      today,
    )
  }

  if not has_effects(entries, today) or not entries[at].is_over(today) { return }

  after = settled(entries, at, entries[at].effect_to_settle(today), today)
  settling_changes_no_charge(entries, at, today)
  if has_ended(entries[at], today) {
    prove every i in 0..at { becomes(entries[i], after[i], false, today) }

    prove every i in at..after.size { becomes(entries[i + 1], after[i], false, today) } by {
      discounts_move_no_date(entries[i + 1], id, today)
    }
  } else {
    // Nothing is removed, so every entry keeps its place.
    prove every i in 0..entries.size { becomes(entries[i], after[i], i == at, today) }
  }
}

spec fn is_only_one_with_its_id(entries: [Entry], at: Int) -> Bool {
  0 <= at < entries.size and every i, entry in entries {
    i == at or entry.subscription.id != entries[at].subscription.id
  }
}

pub proof fn reopening_changes_no_charge(entries: [Entry], today: Date) {
  spec after = entries.map(entry => reopened(entry))
  claim if has_effects(entries, today) { pay_the_same(entries, after, today) }

  if not has_effects(entries, today) { return }
  prove accounts_of(after, today) == accounts_of(entries, today)
}

// A change that's over has already had all its effect, so making it part of the terms has no more.
pub proof fn settling_changes_no_charge(entries: [Entry], at: Int, today: Date) {
  require is_only_one_with_its_id(entries, at)
  claim if has_effects(entries, today) and entries[at].is_over(today) {
    pay_the_same(entries, settled(entries, at, entries[at].effect_to_settle(today), today), today)
  }

  if not has_effects(entries, today) or not entries[at].is_over(today) { return }

  effect = entries[at].effect_to_settle(today)

  // This is all that's needed of `is_over`, and saying so keeps the proof quick.
  prove match effect {
    :stopped(from, _) => from < today
    :downgraded(from, _) => from <= today
    :paused(_, until) => until <= today
    :unchanged => false
  }

  settled_accounts(entries, at, effect, today)
  (was, now) =
    (accounts_of(entries, today), accounts_of(settled(entries, at, effect, today), today))
  prove was[at] == account_of(entries[at], today)
  prove every day: Date {
    if day >= today { due_on(was, day) == due_on(now, day) }
  } by {
    prove has_in_bundles(was, was[at].terms.id, day) == was[at].earns_discounts(day)
    match effect {
      :stopped(_, _) => removing_changes_no_charge(was, now, at, entries[at].subscription.id, day)
      :downgraded(_, plan) if not plan.keeps_bundles => {
        prove every i in 0..was.size {
          i == at or now[i] == without_discounts(was[i], was[at].terms.id)
        }

        prove now[at].effect == :unchanged and now[at].terms.discounts.is_empty()
        prove now[at].charge_on(day, now) == plan.price
        leaving_bundles_changes_no_charge(was, now, at, day)
      }
      else => {
        // A cancellation that takes its pause's place has the same day and the same fee.
        prove now[at].price_on(day) == was[at].price_on(day)
        prove now[at].counts_in_bundles(day) == was[at].counts_in_bundles(day)
        prove now[at].fee_on(day) == was[at].fee_on(day)
        replacing_changes_no_charge(was, now, at, day)
      }
    }
  }
}

// The other subscriptions keep their effects, and lose nothing but discounts.
proof fn settled_accounts(entries: [Entry], at: Int, effect: Effect, today: Date) {
  require 0 <= at < entries.size and has_effects(entries, today)

  spec id = entries[at].subscription.id
  spec after = settled(entries, at, effect, today)
  claim has_effects(after, today)
  claim if effect is :stopped(_, _) {
    accounts_of(after, today)
      == accounts_of(entries, today).without(at).map(it => without_discounts(it, id))
  }

  claim if effect is :downgraded(_, plan) and not plan.keeps_bundles {
    every i in 0..entries.size {
      i == at or account_of(after[i], today) == without_discounts(account_of(entries[i], today), id)
    }
  }

  claim if effect is :paused(_, _) {
    (was, now) = (account_of(entries[at], today), account_of(after[at], today))
    now == Account { terms: was.terms, effect: was.ending, ending: :unchanged }
  }

  claim if effect is :downgraded(_, plan) {
    (was, now) = (entries[at].subscription, account_of(after[at], today))
    now.effect == :unchanged
      and now.ending == :unchanged
      and now.terms.price == plan.price
      and now.terms.later_prices.is_empty()
      and now.terms.id == id
      and now.terms.schedule == was.schedule
  }

  match effect {
    :stopped(_, _) => {
      unbundled_accounts(entries.without(at), id, today)
      prove accounts_of(entries.without(at), today) == accounts_of(entries, today).without(at)
    }
    :downgraded(_, plan) if not plan.keeps_bundles => {
      // The discounts go first, and then the entry is replaced.
      unbundled_accounts(entries, id, today)
      replaced_effects(entries.map(entry => unbundled(entry, id)), at, after[at], today)
    }
    else => replaced_effects(entries, at, after[at], today)
  }
}

proof fn replaced_effects(entries: [Entry], at: Int, entry: Entry, today: Date) {
  require 0 <= at < entries.size and has_effects(entries, today)
  require entry.effect(today) returns _ and entry.cancellation is none
  claim has_effects(entries.with_item_at(at, entry), today)
}

proof fn unbundled_accounts(entries: [Entry], id: Id, today: Date) {
  require has_effects(entries, today)

  spec after = entries.map(entry => unbundled(entry, id))
  claim has_effects(after, today)
  claim accounts_of(after, today)
    == accounts_of(entries, today).map(it => without_discounts(it, id))

  // Taking one entry at a time keeps the proof quick.
  prove every i in 0..after.size { has_effect(after[i], today) } by {
    discounts_move_no_date(entries[i], id, today)
  }
}

spec fn without_discounts(account: Account, id: Id) -> Account {
  discounts = account.terms.discounts.filter(discount => discount.needs != id)
  Account { ..account, terms: Subscription { ..account.terms, discounts } }
}

// These three take one day, for each way of settling.
proof fn removing_changes_no_charge(was: [Account], now: [Account], at: Int, id: Id, day: Date) {
  require 0 <= at < was.size and was[at].terms.id == id
  require now == was.without(at).map(account => without_discounts(account, id))
  require not has_in_bundles(was, id, day) and was[at].due_on(day, was) == 0

  claim due_on(was, day) == due_on(now, day)

  rest = was.without(at)

  prove every other: Id {
    has_in_bundles(was, other, day) == has_in_bundles(rest, other, day)
  }

  prove every i in 0..rest.size { rest[i].due_on(day, was) == now[i].due_on(day, now) } by {
    unearned_discounts_are_worthless(rest[i], id, was, now, day)
  }

  same_items_same_total(rest, now, was, day)
}

proof fn leaving_bundles_changes_no_charge(was: [Account], now: [Account], at: Int, day: Date) {
  require 0 <= at < was.size and was.size == now.size

  spec id = was[at].terms.id

  require every i in 0..was.size { i == at or now[i] == without_discounts(was[i], id) }
  require not has_in_bundles(was, id, day) and now[at].terms.id == id
  require was[at].due_on(day, was) == now[at].due_on(day, now)

  claim due_on(was, day) == due_on(now, day)

  prove every i in 0..was.size { was[i].due_on(day, was) == now[i].due_on(day, now) } by {
    unearned_discounts_are_worthless(was[i], id, was, now, day)
  }
}

proof fn replacing_changes_no_charge(was: [Account], now: [Account], at: Int, day: Date) {
  require 0 <= at < was.size and was.size == now.size
  require every i in 0..was.size { i == at or now[i] == was[i] }
  require now[at].terms == Subscription {
    ..was[at].terms,
    price: now[at].terms.price,
    later_prices: now[at].terms.later_prices,
    cheaper: now[at].terms.cheaper,
  }

  require now[at].price_on(day) == was[at].price_on(day)
  require now[at].counts_in_bundles(day) == was[at].counts_in_bundles(day)
  require now[at].fee_on(day) == was[at].fee_on(day)
  claim due_on(was, day) == due_on(now, day)

  prove every other: Id {
    has_in_bundles(was, other, day) == has_in_bundles(now, other, day)
  }

  prove every i in 0..was.size { was[i].due_on(day, was) == now[i].due_on(day, now) }
}

// A discount that isn't being earned can be dropped.
proof fn unearned_discounts_are_worthless(
  account: Account,
  id: Id,
  was: [Account],
  now: [Account],
  day: Date,
) {
  require not has_in_bundles(was, id, day)
  require every other: Id {
    other == id or has_in_bundles(was, other, day) == has_in_bundles(now, other, day)
  }

  claim account.due_on(day, was) == without_discounts(account, id).due_on(day, now)
}

proof fn same_items_same_total(kept: [Account], now: [Account], was: [Account], day: Date) {
  require kept.size == now.size
  require every i in 0..kept.size { kept[i].due_on(day, was) == now[i].due_on(day, now) }
  claim kept.sum(account => account.due_on(day, was)) == due_on(now, day)
}

proof fn discounts_move_no_date(entry: Entry, id: Id, today: Date) {
  require has_effect(entry, today)
  claim has_effect(unbundled(entry, id), today)
  claim unbundled(entry, id).effect(today) == entry.effect(today)
  claim unbundled(entry, id).after_pause(today).effect(today)
    == entry.after_pause(today).effect(today)
}

// The rest shows the same for just the changes that are ticked off.
pub proof fn settling_keeps_what_is_ticked(entries: [Entry], at: Int, today: Date) {
  require is_only_one_with_its_id(entries, at)
  claim if has_effects(entries, today) and entries[at].is_over(today) {
    pay_the_same_as_ticked(
      entries,
      settled(entries, at, entries[at].effect_to_settle(today), today),
      today,
    )
  }

  if not has_effects(entries, today) or not entries[at].is_over(today) { return }

  // It's the same to settle first as to leave out the unticked changes first.
  (ticked, effect) = (ticked_only(entries), entries[at].effect_to_settle(today))
  ticked_effects(entries, today)
  prove ticked[at].is_over(today) and ticked[at].effect_to_settle(today) == effect
  prove settled(ticked, at, effect, today) == ticked_only(settled(entries, at, effect, today))
  settling_changes_no_charge(ticked, at, today)
}

pub proof fn reopening_keeps_what_is_ticked(entries: [Entry], today: Date) {
  spec after = entries.map(entry => reopened(entry))
  claim if has_effects(entries, today) { pay_the_same_as_ticked(entries, after, today) }

  ticked_effects(entries, today)
  prove ticked_only(after) == ticked_only(entries).map(entry => reopened(entry))
  reopening_changes_no_charge(ticked_only(entries), today)
}

pub proof fn steps_add_up(a: [Entry], b: [Entry], c: [Entry], today: Date) {
  claim if pay_the_same_as_ticked(a, b, today) and pay_the_same_as_ticked(b, c, today) {
    pay_the_same_as_ticked(a, c, today)
  }
}

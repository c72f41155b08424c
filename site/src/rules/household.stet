// Everything that's saved, and the ways in which it can change. A change to a subscription that
// isn't there does nothing, since another tab may have just removed it.
import json { Json }
import time { Date }
import ./arranged { is_billed_alike, pay_the_same_as_arranged }
import ./bill { account_of, has_effect, has_effects, pay_the_same }
import ./decision { Choice, Decision, Effect, Entry, Stage, Timing }
import ./form { Typed, check_plan, highest }
import ./ledger { Ledger }
import ./moves { Move, keeps_dates, moves_between }
import ./settling_proofs { adopted, are_settled, has_ended, removed, reopened, settled, unbundled }
import ./subscription { CheaperPlan, Id, Subscription, is_plausible }

part deciding, settling

// Each of these has a hundred cents to its unit.
pub type Currency = usd | eur | gbp | cad | aud | nzd | chf | inr

pub Currency is Json

pub type Household {
  pub readonly entries: List<Entry> = [],
  next_id: Id = 0,
  pub currency: Currency = :usd,
  pub is_example: Bool = false,
}
  // Discounts and savings find a subscription by its id, so no two share one.
  // allow(slow-guard): A household has tens of subscriptions.
  claim every later in 0..@entries.size {
    every earlier in 0..later {
      @entries[earlier].subscription.id != @entries[later].subscription.id
    }
  }
  claim every entry in @entries { entry.subscription.id < @next_id }

pub Household is Json

pub fn Household.new() -> Household { Household {} }

pub fn Household.find(self, id: Id) -> Entry? {
  @entries.first_where(entry => entry.subscription.id == id)
}

fn Household.position_of(self, id: Id) -> Size? {
  @entries.find_where(entry => entry.subscription.id == id)
}

// Adds the subscription under a new id, and returns that.
pub fn Household.add(edit self, terms: Subscription) -> Id {
  claim @entries == old @entries + [Entry { subscription: Subscription { ..terms, id: result } }]

  id = @next_id
  @next_id += 1
  @entries.push(Entry { subscription: Subscription { ..terms, id } })
  id
}

// Refuses a new plan that's only below a price which the same edit drops.
pub fn Household.check_edit(self, terms: Subscription, typed: Typed, today: Date) {
  settlement = settlement_by(@find(terms.id) else return, terms, typed, today) else return
  check_plan(settlement.cheaper else return, highest(settlement.plan.price, typed.later_prices))
}

// Saves an edit, unless it moves a ticked change's dates in a way that hasn't been agreed. Then it
// returns all the moves to ask about.
pub fn Household.correct(
  edit self,
  terms: Subscription,
  typed: Typed,
  agreed: [Move],
  today: Date,
) -> List<Move> {
  // No edit moves the dates of a ticked change without agreement.
  claim every i, was in old @entries {
    if has_effect(was, today) { keeps_dates(was, @entries[i], agreed, today) }
  }

  // It's all saved or none of it is, and it's held back only for a move that wasn't agreed.
  claim if result.is_empty() {
    is_edit_of(@entries, old @entries, terms, typed, today)
  } else {
    self == old self
  }

  claim result.is_empty()
    or any move in result { not agreed.has(move) and move.told != move.corrected }

  position = @position_of(terms.id) else return []
  var corrected = copy self
  corrected.update(terms, today, typed: typed)
  found = moves_between(@entries[position], corrected.entries[position], today)
  if found.any(move => not agreed.has(move)) { return found }
  prove keeps_dates(@entries[position], corrected.entries[position], agreed, today)
  prove every i, was in @entries {
    if i != position and has_effect(was, today) {
      keeps_dates(was, corrected.entries[i], agreed, today)
    }
  } by {
    moves.bystander_keeps_dates(was, corrected.entries[i], terms.id, agreed, today)
  }

  self = corrected
  []
}

// A decision is kept, unless it no longer makes sense under the new terms.
fn Household.update(edit self, terms: Subscription, today: Date, typed: Typed = Typed {}) {
  claim is_edit_of(@entries, old @entries, terms, typed, today)

  // No price or discount that was typed is lost, whatever else the edit does.
  claim every i, was in old @entries {
    if was.subscription.id == terms.id {
      keeps_what_was_typed(@entries[i].subscription, terms, typed)
    }
  }

  // A new name settles no downgrade, so `renaming_changes_no_charge` covers all that it does.
  claim every i, was in old @entries {
    if was.subscription.id == terms.id and is_renaming(was, terms) and typed == Typed {} {
      @entries == (old @entries).with_item_at(i, with_terms(was, terms, today))
    }
  }

  // The other subscriptions lose nothing but discounts.
  claim @entries.size == old @entries.size
  claim every i, was in old @entries {
    was.subscription.id == terms.id or @entries[i] == was or @entries[i] == unbundled(was, terms.id)
  }

  // A change that has begun never starts afresh at a later billing date.
  claim every i, was in old @entries {
    if was.subscription.id == terms.id
        and was.effect(today) returns before
        and before.start() is some(start)
        and start <= today {
      has_lost_decision(@entries[i], was, today) or terms.schedule.first <= start
    }
  }

  // A cancellation that's still to come outlasts its pause, and still waits for that one's end.
  claim every i, was in old @entries {
    if was.subscription.id == terms.id { keeps_cancellation(was, @entries[i], today) }
  }

  // Once a pause is booked, a billing date after it is never counted as skipped.
  claim every i, was in old @entries {
    if was.subscription.id == terms.id
        and was.is_done()
        and was.effect(today) returns :paused(_, until)
        and until <= terms.schedule.first
        and @entries[i].effect(today) returns effect {
      effect.service_on(terms.schedule.first) == :usual or is_ended_after_pause(was, effect)
    }
  }

  // A pause that's over never skips another charge, whichever terms are edited.
  claim every i, was in old @entries {
    if was.subscription.id == terms.id
        and was.effect(today) returns :paused(_, until)
        and until <= today
        and @entries[i].effect(today) returns effect {
      is_ended_after_pause(was, effect) or every day: Date {
        if day >= today { effect.service_on(day) == :usual }
      }
    }
  }

  // Dropping a pause or a stop that's booked brings no discount back before the new billing date.
  claim every i, was in old @entries {
    if was.subscription.id == terms.id { stays_off_if_dropped(was, @entries[i], today) }
  }

  // A later edit doesn't forget that the service is off, and none turns a running service off.
  claim every i, was in old @entries {
    if was.subscription.id == terms.id { is_off_as_before(was, @entries[i].subscription, today) }
  }

  // Someone who enters the price of a downgrade that has begun is never shown a lower one.
  claim every i, was in old @entries {
    if was.subscription.id == terms.id
        and was.effect(today) returns :downgraded(from, plan)
        and from <= today
        and typed.price is some(price)
        and price <= plan.price
        and typed.later_prices.all(it => it.from > today) {
      @entries[i].decision is none and @entries[i].subscription.price_on(today) == price
    }
  }

  // A downgrade that has begun never hides a later price that's typed.
  claim every i, was in old @entries {
    if was.subscription.id == terms.id
        and was.effect(today) returns :downgraded(from, _)
        and from <= today
        and not typed.later_prices.is_empty() {
      @entries[i].decision is none
    }
  }

  // The discounts that others lost to a downgrade come back only at the full price, unless the edit
  // says that the plan counts in bundles after all.
  claim every i, was in old @entries {
    if was.subscription.id == terms.id
        and was.effect(today) returns :downgraded(from, plan)
        and from <= today
        and not (plan.keeps_bundles or typed.keeps_bundles == true)
        and @entries[i].decision is none
        and terms.price_on(today) == (typed.price else was.subscription.price_on(today))
        and @entries[i].subscription.price_on(today) < was.subscription.price_on(today) {
      every j, other in @entries {
        j == i or other.subscription.discounts.all(it => it.needs != terms.id)
      }
    }
  }

  position = @position_of(terms.id) else return
  prove every i, was in @entries { (was.subscription.id == terms.id) == (i == position) }
  spec unedited = @entries
  edit entry = @entries[position]
  settlement = settlement_by(entry, terms, typed, today)
  entry = with_terms(entry, terms, today)

  if settlement is some(found) {
    @adopt(position, found.plan)
    @entries[position].subscription = with_new_offers(@entries[position].subscription, found, typed)
  }

  spec saved = Subscription { ..terms, off_since: @entries[position].subscription.off_since }
  prove @entries == edited(unedited, position, saved, typed, today) by {
    cases unedited[position].choice() == :downgrade
  }
}

// Renaming changes nothing that's due on any day to come, with all the changes in place, or with
// just those that are ticked off. Only a backup edited by hand has a choice that isn't offered.
pub proof fn renaming_changes_no_charge(
  entries: [Entry],
  at: Int,
  typed: Subscription,
  today: Date,
) {
  require 0 <= at < entries.size and has_effects(entries, today)
  require is_renaming(entries[at], typed)
  claim if with_terms(entries[at], typed, today) returns renamed {
    after = entries.with_item_at(at, renamed)
    pay_the_same(entries, after, today) and pay_the_same_as_arranged(entries, after, today)
  }

  if with_terms(entries[at], typed, today) returns renamed {
    renamed_entry_is_alike(entries[at], typed, today)

    // The same argument does for all the changes, and then for the ticked ones.
    arranged.alike_entry_changes_no_charge(entries, at, renamed, today)
    arranged.arranged_effects(entries, today)
    ticked = arranged.arranged(entries)
    arranged.alike_entry_changes_no_charge(ticked, at, renamed.as_arranged(), today)
    prove arranged.arranged(entries.with_item_at(at, renamed))
      == ticked.with_item_at(at, renamed.as_arranged())
  }
}

spec fn is_renaming(entry: Entry, typed: Subscription) -> Bool {
  typed == Subscription { ..entry.subscription, name: typed.name, off_since: typed.off_since }
    and (entry.choice() else :keep).is_offered_by(typed)
    and (entry.cancellation?.choice else :keep).is_offered_by(typed)
}

proof fn renamed_entry_is_alike(entry: Entry, typed: Subscription, today: Date) {
  require has_effect(entry, today) and is_renaming(entry, typed)
  claim if with_terms(entry, typed, today) returns renamed {
    is_billed_alike(entry, renamed, today)
      and is_billed_alike(entry.as_arranged(), renamed.as_arranged(), today)
  }

  if with_terms(entry, typed, today) returns renamed {
    // All that it can do is settle a pause that's over, and forget an old gap in the service.
    is_settled = entry.is_done() and entry.effect(today) is :paused(_, until) and until <= today
    prove not is_dropped_by(typed, entry.after_pause(today), today)
    prove is_dropped_by(typed, entry, today) == is_settled
    kept = if is_settled { entry.after_pause(today) } else { entry }
    prove renamed == Entry { ..kept, subscription: renamed.subscription }
    prove renamed.subscription.off_since
      == if entry.subscription.has_yet_to_restart(today) {
        entry.subscription.off_since
      } else {
        none
      }

    arranged.new_name_changes_nothing(entry, renamed.subscription, is_settled, today)
    arranged.new_name_changes_nothing(entry.as_arranged(), renamed.subscription, is_settled, today)
    ticked = if is_settled { entry.as_arranged().after_pause(today) } else { entry.as_arranged() }
    prove renamed.as_arranged() == Entry { ..ticked, subscription: renamed.subscription }
  }
}

// If an edit drops a pause, the cancellation behind it takes its place.
fn with_terms(entry: Entry, terms: Subscription, today: Date) -> Entry {
  claim result.subscription == Subscription { ..terms, off_since: result.subscription.off_since }
  claim entry.choice() == :downgrade or result == what_is_kept(entry, result.subscription, today)
  claim if entry.choice() == :downgrade {
    result.cancellation is none
      and result.decision == if terms.cheaper is none { none } else { entry.decision }
  }

  claim if entry.effect(today) is :paused(_, until)
      and until <= today
      and result.effect(today) returns effect {
    effect == :unchanged or is_ended_after_pause(entry, effect)
  }

  claim keeps_cancellation(entry, result, today)
  claim stays_off_if_dropped(entry, result, today)
  claim is_off_as_before(entry, result.subscription, today)

  rest = entry.after_pause(today)
  (is_dropped, is_rest_dropped) =
    (is_dropped_by(terms, entry, today), is_dropped_by(terms, rest, today))
  var since = off_since(entry, is_dropped, today)
  if since is none { since = off_since(rest, is_rest_dropped, today) }

  subscription = Subscription { ..terms, off_since: since }
  match (is_dropped, is_rest_dropped) {
    (false, false) => Entry { ..entry, subscription }
    (false, true) => Entry { subscription, decision: entry.decision, cancellation: none }
    (true, false) => Entry { ..rest, subscription }
    (true, true) => Entry { subscription }
  }
}

fn is_dropped_by(terms: Subscription, entry: Entry, today: Date) -> Bool {
  claim entry.choice() == :downgrade
    or result == is_undone_by(terms, entry, entry.effect(today), today)

  would_repeat(entry, terms.schedule.first, today)
    or (entry.choice() is some(choice) and not choice.is_offered_by(terms))
}

spec fn keeps_cancellation(was: Entry, now: Entry, today: Date) -> Bool {
  opaque

  choice = was.cancellation?.choice else return true
  if choice == :cancel_at_term_end and now.subscription.exit_fee?.term_ends is none { return true }

  rest = was.after_pause(today)
  rest.effect(today).service_on(today) == :off
    or now.cancellation == was.cancellation
    or now.decision == rest.decision
}

spec fn stays_off_if_dropped(was: Entry, now: Entry, today: Date) -> Bool {
  opaque

  is_booked = was.is_done() and was.effect(today) is (:paused(_, _) | :stopped(_, _))
  if not is_booked or not has_lost_decision(now, was, today) { return true }

  is_stop_dropped = was.cancellation?.notice_given is not none and now.decision is none
  account = account_of(was, today)
  dropped = if is_stop_dropped {
    account
  } else {
    account.without(:only(was.subscription.id, :after_pause))
  }

  every day: Date {
    if today <= day < now.subscription.schedule.first and not dropped.earns_discounts(day) {
      now.subscription.is_off_on(day)
    }
  }
}

spec fn is_off_as_before(was: Entry, now: Subscription, today: Date) -> Bool {
  opaque

  is_running = account_of(was, today).earns_discounts(today)
  not (is_running and now.is_off_on(today)) and every day: Date {
    if today <= day < now.schedule.first and was.subscription.is_off_on(day) { now.is_off_on(day) }
  }
}

spec fn has_lost_decision(now: Entry, was: Entry, today: Date) -> Bool {
  now.decision is none or now.decision == was.after_pause(today).decision
}

spec fn is_ended_after_pause(was: Entry, effect: Effect) -> Bool {
  was.cancellation is not none and effect is :stopped(_, _)
}

// Either the terms are saved just as they were entered, or else all that was typed is carried over.
spec fn keeps_what_was_typed(now: Subscription, terms: Subscription, typed: Typed) -> Bool {
  if now == Subscription { ..terms, off_since: now.off_since } { return true }

  has_plan = terms.cheaper is not some(plan)
    or not typed.has_plan_price
    or if typed.price is none { now.price == plan.price } else { now.cheaper == plan }

  has_plan
    and now.price == (typed.price else now.price)
    and now.later_prices == typed.later_prices
    and (now.discounts == typed.discounts or now.discounts == terms.discounts)
}

spec fn is_edit_of(
  now: [Entry],
  was: [Entry],
  terms: Subscription,
  typed: Typed,
  today: Date,
) -> Bool {
  at = was.find_where(entry => entry.subscription.id == terms.id) else return now == was
  if now.size != was.size { return false }

  saved = Subscription { ..terms, off_since: now[at].subscription.off_since }
  now == edited(was, at, saved, typed, today)
}

// An edit replaces one subscription's terms, and may settle a downgrade that has begun.
spec fn edited(
  entries: [Entry],
  at: Int,
  terms: Subscription,
  typed: Typed,
  today: Date,
) -> List<Entry> {
  replaced = entries.with_item_at(at, what_is_kept(entries[at], terms, today))
  settlement = settlement_by(entries[at], terms, typed, today) else return replaced
  moved = adopted(replaced, at, settlement.plan)
  subscription = with_new_offers(moved[at].subscription, settlement, typed)
  moved.with_item_at(at, Entry { subscription })
}

spec fn what_is_kept(entry: Entry, terms: Subscription, today: Date) -> Entry {
  rest = entry.after_pause(today)
  keeps_rest = not is_undone_by(terms, rest, rest.effect(today), today)
  if is_undone_by(terms, entry, entry.effect(today), today) {
    Entry {
      subscription: terms,
      decision: if keeps_rest { rest.decision } else { none },
      cancellation: none,
    }
  } else {
    Entry {
      subscription: terms,
      decision: entry.decision,
      cancellation: if keeps_rest { entry.cancellation } else { none },
    }
  }
}

spec fn is_left_behind(effect: Effect, terms: Subscription, today: Date) -> Bool {
  effect.start() is some(start) and start <= today and start < terms.schedule.first
}

// An edit undoes a decision by removing the plan or the term's end that was chosen, or by moving
// the billing date past a change that has begun, or past all of a pause that's booked. Any edit
// settles a pause that's over.
spec fn is_undone_by(terms: Subscription, entry: Entry, effect: Effect, today: Date) -> Bool {
  (entry.choice() == :downgrade and terms.cheaper is none)
    or (entry.choice() == :cancel_at_term_end and terms.exit_fee?.term_ends is none)
    or (entry.is_done() and effect is :paused(_, until) and until <= terms.schedule.first)
    or (effect is :paused(_, until) and until <= today)
    or is_left_behind(effect, terms, today)
}

// Someone who comes back after a pause or a cancellation enters their new billing date, and may
// know it as soon as a pause is booked. The old notice mustn't then skip those charges too.
fn would_repeat(entry: Entry, first_charge: Date, today: Date) -> Bool {
  match entry.effect(today) {
    :paused(_, until) if entry.is_done() and (until <= first_charge or until <= today) => true
    :paused(from, _) | :stopped(from, _) => from <= today and from < first_charge
    :unchanged | :downgraded(_, _) => false
  }
}

// The `plan` that an edit makes the usual one, and any that's `cheaper` still.
data Settlement { plan: CheaperPlan, cheaper: CheaperPlan? }

fn settlement_by(entry: Entry, terms: Subscription, typed: Typed, today: Date) -> Settlement? {
  // It leaves alone a downgrade that's still to come, or whose plan is still on offer for less.
  claim if result is some(settlement) {
    entry.effect(today) is :downgraded(from, plan)
      and from <= today
      and settlement.plan.price == (typed.price else terms.cheaper?.price else plan.price)
      and (settlement.plan.keeps_bundles == plan.keeps_bundles or typed.keeps_bundles is not none)
      and (terms.cheaper is none
        or from < terms.schedule.first
        or not typed.later_prices.is_empty()
        or (typed.price is some(price) and price <= plan.price))
  }

  claim if entry.effect(today) is :downgraded(from, plan) and from <= today {
    is_plans_price = typed.price is some(price) and price <= plan.price
    is_left = terms.cheaper is not none and from < terms.schedule.first
    result is not none or not (is_plans_price or is_left)
  }

  :downgraded(from, plan) = entry.effect(today) else return none
  if today < from { return none }

  // Someone may enter what they now pay as the price. That can't be the full price if it's as low
  // as the plan's, or if it has fallen and there's no cheaper plan left.
  is_entered = typed.price is some(paid)
    and (paid <= plan.price
      or (paid < entry.subscription.price_on(today) and terms.cheaper is none))

  // A downgrade would start afresh at a later billing date, and earn its lost discounts until then.
  // It would also hide a later price, since a cheaper plan has none of its own.
  is_outgrown =
    terms.cheaper is not none and (from < terms.schedule.first or not typed.later_prices.is_empty())
  if not is_entered and not is_outgrown { return none }

  // The plan's price and box describe the plan that's being settled, unless both prices are new.
  price = typed.price else try terms.cheaper?.price
  if typed.price is not none and typed.has_plan_price {
    return Settlement { plan: CheaperPlan { ..plan, price }, cheaper: terms.cheaper }
  }

  keeps_bundles = typed.keeps_bundles else plan.keeps_bundles
  Settlement { plan: CheaperPlan { price, keeps_bundles }, cheaper: none }
}

// What's typed in the edit that settles a downgrade belongs to the new plan.
fn with_new_offers(adopted: Subscription, settlement: Settlement, typed: Typed) -> Subscription {
  Subscription {
    ..adopted,
    later_prices: typed.later_prices,
    discounts: if settlement.plan.keeps_bundles { adopted.discounts } else { typed.discounts },
    cheaper: settlement.cheaper,
  }
}

// A provider that was told to pause or stop still does, even if an edit drops the decision.
fn off_since(entry: Entry, is_dropped: Bool, today: Date) -> Date? {
  if entry.subscription.has_yet_to_restart(today) { return entry.subscription.off_since }
  if not is_dropped or not entry.is_done() { return none }

  match entry.effect(today) {
    :paused(from, until) if today < until => from
    :stopped(from, _) => from
    else => none
  }
}

// A next charge doesn't say whether the household has come back already, so it can say so itself.
pub fn Household.mark_running(edit self, id: Id) {
  claim @entries == old @entries.map(entry => {
    if entry.subscription.id != id { return entry }
    Entry { ..entry, subscription: Subscription { ..entry.subscription, off_since: none } }
  })

  @entries[@position_of(id) else return].subscription.off_since = none
}

pub fn Household.remove(edit self, id: Id) {
  claim @entries
    == if old @position_of(id) is some(at) { removed(old @entries, at) } else { old @entries }

  _ = @entries.remove(@position_of(id) else return)
  @drop_discounts_needing(id)
  if @entries.is_empty() { @is_example = false }
}

pub fn Household.clear(edit self) {
  @entries.clear()
  @is_example = false
}

fn Household.drop_discounts_needing(edit self, id: Id) {
  claim @entries == old @entries.map(entry => unbundled(entry, id))

  for edit entry in @entries {
    entry.subscription.discounts.retain(discount => discount.needs != id)
  }
}

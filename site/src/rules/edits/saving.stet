// The one way from the editor to the household: `check_edit` reads a draft, and `save` takes what
// that returns. They're two steps so that a refused edit never reaches the browser's storage.
part of household

// Other modules can get one of these only from `check_edit`, so they can't save without it.
pub type CheckedEdit { purpose: Purpose, pub readonly terms: Subscription, typed: Typed }

pub type SaveResult = saved(Id) | needs_agreement(List<Move>)

// Brings another tab's changes into the draft, and fails with the first Problem that it then has.
pub fn Household.check_edit(self, edit draft: Draft, today: Date) -> CheckedEdit {
  if draft.purpose == :downgrade and draft.form.cheaper_price is none {
    fail Problem { field: :cheaper, message: "Enter its price." }
  }

  // What was typed here counts as typed, even if another tab has saved the same.
  (own, start) = (copy draft.form, copy draft.unedited)
  entry = if start.id is some(id) { @find(id) } else { none }
  if entry is some(saved) { draft.catch_up(saved.subscription) }

  others = @ids_other_than(start.id)
  (terms, typed) = (draft.form.subscription(others), own.typed_since(start, others))
  if entry is some(saved) { check_new_plan(saved, terms, typed, today) }
  CheckedEdit { purpose: draft.purpose, terms, typed }
}

// A subscription that another tab removed while it was being edited is added again.
pub fn Household.save(edit self, checked: CheckedEdit, agreed: [Move], today: Date) -> SaveResult {
  var id = checked.terms.id
  if checked.purpose == :add or @find(id) is none {
    id = @add(checked.terms)
  } else {
    to_ask = @correct(checked, agreed, today)
    if not to_ask.is_empty() { return :needs_agreement(to_ask) }
  }

  if checked.purpose == :downgrade { @decide(id, :downgrade, today) }
  :saved(id)
}

// Saves an edit, unless it moves a ticked change's dates in a way that hasn't been agreed. Then it
// returns all the moves to ask about.
fn Household.correct(edit self, checked: CheckedEdit, agreed: [Move], today: Date) -> List<Move> {
  // No edit moves the dates of a ticked change without agreement.
  claim every i, was in old @entries {
    if has_effect(was, today) { keeps_dates(was, @entries[i], agreed, today) }
  }

  // It's all saved or none of it is, and it's held back only for a move that wasn't agreed.
  claim if result.is_empty() {
    is_edit_of(@entries, old @entries, checked.terms, checked.typed, today)
  } else {
    self == old self
  }

  claim result.is_empty()
    or any move in result { not agreed.has(move) and move.ticked != move.corrected }

  (terms, typed) = (checked.terms, checked.typed)
  position = @position_of(terms.id) else return []
  var corrected = copy self
  corrected.update(terms, today, typed: typed)
  found = moves_between(@entries[position], corrected.entries[position], today)
  if found.any(move => not agreed.has(move)) { return found }
  prove keeps_dates(@entries[position], corrected.entries[position], agreed, today)
  prove every i, was in @entries {
    if i != position and has_effect(was, today) {
      keeps_dates(was, corrected.entries[i], agreed, today)
    }
  } by {
    moves.bystander_keeps_dates(was, corrected.entries[i], terms.id, agreed, today)
  }

  self = corrected
  []
}

// A decision is kept, unless it no longer makes sense under the new terms.
fn Household.update(edit self, terms: Subscription, today: Date, typed: Typed = Typed {}) {
  claim is_edit_of(@entries, old @entries, terms, typed, today)

  // No price or discount that was typed is lost, whatever else the edit does.
  claim every i, was in old @entries {
    if was.subscription.id == terms.id {
      keeps_what_was_typed(@entries[i].subscription, terms, typed)
    }
  }

  // A new name settles no downgrade, so `renaming_changes_no_charge` covers all that it does.
  claim every i, was in old @entries {
    if was.subscription.id == terms.id and is_renaming(was, terms) and typed == Typed {} {
      @entries == (old @entries).with_item_at(i, with_terms(was, terms, today))
    }
  }

  // The other subscriptions lose nothing but discounts.
  claim @entries.size == old @entries.size
  claim every i, was in old @entries {
    was.subscription.id == terms.id or @entries[i] == was or @entries[i] == unbundled(was, terms.id)
  }

  // A change that has begun never starts afresh at a later billing date.
  claim every i, was in old @entries {
    if was.subscription.id == terms.id
        and was.effect(today) returns before
        and before.start() is some(start)
        and start <= today {
      has_lost_decision(@entries[i], was, today) or terms.schedule.first <= start
    }
  }

  // A cancellation that's still to come outlasts its pause, and still waits for that one's end.
  claim every i, was in old @entries {
    if was.subscription.id == terms.id { keeps_cancellation(was, @entries[i], today) }
  }

  // Once a pause is ticked off, a billing date after it is never counted as skipped.
  claim every i, was in old @entries {
    if was.subscription.id == terms.id
        and was.is_ticked()
        and was.effect(today) returns :paused(_, until)
        and until <= terms.schedule.first
        and @entries[i].effect(today) returns effect {
      effect.service_on(terms.schedule.first) == :usual or is_ended_after_pause(was, effect)
    }
  }

  // A pause that's over never skips another charge, whichever terms are edited.
  claim every i, was in old @entries {
    if was.subscription.id == terms.id
        and was.effect(today) returns :paused(_, until)
        and until <= today
        and @entries[i].effect(today) returns effect {
      is_ended_after_pause(was, effect) or every day: Date {
        if day >= today { effect.service_on(day) == :usual }
      }
    }
  }

  // Dropping a pause or a stop that's ticked off brings no discount back before the new billing
  // date.
  claim every i, was in old @entries {
    if was.subscription.id == terms.id { stays_off_if_dropped(was, @entries[i], today) }
  }

  // A later edit doesn't forget that the service is off, and none turns a running service off.
  claim every i, was in old @entries {
    if was.subscription.id == terms.id { is_off_as_before(was, @entries[i].subscription, today) }
  }

  // Someone who enters the price of a downgrade that has begun is never shown a lower one.
  claim every i, was in old @entries {
    if was.subscription.id == terms.id
        and was.effect(today) returns :downgraded(from, plan)
        and from <= today
        and typed.price is some(price)
        and price <= plan.price
        and typed.later_prices.all(it => it.from > today) {
      @entries[i].decision is none and @entries[i].subscription.price_on(today) == price
    }
  }

  // A downgrade that has begun never hides a later price that's typed.
  claim every i, was in old @entries {
    if was.subscription.id == terms.id
        and was.effect(today) returns :downgraded(from, _)
        and from <= today
        and not typed.later_prices.is_empty() {
      @entries[i].decision is none
    }
  }

  // The discounts that others lost to a downgrade come back only at the full price, unless the edit
  // says that the plan counts in bundles after all.
  claim every i, was in old @entries {
    if was.subscription.id == terms.id
        and was.effect(today) returns :downgraded(from, plan)
        and from <= today
        and not (plan.keeps_bundles or typed.keeps_bundles == true)
        and @entries[i].decision is none
        and terms.price_on(today) == (typed.price else was.subscription.price_on(today))
        and @entries[i].subscription.price_on(today) < was.subscription.price_on(today) {
      every j, other in @entries {
        j == i or other.subscription.discounts.all(it => it.needs != terms.id)
      }
    }
  }

  position = @position_of(terms.id) else return
  prove every i, was in @entries { (was.subscription.id == terms.id) == (i == position) }
  spec unedited = @entries
  edit entry = @entries[position]
  settlement = settlement_by(entry, terms, typed, today)
  entry = with_terms(entry, terms, today)

  if settlement is some(found) {
    @adopt(position, found.plan)
    @entries[position].subscription = with_new_offers(@entries[position].subscription, found, typed)
  }

  spec saved = Subscription { ..terms, off_since: @entries[position].subscription.off_since }
  prove @entries == edited(unedited, position, saved, typed, today) by {
    cases unedited[position].choice() == :downgrade
  }
}

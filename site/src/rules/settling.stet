// Settling a change that has run its course, and starting a new review, which settles them all.
part of household

// Makes a change that's over part of the subscription's terms, so it no longer counts as a saving.
pub fn Household.settle(edit self, id: Id, today: Date) {
  spec was = old @entries
  claim if was.find_where(entry => entry.subscription.id == id) is some(at)
      and was[at].is_over(today) {
    @entries == settled(was, at, was[at].effect_to_settle(today), today)
  } else {
    @entries == was
  }

  claim if has_effects(was, today) { pay_the_same(was, @entries, today) }
  claim if has_effects(was, today) { pay_the_same_as_ticked(was, @entries, today) }
  claim if has_effects(was, today) { are_settled([id], was, @entries, today) }

  proof bill.ticked_effects(@entries, today)
  position = @position_of(id) else return
  if not @entries[position].is_over(today) { return }
  proof settling_proofs.settling_changes_no_charge(@entries, position, today)
  proof settling_proofs.settling_keeps_what_is_ticked(@entries, position, today)
  proof settling_proofs.settling_spares_the_rest(@entries, position, today)

  match @entries[position].effect_to_settle(today) {
    :stopped(_, _) => @remove(id)
    :downgraded(_, plan) => @adopt(position, plan)
    :paused(_, _) | :unchanged => @entries[position] = @entries[position].after_pause(today)
  }
}

fn Household.adopt(edit self, position: Size, plan: CheaperPlan) {
  claim @entries == adopted(old @entries, position, plan)
  claim @entries[position].decision is none and @entries[position].subscription.price == plan.price

  var terms = Subscription {
    ..@entries[position].subscription,
    price: plan.price,
    later_prices: [],
    cheaper: none,
  }

  if not plan.keeps_bundles {
    terms.discounts.clear()
    @drop_discounts_needing(terms.id)
  }

  @entries[position] = Entry { subscription: terms }
}

// Puts what was kept back in the queue, and settles what's over. Other changes carry on.
pub fn Household.start_new_review(edit self, today: Date) {
  spec start = old @entries
  claim if has_effects(start, today) { pay_the_same(start, @entries, today) }
  claim if has_effects(start, today) { pay_the_same_as_ticked(start, @entries, today) }

  // Only a subscription that has ended leaves the list, and only a change that's still under way
  // is still decided. That includes a cancellation whose pause is over.
  claim if has_effects(start, today) {
    every was in start {
      has_ended(was, today) or any now in @entries { now.subscription.id == was.subscription.id }
    }
  }

  claim if has_effects(start, today) {
    every now in @entries {
      any was in start {
        is_under_way = was.has_change() and not was.is_over(today)
        now.subscription.id == was.subscription.id
          and not has_ended(was, today)
          and now.decision
            == if is_under_way { was.decision } else { was.after_pause(today).decision }
          and now.cancellation == if is_under_way { was.cancellation } else { none }
      }
    }
  }

  proof bill.ticked_effects(start, today)
  ids = @entries.map(entry => entry.subscription.id)
  for count, id in ids {
    invariant if has_effects(start, today) { pay_the_same(start, @entries, today) }
    invariant if has_effects(start, today) { are_settled(ids[..count], start, @entries, today) }

    // No turn so far has changed what's due under the ticked changes alone, either.
    invariant if has_effects(start, today) { pay_the_same_as_ticked(start, @entries, today) }

    spec before = @entries
    @settle(id, today)
    proof settling_proofs.turns_add_up(ids[..count], id, start, before, @entries, today)
    proof settling_proofs.steps_add_up(start, before, @entries, today)
  }

  proof settling_proofs.reopening_changes_no_charge(@entries, today)
  proof settling_proofs.reopening_keeps_what_is_ticked(@entries, today)
  @reopen_kept()
}

fn Household.reopen_kept(edit self) {
  claim @entries == old @entries.map(entry => reopened(entry))

  for edit entry in @entries {
    if entry.choice() == :keep { entry.decision = none }
  }
}

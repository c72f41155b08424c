// Everything that's saved. Its parts have the ways to decide, to settle and to edit. A change to a
// subscription that isn't there does nothing, since another tab may have just removed it.
import json { Json }
import time { Date }
import ./bill { has_effect, has_effects, pay_the_same, pay_the_same_as_ticked }
import ./decision { Choice, Decision, Entry, Stage, Timing }
import ./edits/draft { Draft, Purpose }
import ./edits/form { Problem, Typed }
import ./edits/moves { Move, keeps_dates, moves_between }
import ./edits/new_terms { with_terms }
import ./edits/promises {
  edited, has_lost_decision, is_edit_of, is_ended_after_pause, is_off_as_before, keeps_cancellation,
  keeps_what_was_typed, stays_off_if_dropped,
}
import ./edits/renaming { is_renaming }
import ./edits/settlement { check_new_plan, settlement_by, with_new_offers }
import ./ledger { Ledger }
import ./settling_proofs { adopted, are_settled, has_ended, removed, reopened, settled, unbundled }
import ./subscription { CheaperPlan, Id, Subscription, is_plausible }

part deciding, settling, edits/saving

// Each of these has a hundred cents to its unit.
pub type Currency = usd | eur | gbp | cad | aud | nzd | chf | inr

pub Currency is Json

pub type Household {
  pub readonly entries: List<Entry> = [],
  next_id: Id = 0,
  pub currency: Currency = :usd,
  pub is_example: Bool = false,
}
  // Discounts and savings find a subscription by its id, so no two share one.
  // allow(slow-guard): A household has tens of subscriptions.
  claim every later in 0..@entries.size {
    every earlier in 0..later {
      @entries[earlier].subscription.id != @entries[later].subscription.id
    }
  }
  claim every entry in @entries { entry.subscription.id < @next_id }

pub Household is Json

pub fn Household.new() -> Household { Household {} }

pub fn Household.find(self, id: Id) -> Entry? {
  @entries.first_where(entry => entry.subscription.id == id)
}

// These are the subscriptions that one's discounts may depend on.
pub fn Household.ids_other_than(self, own: Id?) -> List<Id> {
  @entries.map(entry => entry.subscription.id).filter(id => id != own)
}

fn Household.position_of(self, id: Id) -> Size? {
  @entries.find_where(entry => entry.subscription.id == id)
}

// Adds the subscription under a new id, and returns that.
pub fn Household.add(edit self, terms: Subscription) -> Id {
  claim @entries == old @entries + [Entry { subscription: Subscription { ..terms, id: result } }]

  id = @next_id
  @next_id += 1
  @entries.push(Entry { subscription: Subscription { ..terms, id } })
  id
}

// A next charge doesn't say whether the household has come back already, so it can say so itself.
pub fn Household.mark_running(edit self, id: Id) {
  claim @entries == old @entries.map(entry => {
    if entry.subscription.id != id { return entry }
    Entry { ..entry, subscription: Subscription { ..entry.subscription, off_since: none } }
  })

  @entries[@position_of(id) else return].subscription.off_since = none
}

pub fn Household.remove(edit self, id: Id) {
  claim @entries
    == if old @position_of(id) is some(at) { removed(old @entries, at) } else { old @entries }

  _ = @entries.remove(@position_of(id) else return)
  @drop_discounts_needing(id)
  if @entries.is_empty() { @is_example = false }
}

pub fn Household.clear(edit self) {
  @entries.clear()
  @is_example = false
}

fn Household.drop_discounts_needing(edit self, id: Id) {
  claim @entries == old @entries.map(entry => unbundled(entry, id))

  for edit entry in @entries {
    entry.subscription.discounts.retain(discount => discount.needs != id)
  }
}

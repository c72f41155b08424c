// Choosing what to do with a subscription, and ticking that off.
part of household

// Once a provider has been given notice, the decision stands until that's taken back. But until a
// pause is over, a cancellation can go behind it, and keeping the subscription takes that back.
spec fn with_choice(
  entries: [Entry],
  id: Id,
  choice: Choice,
  timing: Timing,
  today: Date,
) -> List<Entry> {
  claim result.size == entries.size

  entries.map(entry => {
    if entry.subscription.id != id or not choice.is_offered_by(entry.subscription) { return entry }
    is_behind = entry.can_cancel_after_pause(today)
    if is_behind and choice == :keep { return Entry { ..entry, cancellation: none } }
    deferred_to =
      timing.day_for(choice, if entry.is_ticked() { entry.cancellation } else { entry.decision })
    if not is_plausible(today) or not is_plausible(deferred_to) { return entry }

    if not entry.is_ticked() {
      prior_pause_ends = if choice.is_cancellation() { entry.prior_pause_ends() } else { none }
      return Entry {
        ..entry,
        decision: Decision { choice, decided_on: today, prior_pause_ends, deferred_to },
      }
    }

    if not is_behind or not choice.is_cancellation() { return entry }
    Entry { ..entry, cancellation: Decision { choice, decided_on: today, deferred_to } }
  })
}

pub fn Household.decide(
  edit self,
  id: Id,
  choice: Choice,
  today: Date,
  timing: Timing = :as_picked,
) {
  claim @entries == with_choice(old @entries, id, choice, timing, today)

  // Nobody has to sit out a pause before they can leave, and leaving doesn't disturb the pause.
  claim every i, was in old @entries {
    if was.subscription.id == id
        and choice == :cancel
        and was.is_ticked()
        and was.effect(today) returns :paused(_, until)
        and today < until {
      @entries[i].cancellation is not none and @entries[i].decision == was.decision
    }
  }

  edit entry = @entries[@position_of(id) else return]
  if not choice.is_offered_by(entry.subscription) { return }

  if not entry.is_ticked() {
    prior_pause_ends = if choice.is_cancellation() { entry.prior_pause_ends() } else { none }
    deferred_to = timing.day_for(choice, entry.decision)
    entry.decision = Decision { choice, decided_on: today, prior_pause_ends, deferred_to }
  } else if entry.can_cancel_after_pause(today) {
    match choice {
      :cancel | :cancel_at_term_end => {
        deferred_to = timing.day_for(choice, entry.cancellation)
        entry.cancellation = Decision { choice, decided_on: today, deferred_to }
      }
      :keep => entry.cancellation = none
      :pause(_) | :downgrade => {}
    }
  }
}

// What a choice would save, with the household's other decisions left as they are.
pub fn Household.ledger_if(
  self,
  id: Id,
  choice: Choice,
  today: Date,
  timing: Timing = :as_picked,
) -> Ledger {
  spec is_behind = any entry in @entries {
    entry.subscription.id == id and entry.has_ticked_pause()
  }

  claim result.is_for(
    with_choice(@entries, id, choice, timing, today),
    today,
    :only(id, if is_behind { :after_pause } else { :first }),
  )

  stage: Stage = if @find(id) is some(entry) and entry.has_ticked_pause() {
    :after_pause
  } else {
    :first
  }

  var imagined = copy self
  imagined.decide(id, choice, today, timing: timing)
  Ledger(imagined.entries, today, :only(id, stage))
}

spec fn has_notice_on(day: Date?, now: Decision?, was: Decision?) -> Bool {
  now?.choice == was?.choice
    and now?.decided_on == was?.decided_on
    and now?.prior_pause_ends == was?.prior_pause_ends
    and now?.deferred_to == was?.deferred_to
    and now?.notice_given == day
}

pub fn Household.set_notice_given(edit self, id: Id, day: Date?, stage: Stage = :first) {
  // The day is recorded on that change, if there is one, and nothing else is touched. A pause stays
  // as it was ticked for as long as there's a cancellation behind it.
  claim @entries.size == old @entries.size
  claim every i, was in old @entries {
    (now, is_meant) = (@entries[i], was.subscription.id == id)
    now.subscription == was.subscription
      and if is_meant and stage == :first and was.has_change() and was.cancellation is none {
        has_notice_on(day, now.decision, was.decision) and now.cancellation is none
      } else if is_meant and stage == :after_pause and was.cancellation is not none {
        has_notice_on(day, now.cancellation, was.cancellation) and now.decision == was.decision
      } else {
        now == was
      }
  }

  // So ticking a change off today leaves its dates and its fee as they were shown.
  claim every i, was in old @entries {
    if day is some(today)
        and not was.is_ticked()
        and was.effect(today) returns shown
        and @entries[i].effect(today) returns recorded {
      recorded == shown
    }
  }

  claim every i, was in old @entries {
    if day is some(today)
        and was.cancellation?.notice_given is none
        and was.after_pause(today) returns behind
        and behind.effect(today) returns shown
        and @entries[i].after_pause(today) returns ticked
        and ticked.effect(today) returns recorded {
      recorded == shown
    }
  }

  edit entry = @entries[@position_of(id) else return]
  if edit entry.cancellation is some(behind) {
    if stage == :after_pause { behind.notice_given = day }
  } else if stage == :first and entry.has_change() and edit entry.decision is some(decision) {
    decision.notice_given = day
  }
}

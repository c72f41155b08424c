// The four things to do with a subscription, each with what it would save.
import icons { Icon }
import locale
import time { Date }
import ../keys
import ../place
import ../rules/decision { Choice, Entry, Skipped, Timing, effect_of, longest_pause }
import ../rules/deferring { soonest_start, start_days }
import ../rules/subscription { Id, Subscription }
import ../state { money }
import ../wording

pub view Choices(entry: Entry) {
  terms = entry.subscription

  <div class="choices" role="group" aria-label="Decision">
    <Option label="Keep" entry={entry} choice={:keep}><Icon name={icons.heart}/></Option>
    <Option label="Pause" entry={entry} choice={entry.pause_to_offer()}>
      <Icon name={icons.pause}/>
    </Option>
    if terms.cheaper is not none {
      <Option label="Downgrade" entry={entry} choice={:downgrade}>
        <Icon name={icons.trending_down}/>
      </Option>
    } else {
      <button class="plain option" on.click={place.downgrade(terms)}>
        <strong><Icon name={icons.trending_down}/>"Downgrade"</strong>
        <small>"Enter a price"</small>
      </button>
    }
    <Option label="Cancel" entry={entry} choice={entry.cancel_to_offer()}>
      <Icon name={icons.scissors}/>
    </Option>
  </div>
  <Details entry={entry}/>
}

// `entry` is as it will be after the pause.
pub view ChoicesAfterPause(entry: Entry) {
  <div class="choices" role="group" aria-label="Decision">
    <Option label="Cancel" entry={entry} choice={entry.cancel_to_offer()}>
      <Icon name={icons.scissors}/>
    </Option>
    if entry.has_change() {
      <button class="take-back" on.click={take_back(entry.subscription.id)}>
        "Take back the cancellation"
      </button>
    } else {
      <small class="take-back muted">"If you take the pause back, untick it under To do."</small>
    }
  </div>
  <Details entry={entry}/>
}

view Details(entry: Entry) {
  choice = entry.choice() else return
  start = entry.effect(state.today).start() else return

  if choice.is_cancellation() { <CancelTiming entry={entry}/> }
  <div class="details">
    if choice is :pause(skipped) {
      <PauseLength id={entry.subscription.id} skipped={skipped}/>
    }
    <StartDay
      entry={entry}
      choice={if choice.is_cancellation() { :cancel } else { choice }}
      start={start}
    />
  </div>
}

// The button goes, so the focus returns to the queue.
fn take_back(id: Id) {
  place.choose(id, :keep)
  place.open(id)
}

pub view Option(
  label: Str,
  entry: Entry,
  choice: Choice,
  timing: Timing = :as_picked,
  children: view(),
) {
  live id = entry.subscription.id
  live ledger = state.home.ledger_if(@id, choice, state.today, timing: timing)

  <button
    class="plain option"
    aria-pressed={
      entry.choice() == choice and entry.deferred_to() == timing.day_for(choice, entry.decision)
    }
    on.click={place.choose(@id, choice, timing: timing)}
  >
    <strong>children() {label}</strong>
    if choice == :keep {
      <small>
        "{money(@ledger.lines.filter(line => line.id == @id).sum(line => line.after))} for the year"
      </small>
    } else {
      <small class.gain={@ledger.saving() > 0} class.loss={@ledger.saving() < 0}>
        {wording.saving(@ledger.saving())}
      </small>
    }
    if choice == :cancel and timing == :as_picked {
      <WaitingHint entry={entry} at_once={@ledger.saving()}/>
    }
  </button>
}

// Once Cancel has been pressed, both ways to leave are shown below it.
view WaitingHint(entry: Entry, at_once: Int) {
  terms = entry.subscription

  if terms.exit_fee?.term_ends is none or entry.choice() == :cancel { return }

  saving = state.home.ledger_if(terms.id, :cancel_at_term_end, state.today).saving()

  if saving > at_once { <small class="waiting">{wording.waiting(saving)}</small> }
}

view PauseLength(id: Id, skipped: Skipped) {
  <label>
    "Pause for"
    <select
      value={skipped}
      on.change={place.choose(id, :pause(value))}
      on.keydown={keys.press_in_list(event)}
    >
      for count in 1..=longest_pause {
        <option value="{count}">{count.with_noun("renewal", "renewals")}</option>
      }
    </select>
  </label>
}

fn timing_for(picked: Date?) -> Timing {
  if picked is some(day) { :from(day) } else { :soonest }
}

view StartDay(entry: Entry, choice: Choice, start: Date) {
  soonest = soonest_start(entry, state.today)
  later = start_days(entry, state.today).filter(day => day > soonest)
  picked: Date? = if start == soonest { none } else { start }

  <label>
    "Takes effect"
    <select
      value={picked}
      on.change={place.choose(entry.subscription.id, choice, timing: timing_for(value))}
      on.keydown={keys.press_in_list(event)}
    >
      <option value="">"{locale.date(soonest)} (soonest)"</option>
      for day in later key day.day_number() { <option value="{day}">{locale.date(day)}</option> }

      // A fee or an edit can put the start further off than any day that's offered.
      if picked is some(day) and not later.has(day) {
        <option value="{day}" disabled>{locale.date(day)}</option>
      }
    </select>
  </label>
}

// There's only a choice to make while leaving at once would cost a fee that waiting avoids.
view CancelTiming(entry: Entry) {
  terms = entry.subscription
  :stopped(soonest, fee) =
    effect_of(:cancel, terms, state.today, entry.prior_pause_ends()) else return
  :stopped(later, _) =
    effect_of(:cancel_at_term_end, terms, state.today, entry.prior_pause_ends()) else return

  if later == soonest { return }

  <div class="timings" role="group" aria-label="When to leave">
    <Option
      label="Leave {locale.date(soonest)} and pay {money(fee)}"
      entry={entry}
      choice={:cancel}
      timing={:soonest}
    />
    <Option
      label="Leave {locale.date(later)} with no fee"
      entry={entry}
      choice={:cancel_at_term_end}
    />
  </div>
}

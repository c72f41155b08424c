// Phrases that several parts of the page share.
import locale
import time { Date }
import ./rules/dates { days_later }
import ./rules/decision { Choice, Entry }
import ./rules/notice { Notice }
import ./rules/queue { Errand, Standing }
import ./rules/subscription { ExitFee, Subscription }
import ./state { money }

pub fn days_left(last_day: Date, today: Date) -> Text {
  match time.days_between(today, last_day) {
    0 => "today"
    1 => "tomorrow"
    days => "in {days} days"
  }
}

pub table status(choice: Choice, standing: Standing) -> Str {
  :keep                          | _          => "Keeping"
  :pause(_)                      | :ticked    => "Pause booked"
  :pause(_)                      | :for_later => "Pause later"
  :pause(_)                      | _          => "To pause"
  :downgrade                     | :ticked    => "Downgraded"
  :downgrade                     | :for_later => "Downgrade later"
  :downgrade                     | _          => "To downgrade"
  :cancel or :cancel_at_term_end | :ticked    => "Canceled"
  :cancel or :cancel_at_term_end | :for_later => "Leaving later"
  :cancel or :cancel_at_term_end | _          => "To cancel"
}

pub fn saving(cents: Int) -> Text {
  if cents < 0 { "Costs {money(-cents)} more" } else { "Saves {money(cents)}" }
}

pub fn waiting(cents: Int) -> Text {
  if cents < 0 { "Waiting costs {money(-cents)} more" } else { "Waiting saves {money(cents)}" }
}

pub fn price_terms(entry: Entry) -> Text {
  "{money(entry.next_price(state.today))} {entry.subscription.schedule.period.label}"
}

pub fn notices(terms: Subscription) -> Text {
  usual = notice_terms(terms.notice)
  if terms.trial_notice is none or not terms.is_in_trial(state.today) { return usual }
  "{notice_terms(terms.notice_for(terms.schedule.first))} during the trial, then {usual}"
}

fn notice_terms(notice: Notice) -> Text {
  unit = if notice.unit == :days { "day" } else { "month" }
  if notice.length == 1 { "1 {unit}'s notice" } else { "{notice.length} {unit}s' notice" }
}

pub fn fee_terms(fee: ExitFee) -> Text {
  term_ends = fee.term_ends else return "{money(fee.amount)} to leave"
  when = if fee.is_per_renewal {
    "to leave, for each renewal left before"
  } else {
    "to leave before"
  }

  "{money(fee.amount)} {when} {locale.date(term_ends)}"
}

pub fn outcome(errand: Errand) -> Text {
  entry = errand.entry
  match errand.effect {
    :unchanged => "It carries on as it is."
    :paused(from, until) if entry.after_pause(state.today).effect(state.today).start() == until => "Service pauses on {locale.date(from)}, and stays off until it stops for good on {locale.date(until)}."
    :paused(from, until) =>
      "Service pauses on {locale.date(from)}, and billing resumes on {locale.date(until)}."
    :downgraded(from, plan) => "The {money(plan.price)} plan starts on {locale.date(from)}."
    :stopped(from, fee) => {
      last_day = days_later(from, -1)
      is_already_off = entry.prior_pause_ends() == from or entry.subscription.is_off_on(last_day)
      stop = if is_already_off {
        "The subscription stops on {locale.date(from)}."
      } else {
        "Service runs through {locale.date(last_day, :month_and_day)} and stops on {locale.date(from)}."
      }

      if fee > 0 { "{stop} The exit fee is {money(fee)}." } else { stop }
    }
  }
}

pub fn instruction(errand: Errand) -> Text {
  verb = match errand.effect {
    :unchanged => "Keep"
    :paused(_, _) => "Pause"
    :downgraded(_, _) => "Downgrade"
    :stopped(_, _) => "Cancel"
  }

  "{verb} {errand.entry.subscription.name} by {locale.date(errand.deadline.last_day)}"
}

// A provider that's told early would otherwise make a deferred change at once.
pub fn request(errand: Errand) -> Text {
  if errand.entry.deferred_to() is none or errand.entry.is_ticked() { return "" }

  change = match errand.effect {
    :paused(_, _) => "pause"
    :downgraded(_, _) => "downgrade"
    :stopped(_, _) | :unchanged => "stop"
  }

  "Ask the provider to {change} it on {locale.date(errand.deadline.renewal)}, and no sooner."
}

pub fn advice(errand: Errand) -> Text {
  how = errand.entry.subscription.how_to_cancel
  if not errand.entry.is_waiting_out_fee() { return "{request(errand)} {how}".trim() }
  stop = locale.date(errand.deadline.renewal, :month_and_day)
  "Ask for it to stop on {stop} and no sooner, to avoid the exit fee. {how}".trim()
}

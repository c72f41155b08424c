// Ways to take the list of errands away from the page.
import browser
import codec
import icons { Icon }
import widgets/toasts
import ../rules/calendar_file { Reminder }
import ../rules/queue { Errand }
import ../state
import ../wording

live reminders =
  state.errands.filter(errand => not errand.entry.is_ticked()).map(errand => reminder_for(errand))

// A pause is in the calendar for as long as the cancellation behind it is.
fn is_in_calendar(errand: Errand) -> Bool { not errand.entry.latest(state.today).is_ticked() }

fn reminder_for(errand: Errand) -> Reminder {
  (terms, is_ticked) = (errand.entry.subscription, errand.entry.is_ticked())
  suffix = if errand.entry.prior_pause_ends() is none { "" } else { "-after-pause" }
  Reminder {
    // This stays the same when a deadline moves, so that a calendar can replace its old event.
    // The name keeps it apart from another household's subscription with the same id.
    uid: "renewal-review-{terms.id}-{codec.hex(terms.name.first_bytes(32))}{suffix}",
    day: errand.deadline.last_day,
    title: if is_ticked {
      "{wording.instruction(errand)} (done)"
    } else {
      wording.instruction(errand)
    },
    detail: "{wording.outcome(errand)} {wording.advice(errand)}".trim(),
    has_alarm: not is_ticked,
  }
}

fn download_calendar() {
  events =
    state.errands.filter(errand => is_in_calendar(errand)).map(errand => reminder_for(errand))
  Files.download(File([calendar_file.write(events, state.today)], "renewal-deadlines.ics"))
}

action copy_list() {
  skip if running

  if await Clipboard.write(@reminders.map(it => "{it.title}. {it.detail}").join("\n")) {
    toasts.show("Copied what's left to do.", kind: :success)
  } else {
    toasts.show("This browser wouldn't copy the list.", kind: :error)
  }
}

pub view Sharing() {
  <div class="row screen-only">
    <button class="primary" disabled={@reminders.is_empty()} on.click={download_calendar()}>
      <Icon name={icons.calendar_plus}/>"Add to calendar"
    </button>
    <button class="ghost" disabled={@reminders.is_empty()} on.click={copy_list()}>
      <Icon name={icons.clipboard}/>"Copy"
    </button>
    <button class="ghost" on.click={Window.print()}><Icon name={icons.printer}/>"Print"</button>
  </div>
}

// A subscription's coming rises, and the ways to leave at the next one that can be avoided.
import icons { Icon }
import locale
import ../rules/decision { Entry }
import ../rules/deferring { start_days }
import ../rules/rises { Rise }
import ../state { money }
import ./choices { Option }

fn causes(rise: Rise) -> Text {
  var found = List<Text>()
  if rise.price is some(price) { found.push("the price goes up to {money(price)}") }
  for discount in rise.run_out {
    found.push(
      "the {money(discount.amount)} off with {state.name_of(discount.needs)} no longer applies"
    )
  }

  found.join(", and ")
}

pub view Rises(entry: Entry) {
  rises = state.rises_of(entry)

  if rises.is_empty() { return }

  <section class="rises" aria-label="Coming rises">
    for rise in rises key rise.renewal.day_number() {
      <p class="rise">
        <span class="icon-line"><Icon name={icons.trending_up}/></span>
        <span>
          <strong>"Rise on {locale.date(rise.renewal)}:"</strong>" {causes(rise)}. "
          if rise.last_day_in_trial(entry, state.today) is some(day) {
            "Give notice by {locale.date(day)} to avoid it, by leaving at the trial's end."
          } else if rise.last_day < state.today {
            "It's too late to give notice for it."
          } else {
            "Give notice by {locale.date(rise.last_day)} to avoid it."
          }
        </span>
      </p>
    }
    if not entry.is_ticked() or entry.can_cancel_after_pause(state.today) {
      <AtNextRise entry={entry} rises={rises}/>
    }
  </section>
}

view AtNextRise(entry: Entry, rises: [Rise]) {
  days = start_days(entry, state.today)
  day = rises.first_where(rise => days.has(rise.renewal))?.renewal else return
  latest = entry.latest(state.today)
  when = if rises.size == 1 { "the rise" } else { "the {locale.date(day)} rise" }

  <div class="at-rise" role="group" aria-label="At the next rise">
    if entry.subscription.cheaper is not none and not entry.is_ticked() {
      <Option label="Downgrade at {when}" entry={latest} choice={:downgrade} timing={:from(day)}/>
    }
    <Option label="Cancel at {when}" entry={latest} choice={:cancel} timing={:from(day)}/>
  </div>
}

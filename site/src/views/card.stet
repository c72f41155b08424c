// One subscription's terms and deadline, and the decision about it.
import icons { Icon }
import locale
import widgets/dialog
import ../place
import ../rules/decision { Entry }
import ../rules/queue { Deadline, Item }
import ../rules/subscription { Discount, Id, Subscription }
import ../state { money }
import ../wording
import ./choices { Choices, ChoicesAfterPause }
import ./outcome { Outcome }
import ./rises { Rises }

action confirm_removal(id: Id, name: Text) {
  skip if running

  detail = "This doesn't cancel it. It leaves the page, along with any discounts that it earns."
  if await dialog.confirm(
    "Remove {name}?",
    detail: detail,
    accept: "Remove it",
    is_destructive: true,
  ) {
    state.remove(id)
  }
}

pub view Card(item: Item) {
  terms = item.entry.subscription
  is_decided = item.entry.decision is not none

  <article class="panel subscription" aria-label={terms.name}>
    <header>
      <h2>{terms.name}</h2>
      <p class="muted">
        {wording.price_terms(item.entry)} if not current_discounts(terms).is_empty() {
          ", before discounts"
        }
      </p>
    </header>
    <Terms terms={terms}/>
    if terms.has_yet_to_restart(state.today) { <Restart entry={item.entry}/> }
    if item.deadline_to_meet(state.today) is some(deadline) { <DeadlineNote deadline={deadline}/> }
    if item.entry.can_cancel_after_pause(state.today) {
      <Paused entry={item.entry}/>
    } else if item.entry.is_ticked() {
      <Ticked entry={item.entry.latest(state.today)}/>
    } else {
      <Choices entry={item.entry}/>
    }
    <Rises entry={item.entry}/>
    <Outcome entry={item.entry}/>
    <footer>
      <button class="ghost" on.click={place.start_editing(terms)}>
        <Icon name={icons.pencil}/>"Edit"
      </button>
      <button class="ghost" on.click={confirm_removal(terms.id, terms.name)}>
        <Icon name={icons.trash}/>"Remove"
      </button>
      <button class="onward" class.primary={is_decided} on.click={place.move_on()}>
        if place.next_id is none {
          "See what to do"
        } else if is_decided {
          "Next"
        } else {
          "Skip for now"
        }
        <Icon name={icons.arrow_right}/>
      </button>
    </footer>
  </article>
}

view DeadlineNote(deadline: Deadline) {
  <p class="deadline" class.urgent={deadline.is_near(state.today)}>
    "Give notice by "
    <strong>"{locale.date(deadline.last_day, :weekday)}, {locale.date(deadline.last_day)}"</strong>
    " to avoid the charge on {locale.date(deadline.renewal)}."
  </p>
}

view Paused(entry: Entry) {
  <div class="row">
    if entry.is_over(state.today) {
      <p>"The pause has run its course."</p>
      <button on.click={place.settle(entry.subscription.id)}>"Review it again"</button>
    } else {
      <p>"You've given notice of a pause. You can cancel too, to leave once it's over."</p>
    }
  </div>
  <ChoicesAfterPause entry={entry.after_pause(state.today)}/>
}

view Ticked(entry: Entry) {
  is_downgrade = entry.choice() == :downgrade

  <div class="row">
    if entry.is_over(state.today) {
      <p>
        "This change has run its course."
        if is_downgrade {
          " To cancel instead, review it again, and then choose Cancel."
        }
      </p>
      <button on.click={place.settle(entry.subscription.id)}>
        if entry.effect(state.today) is :stopped(_, _) {
          "Take it off the list"
        } else {
          "Review it again"
        }
      </button>
    } else {
      <p>
        "You've given notice. If you take it back, untick it under To do."
        if is_downgrade {
          " To cancel instead, untick it there, and then choose Cancel here."
        }
      </p>
    }
  </div>
}

view Restart(entry: Entry) {
  terms = entry.subscription
  since = terms.off_since else return
  stays_off = entry.effect(state.today) is :stopped(from, _) and from == terms.schedule.first
  until = if stays_off { "" } else { " until {locale.date(terms.schedule.first)}" }

  <div class="row">
    <p>"Service is off from {locale.date(since)}{until}."</p>
    <button on.click={state.mark_running(terms.id)}>"Count it as running"</button>
  </div>
}

fn current_discounts(terms: Subscription) -> List<Discount> {
  terms.discounts.filter(discount => not discount.has_run_out(state.today))
}

fn ending(discount: Discount) -> Text {
  if discount.ends is some(day) { ", ending {locale.date(day)}" } else { "" }
}

view Terms(terms: Subscription) {
  <ul class="terms">
    if terms.is_in_trial(state.today) {
      <li><Icon name={icons.hourglass}/>"Free trial ends {locale.date(terms.schedule.first)}"</li>
    }
    if terms.schedule.period.unit == :months and terms.schedule.usual_day == 31 {
      <li><Icon name={icons.calendar}/>"Billed on the last day of the month"</li>
    }
    <li><Icon name={icons.bell}/>{wording.notices(terms)}</li>
    if terms.exit_fee is some(fee) {
      <li><Icon name={icons.door_open}/>{wording.fee_terms(fee)}</li>
    }
    for i, discount in current_discounts(terms) key i {
      <li>
        <Icon name={icons.link}/>
        "{money(discount.amount)} off with {state.name_of(discount.needs)}{ending(discount)}"
      </li>
    }
    for other in state.home.entries key other.subscription.id {
      for i, discount in current_discounts(other.subscription).filter(it => it.needs == terms.id)
          key i {
        <li>
          <Icon name={icons.link}/>
          "Earns {money(discount.amount)} off {other.subscription.name}{ending(discount)}"
        </li>
      }
    }
  </ul>
}

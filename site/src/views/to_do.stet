// The result of the review: who to tell by when, and the day on which each service stops.
import locale
import time { Date }
import widgets/dialog
import ../place
import ../rules/decision { Decision }
import ../rules/queue { Deadline, Errand }
import ../state { money }
import ../wording
import ./date_tile { DateTile }
import ./sharing { Sharing }

pub view ToDo() {
  <section id="to-do" class="panel to-do" tabindex="-1">
    if state.errands.is_empty() {
      <div class="empty">
        <h2>"Nothing to cancel"</h2>
        <p>"Whatever you pause, downgrade or cancel is listed here, with the day to do it by."</p>
        <button on.click={place.show(:review)}>"Back to the review"</button>
      </div>
    } else {
      <header>
        <hgroup>
          <h2>"Who to tell, and by when"</h2>
          <p>"This page can't cancel for you. Tick each one off once you've told the provider."</p>
        </hgroup>
        <Sharing/>
      </header>
      <ol>
        for errand in state.errands key (errand.entry.subscription.id, errand.stage) {
          <ErrandRow errand={errand}/>
        }
      </ol>
      <Total/>
    }
  </section>
}

view ErrandRow(errand: Errand) {
  (terms, last_day) = (errand.entry.subscription, errand.deadline.last_day)
  is_ticked = errand.entry.is_ticked()
  is_locked = errand.entry.cancellation is not none

  <li class="errand" class.ticked={is_ticked}>
    <DateTile day={last_day} is_urgent={errand.is_urgent(state.today)}/>
    <div class="what">
      <h3>{wording.instruction(errand)}</h3>
      <p>{wording.outcome(errand)}</p>
      if errand.entry.decision?.notice_given is some(day) {
        <small>
          "Notice given by {locale.date(day)}."
          if is_locked {
            " To untick it, first take back the cancellation under Review."
          }
        </small>
      } else {
        <small>"Due {wording.days_left(last_day, state.today)}. {wording.advice(errand)}"</small>
      }
    </div>
    <span class="amount">{wording.saving(state.ledger_for(errand.scope()).saving())}</span>
    <label>
      <input
        type="checkbox"
        aria-label={
          if errand.stage == :first { "Done: {terms.name}" } else { "Done: cancel {terms.name}" }
        }
        checked={is_ticked}
        disabled={is_locked}
        on.change={state.set_ticked(terms.id, errand.stage, checked)}
      />
      "Done"
    </label>
  </li>
}

// Each change is weighed with the others in place, so two in one bundle don't simply add up.
view Total() {
  live saving = state.ledger.saving()
  live overlap = @saving - state.errands.sum(errand => state.ledger_for(errand.scope()).saving())

  <dl class="receipt">
    if @overlap != 0 {
      <div><dt>"Overlap between changes that share a bundle"</dt><dd>{money(@overlap)}</dd></div>
    }
    <div class="total" class.loss={@saving < 0}>
      <dt>"True saving in the coming year"</dt>
      <dd>{money(@saving)}</dd>
    </div>
  </dl>
}

pub view MissedDeadlines() {
  for errand in state.errands key (errand.entry.subscription.id, errand.stage) {
    if errand.missed is some(missed) { <Missed errand={errand} missed={missed}/> }
  }
}

view Missed(errand: Errand, missed: Deadline) {
  var is_asking = false

  terms = errand.entry.subscription
  decision = errand.entry.decision else return

  <div class="missed" role="group" aria-label="Missed deadline for {terms.name}">
    <p>
      <strong>"The deadline for {terms.name} was {locale.date(missed.last_day)}. "</strong>
      "Your saving now assumes you give notice by {locale.date(errand.deadline.last_day)}."
    </p>
    <button
      class="small screen-only"
      on.click={
        if errand.implied_notice_day(state.today) is some(day) {
          state.set_ticked_on(terms.id, errand.stage, day)
        } else {
          @is_asking = true
        }
      }
    >
      "I told them in time"
    </button>
    <button class="small screen-only" on.click={state.decide(terms.id, decision.choice)}>
      "I'll use the new date"
    </button>
  </div>
  if @is_asking {
    <NoticeDay
      name={terms.name}
      decision={decision}
      on.answer={state.set_ticked_on(terms.id, errand.stage, value)}
      on.close={@is_asking = false}
    />
  }
}

view NoticeDay(name: Str, decision: Decision, on.answer: Date, on.close) {
  var day: Date? = none
  var is_refused = false

  fn answer() {
    if @day is some(day) and decision.can_be_notice_day(day, state.today) { return on.answer(day) }
    @is_refused = true
    Window.focus("field-notice_day")
  }

  <dialog.Dialog class="notice-day" aria-labelledby="notice-day-title" on.close={on.close()}>
    <form on.submit={answer()} on.input={@is_refused = false}>
      <h2 id="notice-day-title">"When did you tell {name}?"</h2>
      <p class="muted">
        "More than one deadline has passed, so the day decides what you still pay."
      </p>
      <div>
        <label>
          "Day you told them" <input id="field-notice_day" type="date" autofocus value={edit @day}/>
        </label>
        if @is_refused {
          <small class="field-error" role="alert">
            "Enter a day from {locale.date(decision.decided_on)}, when you decided, to today."
          </small>
        }
      </div>
      <footer>
        <button type="button" on.click={on.close()}>"Close"</button>
        <button class="primary">"Save"</button>
      </footer>
    </form>
  </dialog.Dialog>
}

// The dialog in which a subscription is added or edited, or is given a plan to downgrade to.
import locale
import router
import widgets/dialog
import widgets/toasts
import ../place { Purpose }
import ../rules/decision { Choice, Effect }
import ../rules/edits/form { Form, Problem, Typed }
import ../rules/edits/moves { Move }
import ../rules/subscription { Id, Subscription }
import ../state
import ./term_fields {
  BillingFields, CheaperFields, DiscountFields, LaterPriceFields, LeavingFields,
}

fn changes_to(id: Id?) -> List<Choice> {
  state.errands
    .filter(errand => errand.entry.subscription.id == id)
    .filter_map(errand => errand.entry.choice())
}

fn warn_of_dropped(name: Str, before: [Choice], after: [Choice]) {
  if after.size >= before.size { return }

  warning = match after.first() {
    none => "That edit took {name} off your to-do list. Decide again, or use Undo."
    some(:pause(_)) =>
      "That edit took the cancellation of {name} off your to-do list. Decide again, or use Undo."
    some(_) =>
      "That edit took the pause of {name} off your to-do list. Its cancellation is still there."
  }

  toasts.show(warning, kind: :warning, duration: 15s)
}

fn dated(effect: Effect) -> Text {
  match effect {
    :unchanged => "keep it"
    :paused(from, until) => "pause it from {locale.date(from)} until {locale.date(until)}"
    :downgraded(from, _) => "downgrade it on {locale.date(from)}"
    :stopped(from, _) => "stop it on {locale.date(from)}"
  }
}

fn agrees_to(to_ask: List<Move>, name: Text) -> Bool {
  sentences = to_ask.map(
    move => "The provider was told to {dated(move.told)}. This edit would {dated(move.corrected)}."
  )
  await dialog.confirm(
    "Move the dates for {name}?",
    detail: "{sentences.join(" ")} Go ahead only if you're correcting a mistake.",
    accept: "Move the dates",
    decline: "Keep editing",
  )
}

pub view Editor(start: Form, purpose: Purpose) {
  var draft = start
  var unedited = start
  var opened_on = state.today  // Midnight mustn't untick a trial's box as it's being saved.
  var problem: Problem? = none
  live others = state.home.entries.map(entry => entry.subscription.id).filter(id => id != start.id)
  live title = match purpose {
    :add => "Add a subscription"
    :change => "Edit {start.name}"
    :downgrade => "Downgrade {start.name}"
  }

  // Another tab may have changed the terms while this form was open. If the two edits can't be
  // combined, the form has both, and can be saved once the person has looked at it.
  fn catch_up() {
    entry = state.home.find(start.id else return) else return
    (own, was, latest) = (copy @draft, copy @unedited, Form.of(entry.subscription, @opened_on))
    @draft = own.merged(was, latest)
    @unedited = latest
    own.check_merge(was, latest)
  }

  fn checked_terms() -> (Subscription, Typed) {
    if purpose == :downgrade and @draft.cheaper_price is none {
      fail Problem { field: :cheaper, message: "Enter its price." }
    }

    // What was typed here counts as typed, even if another tab has saved the same.
    (own, was) = (copy @draft, copy @unedited)
    catch_up()
    (terms, typed) = (@draft.subscription(@others), own.typed_since(was, @others))
    if purpose != :add { state.home.check_edit(terms, typed, state.today) }
    (terms, typed)
  }

  // Another tab may change the dates while the question is open, and then it's asked again.
  action save() {
    skip if running

    var agreed = List<Move>()
    loop {
      (terms, typed) = checked_terms() catch found {
        Window.focus("field-{found.field.name}")
        @problem = found
        return
      }

      before = changes_to(start.id)
      choice: Choice? = if purpose == :downgrade { :downgrade } else { none }
      match state.save(terms, typed, agreed, is_new: purpose == :add, choice: choice) {
        :saved(id) => {
          warn_of_dropped(terms.name, before, changes_to(id))
          place.close_editor()
          return place.open(id)
        }
        :needs_agreement(to_ask) => {
          if not await agrees_to(to_ask, terms.name) { return }
          agreed = to_ask
        }
      }
    }
  }

  task guard_typing {
    run while @draft != @unedited

    await router.ask_before_leaving("Discard what you've entered?")
  }

  // Escape or a stray click outside shouldn't throw away what was typed.
  action dismiss() {
    skip if running

    if @draft == @unedited
        or await dialog.confirm(
          "Discard what you've entered?",
          accept: "Discard",
          decline: "Keep editing",
        ) {
      place.close_editor()
    }
  }

  <dialog.Dialog class="editor" aria-label={@title} on.close={dismiss()}>
    <form on.submit={save()} on.input={@problem = none}>
      <h2>{@title}</h2>
      if purpose == :downgrade {
        <p class="muted">
          "What would the cheaper plan cost {start.period.label}, before discounts?"
        </p>
      } else {
        <BillingFields form={edit @draft} problem={@problem}/>
        <h3 class="eyebrow">"Later prices (optional)"</h3>
        <LaterPriceFields form={edit @draft} problem={@problem}/>
        <h3 class="eyebrow">"Leaving (optional)"</h3>
        <LeavingFields form={edit @draft} problem={@problem}/>
        <h3 class="eyebrow">"Bundle discounts (optional)"</h3>
        <DiscountFields form={edit @draft} problem={@problem} others={@others}/>
        <h3 class="eyebrow">"Downgrading (optional)"</h3>
      }
      <CheaperFields form={edit @draft} problem={@problem}/>
      <footer>
        // This isn't called Cancel, which means something else on this page.
        <button type="button" on.click={dismiss()}>"Close"</button>
        <button class="primary">"Save"</button>
      </footer>
    </form>
  </dialog.Dialog>
}

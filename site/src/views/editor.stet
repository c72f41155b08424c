// The dialog in which a subscription is added or edited, or is given a plan to downgrade to.
import locale
import router
import widgets/dialog
import widgets/toasts
import ../place
import ../rules/decision { Choice, Effect }
import ../rules/edits/draft { Draft }
import ../rules/edits/form { Problem }
import ../rules/edits/moves { Move }
import ../rules/subscription { Id }
import ../state
import ./term_fields {
  BillingFields, CheaperFields, DiscountFields, LaterPriceFields, LeavingFields,
}

fn changes_to(id: Id?) -> List<Choice> {
  state.errands
    .filter(errand => errand.entry.subscription.id == id)
    .filter_map(errand => errand.entry.choice())
}

fn warn_of_dropped(name: Str, before: [Choice], after: [Choice]) {
  if after.size >= before.size { return }

  warning = match after.first() {
    none => "That edit took {name} off your to-do list. Decide again, or use Undo."
    some(:pause(_)) =>
      "That edit took the cancellation of {name} off your to-do list. Decide again, or use Undo."
    some(_) =>
      "That edit took the pause of {name} off your to-do list. Its cancellation is still there."
  }

  toasts.show(warning, kind: :warning, duration: 15s)
}

fn dated(effect: Effect) -> Text {
  match effect {
    :unchanged => "keep it"
    :paused(from, until) => "pause it from {locale.date(from)} until {locale.date(until)}"
    :downgraded(from, _) => "downgrade it on {locale.date(from)}"
    :stopped(from, _) => "stop it on {locale.date(from)}"
  }
}

fn agrees_to(to_ask: List<Move>, name: Text) -> Bool {
  sentences = to_ask.map(
    move => "The provider was told to {dated(move.ticked)}. This edit would {dated(move.corrected)}."
  )
  await dialog.confirm(
    "Move the dates for {name}?",
    detail: "{sentences.join(" ")} Go ahead only if you're correcting a mistake.",
    accept: "Move the dates",
    decline: "Keep editing",
  )
}

pub view Editor(opened: Draft) {
  var draft = opened
  var problem: Problem? = none
  live others = state.home.ids_other_than(opened.form.id)
  live title = match opened.purpose {
    :add => "Add a subscription"
    :change => "Edit {opened.form.name}"
    :downgrade => "Downgrade {opened.form.name}"
  }

  // Another tab may change the dates while the question is open, and then it's asked again.
  action save() {
    skip if running

    var agreed = List<Move>()
    loop {
      checked = state.home.check_edit(edit @draft, state.today) catch found {
        Window.focus("field-{found.field.name}")
        @problem = found
        return
      }

      (name, before) = (checked.terms.name, changes_to(opened.form.id))
      match state.save(checked, agreed) {
        :saved(id) => {
          warn_of_dropped(name, before, changes_to(id))
          place.close_editor()
          return place.open(id)
        }
        :needs_agreement(to_ask) => {
          if not await agrees_to(to_ask, name) { return }
          agreed = to_ask
        }
      }
    }
  }

  task guard_typing {
    run while @draft.is_edited()

    await router.ask_before_leaving("Discard what you've entered?")
  }

  // Escape or a stray click outside shouldn't throw away what was typed.
  action dismiss() {
    skip if running

    if not @draft.is_edited()
        or await dialog.confirm(
          "Discard what you've entered?",
          accept: "Discard",
          decline: "Keep editing",
        ) {
      place.close_editor()
    }
  }

  <dialog.Dialog class="editor" aria-label={@title} on.close={dismiss()}>
    <form on.submit={save()} on.input={@problem = none}>
      <h2>{@title}</h2>
      if opened.purpose == :downgrade {
        <p class="muted">
          "What would the cheaper plan cost {opened.form.period.label}, before discounts?"
        </p>
      } else {
        <BillingFields form={edit @draft.form} problem={@problem}/>
        <h3 class="eyebrow">"Later prices (optional)"</h3>
        <LaterPriceFields form={edit @draft.form} problem={@problem}/>
        <h3 class="eyebrow">"Leaving (optional)"</h3>
        <LeavingFields form={edit @draft.form} problem={@problem}/>
        <h3 class="eyebrow">"Bundle discounts (optional)"</h3>
        <DiscountFields form={edit @draft.form} problem={@problem} others={@others}/>
        <h3 class="eyebrow">"Downgrading (optional)"</h3>
      }
      <CheaperFields form={edit @draft.form} problem={@problem}/>
      <footer>
        // This isn't called Cancel, which means something else on this page.
        <button type="button" on.click={dismiss()}>"Close"</button>
        <button class="primary">"Save"</button>
      </footer>
    </form>
  </dialog.Dialog>
}

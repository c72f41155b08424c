// The household, which is saved in the browser, and what follows from it today.
import locale
import storage
import time { Date }
import extra/undo { History }
import ./rules/decision { Choice, Entry, Stage, Timing }
import ./rules/edits/moves { Move }
import ./rules/example { add_example }
import ./rules/forecast { Scope }
import ./rules/household { CheckedEdit, Currency, Household, SaveResult }
import ./rules/ledger { Ledger }
import ./rules/queue { review_order }
import ./rules/rises { Rise, coming_rises }
import ./rules/subscription { Id }

var history = History<Household>.new(max_steps: 100)

// Going back past another tab's change would erase it, so that clears the history.
live saved = storage.slot("household", Household(), on.outside_change: @history.clear())

pub var today = local_date()

pub live home = @saved.value
pub live items = review_order(@home.entries, @today)
pub live errands = queue.errands(@home.entries, @today)
pub live ledger = Ledger(@home.entries, @today, :every_change)
pub live is_unreadable = @saved.is_unreadable
pub live can_undo = @history.can_undo()
pub live can_redo = @history.can_redo()

fn local_date() -> Date { locale.local_date(Clock.now()) else time.date(Clock.now()) }

// A page that's left open overnight mustn't go on offering yesterday's deadlines.
task follow_the_date {
  loop {
    await sleep(20s)
    @today = local_date()
  }
}

pub fn money(cents: Int) -> Text { locale.money_minor(cents, @home.currency.name.upper_ascii()) }

pub fn name_of(id: Id) -> Text {
  @home.find(id)?.subscription.name else "a removed subscription"
}

pub fn ledger_for(scope: Scope) -> Ledger { Ledger(@home.entries, @today, scope) }

pub fn rises_of(entry: Entry) -> List<Rise> { coming_rises(entry, @home.entries, @today) }

// A device that has just woken may not have noticed the date yet, so each change reads it afresh.
fn change<R: Owned>(make_change: pure fn(edit Household, Date) -> R) -> R {
  day = local_date()
  @today = day
  (before, answer) = @saved.change(it => {
    was = copy it
    (was, make_change(edit it, day))
  })

  if before != @home { @history.record(before) }
  answer
}

pub fn step_back() {
  @saved.read_again()
  var version = copy @home
  if @history.undo(edit version) { @saved.set(version) }
}

pub fn step_forward() {
  @saved.read_again()
  var version = copy @home
  if @history.redo(edit version) { @saved.set(version) }
}

pub fn decide(id: Id, choice: Choice, timing: Timing = :as_picked) {
  change((it, day) => it.decide(id, choice, day, timing: timing))
}

pub fn remove(id: Id) { change((it, _) => it.remove(id)) }

pub fn settle(id: Id) { change((it, day) => it.settle(id, day)) }
pub fn mark_running(id: Id) { change((it, _) => it.mark_running(id)) }

pub fn set_ticked_on(id: Id, stage: Stage, day: Date) {
  change((it, _) => it.set_notice_given(id, day, stage: stage))
}

pub fn set_ticked(id: Id, stage: Stage, is_ticked: Bool) {
  change((it, day) => it.set_notice_given(id, if is_ticked { day } else { none }, stage: stage))
}

pub fn save(checked: CheckedEdit, agreed: [Move]) -> SaveResult {
  change((it, day) => it.save(checked, agreed, day))
}

pub fn start_new_review() { change((it, day) => it.start_new_review(day)) }
pub fn set_currency(currency: Currency) { change((it, _) => it.currency = currency) }
pub fn restore(backup: Household) { change((it, _) => it = backup) }
pub fn clear() { change((it, _) => it.clear()) }

pub fn load_example() {
  change((it, day) => if it.entries.is_empty() { add_example(edit it, day) })
}

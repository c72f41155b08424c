// Where the person has got to on the page. None of this is saved.
import ./rules/decision { Choice, Timing }
import ./rules/edits/draft { Draft }
import ./rules/subscription { Id, Subscription }
import ./state

pub table Screen | label: Str {
  review         | "Review"
  to_do          | "To do"
  charges        | "Charges"
}

pub var screen = Screen.review
var opened: Id? = none
pub var is_in_settings = false
pub var editor: Draft? = none

pub live undecided = state.items.filter(item => item.entry.decision is none)

live position = state.items.find_where(item => item.entry.subscription.id == @opened)
  else state.items.find_where(item => item.entry.decision is none)
  else 0

pub live current = state.items.get(@position)
pub live current_id = @current?.entry.subscription.id

// The next undecided subscription, going round to any that were skipped.
pub live next_id = (state.items[@position..] + state.items[..@position]).first_where(
  item => item.entry.decision is none and item.entry.subscription.id != @current_id
)?.entry.subscription.id

pub fn show(next: Screen) { @screen = next }

pub fn show_settings(is_shown: Bool) { @is_in_settings = is_shown }

pub fn go_to_start() { (@screen, @opened, @is_in_settings) = (:review, none, false) }

pub fn open(id: Id) {
  @screen = :review
  @opened = id
  Window.focus("queue-{id}")
}

// The subscription stays open, so that the person can see what their choice does.
pub fn choose(id: Id, choice: Choice, timing: Timing = :as_picked) {
  @opened = id
  state.decide(id, choice, timing: timing)
}

pub fn settle(id: Id) {
  @opened = id
  state.settle(id)
}

pub fn downgrade(terms: Subscription) {
  if terms.cheaper is none {
    @editor = Draft.of(terms, :downgrade, state.today)
  } else {
    choose(terms.id, :downgrade)
  }
}

pub fn start_adding() { @editor = Draft.adding(state.today) }
pub fn start_editing(terms: Subscription) { @editor = Draft.of(terms, :change, state.today) }
pub fn close_editor() { @editor = none }

pub fn move_on() {
  if @next_id is some(id) { return open(id) }
  @screen = :to_do
  Window.focus("to-do")
}

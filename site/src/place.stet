// Where the person has got to on the page. None of this is saved.
import ./rules/decision { Choice }
import ./rules/subscription { Id }
import ./state

var opened: Id? = none

pub live undecided = state.items.filter(item => item.entry.decision is none)

live position = state.items.find_where(item => item.entry.subscription.id == @opened)
  else state.items.find_where(item => item.entry.decision is none)
  else 0

pub live current = state.items.get(@position)
pub live current_id = @current?.entry.subscription.id

// The next undecided subscription, going round to any that were skipped.
pub live next_id = (state.items[@position..] + state.items[..@position]).first_where(
  item => item.entry.decision is none and item.entry.subscription.id != @current_id
)?.entry.subscription.id

pub fn open(id: Id) {
  @opened = id
  Window.focus("queue-{id}")
}

// The subscription stays open, so that the person can see what their choice does.
pub fn choose(id: Id, choice: Choice) {
  @opened = id
  state.decide(id, choice)
}

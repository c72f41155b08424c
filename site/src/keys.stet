// The keyboard's shortcuts.
import widgets/shortcuts { Command }
import ./place
import ./state

pub table Shortcut | label: Str           | keys: Str     | is_decision: Bool {
  keep             | "Keep"               | "k"           | true
  pause            | "Pause"              | "p"           | true
  downgrade        | "Downgrade"          | "d"           | true
  cancel           | "Cancel"             | "c"           | true
  next             | "Next"               | "n"           | false
  add              | "Add a subscription" | "a"           | false
  undo             | "Undo"               | "mod+z"       | false
  redo             | "Redo"               | "mod+shift+z" | false
}

// Behind a pause there's only Cancel, and Keep to take that back.
fn can_decide(shortcut: Shortcut) -> Bool {
  entry = place.current?.entry else return false
  place.screen == :review
    and (not entry.is_ticked()
      or (shortcut is (:keep | :cancel) and entry.can_cancel_after_pause(state.today)))
}

live commands = Shortcut.all
  .filter(shortcut => can_decide(shortcut) or not shortcut.is_decision)
  .map(shortcut => Command { id: shortcut, label: shortcut.label, keys: shortcut.keys })

var listener = shortcuts.Listener()

pub fn press(key: KeyEvent) {
  if @listener.press(key, @commands) is some(shortcut) { run(shortcut) }
}

// A closed list counts as a text field, and would pick the option that begins with a letter. It
// mustn't do that for a shortcut's letter, even one that has no job just now.
pub fn press_in_list(key: KeyEvent) {
  is_shortcut = Shortcut.all.any(shortcut => shortcut.keys == key.key.lower_ascii())
  if not is_shortcut or not key.target_is_self or key.ctrl or key.meta or key.alt { return }

  key.prevent_default()
  key.stop_propagation()
  press(KeyEvent { ..key, in_text_field: false })
}

fn run(shortcut: Shortcut) {
  match shortcut {
    :next => place.move_on()
    :add => place.start_adding()
    :undo => state.step_back()
    :redo => state.step_forward()
    :keep | :pause | :downgrade | :cancel => decide(shortcut)
  }
}

fn decide(shortcut: Shortcut) {
  entry = place.current?.entry else return
  id = entry.subscription.id
  match shortcut {
    :pause => place.choose(id, entry.pause_to_offer())
    :downgrade => place.downgrade(entry.subscription)
    :cancel => place.choose(id, entry.latest(state.today).cancel_to_offer())
    else => place.choose(id, :keep)
  }
}

// The buttons that act on the household as a whole.
import icons { Icon }
import ../place
import ../state

pub view Toolbar() {
  <div class="toolbar screen-only">
    if state.can_undo or state.can_redo or not state.items.is_empty() {
      <button
        class="ghost icon"
        aria-label="Undo"
        data-tip="Undo"
        disabled={not state.can_undo}
        on.click={state.step_back()}
      >
        <Icon name={icons.undo_2}/>
      </button>
      <button
        class="ghost icon"
        aria-label="Redo"
        data-tip="Redo"
        disabled={not state.can_redo}
        on.click={state.step_forward()}
      >
        <Icon name={icons.redo_2}/>
      </button>
    }
    if not state.items.is_empty() {
      <button aria-label="Add a subscription" on.click={place.start_adding()}>
        <Icon name={icons.plus}/><span class="wide-only">"Add a subscription"</span>
      </button>
    }
    <button
      class="ghost icon"
      aria-label="Settings"
      data-tip="Settings"
      on.click={place.show_settings(true)}
    >
      <Icon name={icons.settings}/>
    </button>
  </div>
}

// A keep-or-cancel queue for a household's subscriptions.
import icons { Icon }
import locale
import widgets/dialog
import widgets/tooltips
import ./place
import ./state
import ./views/editor { Editor }
import ./views/review { Review }
import ./views/summary { Summary }
import ./views/welcome { Welcome }

view Page() {
  <div class="page">
    <header>
      <img src="/icon.svg" alt="" width="36" height="36"/>
      <hgroup>
        <h1>"Renewal Review"</h1>
        <p>{locale.date(state.today, :long)}</p>
      </hgroup>
      if not state.items.is_empty() {
        <button aria-label="Add a subscription" on.click={place.start_adding()}>
          <Icon name={icons.plus}/><span class="wide-only">"Add a subscription"</span>
        </button>
      }
    </header>
    <main>
      if state.items.is_empty() {
        <Welcome/>
      } else {
        <Summary/>
        <Review/>
      }
    </main>
    if place.editor is some((start, purpose)) { <Editor start={start} purpose={purpose}/> }
    <dialog.ConfirmDialog/>
    <tooltips.Tooltips delay={100ms}/>
  </div>
}

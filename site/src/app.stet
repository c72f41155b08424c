// A keep-or-cancel queue for a household's subscriptions.
import locale
import widgets/tooltips
import ./state
import ./views/review { Review }
import ./views/summary { Summary }
import ./views/welcome { Welcome }

view Page() {
  <div class="page">
    <header>
      <img src="/icon.svg" alt="" width="36" height="36"/>
      <hgroup>
        <h1>"Renewal Review"</h1>
        <p>{locale.date(state.today, :long)}</p>
      </hgroup>
    </header>
    <main>
      if state.items.is_empty() {
        <Welcome/>
      } else {
        <Summary/>
        <Review/>
      }
    </main>
    <tooltips.Tooltips delay={100ms}/>
  </div>
}

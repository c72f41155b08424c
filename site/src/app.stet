// A keep-or-cancel queue for a household's subscriptions.
import locale
import widgets/dialog
import widgets/tabs
import widgets/toasts
import widgets/tooltips
import ./keys
import ./place { Screen }
import ./state
import ./views/charges { Charges }
import ./views/editor { Editor }
import ./views/review { Review }
import ./views/settings { ExampleNote, Settings }
import ./views/summary { Summary }
import ./views/to_do { MissedDeadlines, ToDo }
import ./views/toolbar { Toolbar }
import ./views/welcome { Welcome }

view Page() {
  <div class="page" on.keydown={keys.press(event)}>
    <header>
      <img src="/icon.svg" alt="" width="36" height="36"/>
      <hgroup>
        <h1>"Renewal Review"</h1>
        <p>{locale.date(state.today, :long)}</p>
      </hgroup>
      <Toolbar/>
    </header>
    <main>
      if state.is_unreadable {
        <p class="alert warning" role="alert">
          "Your saved list couldn't be read. You can restore a backup in Settings."
        </p>
      }
      if state.items.is_empty() {
        <Welcome/>
      } else {
        if state.home.is_example { <ExampleNote/> }
        <Summary/>
        <MissedDeadlines/>
        <Screens/>
      }
    </main>
    if place.editor is some(opened) { <Editor opened={opened}/> }
    if place.is_in_settings { <Settings/> }
    <dialog.ConfirmDialog/>
    <toasts.ToastList/>
    <tooltips.Tooltips delay={100ms}/>
  </div>
}

fn count_waiting(screen: Screen) -> Int {
  match screen {
    :review => place.undecided.size
    :to_do => state.errands.count(errand => not errand.entry.is_ticked())
    :charges => 0
  }
}

view Screens() {
  <tabs.Tabs
    id="screens"
    class="screen-only"
    aria-label="Screens"
    items={Screen.all}
    selected={place.screen}
    on.select={place.show(value)}
  >
    view label(screen) {
      <span>{screen.label}</span>
      if count_waiting(screen) > 0 { <span class="badge">"{count_waiting(screen)}"</span> }
    }
  </tabs.Tabs>
  <tabs.Panel id="screens">
    match place.screen {
      :review => <Review/>
      :to_do => <ToDo/>
      :charges => <Charges/>
    }
  </tabs.Panel>
}

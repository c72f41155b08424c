// The currency, backups, and the ways to start again.
import browser
import icons { Icon }
import json
import uploads
import widgets/dialog
import widgets/toasts
import ../place
import ../rules/household { Currency, Household }
import ../state

action start_new_review() {
  skip if running

  detail = "What you kept goes back in the queue, and changes that have run their course stop "
    + "counting as savings. Everything else stays on your list."
  if await dialog.confirm("Start a new review?", detail: detail, accept: "Start it") {
    state.start_new_review()
    place.go_to_start()
  }
}

action clear() {
  skip if running

  if await dialog.confirm(
    "Remove every subscription?",
    detail: "That includes any that you've added or edited yourself.",
    accept: "Remove them all",
    is_destructive: true,
  ) {
    state.clear()
    place.go_to_start()
  }
}

fn download_backup() {
  Files.download(File([json.encode(state.home)], "renewal-review-{state.today}.json"))
}

action restore(file: File) {
  skip if running

  text = (await Files.read_text(file)) else ""

  // Any JSON object reads as an empty household, so an empty one isn't taken for a backup.
  backup = json.try_decode<Household>(text) else Household()
  if backup.entries.is_empty() {
    toasts.show("That file isn't a backup from this page. Nothing was changed.", kind: :error)
    return
  }

  if state.items.is_empty()
      or await dialog.confirm("Replace what's here with the backup?", accept: "Replace it") {
    state.restore(backup)
    place.go_to_start()
  }
}

pub view Settings() {
  <dialog.Dialog aria-label="Settings" on.close={place.show_settings(false)}>
    <div class="stack">
      <h2>"Settings"</h2>
      <label>
        "Currency"
        <select value={state.home.currency} on.change={state.set_currency(value)}>
          for currency in Currency.all {
            <option value={currency.name}>{currency.name.upper_ascii()}</option>
          }
        </select>
      </label>
      <small class="muted">"This changes the symbol. Amounts aren't converted."</small>
      <h3 class="eyebrow">"Your list is kept only in this browser"</h3>
      <div class="row">
        <button disabled={state.items.is_empty()} on.click={download_backup()}>
          <Icon name={icons.download}/>"Download a backup"
        </button>
        <uploads.FileButton
          accept=".json"
          multiple={false}
          on.files={for file in value { restore(file) }}
        >
          <Icon name={icons.upload}/>"Restore a backup"
        </uploads.FileButton>
      </div>
      <h3 class="eyebrow">"Starting again"</h3>
      <div class="row">
        <button disabled={state.items.is_empty()} on.click={start_new_review()}>
          "Start a new review"
        </button>
        <button disabled={state.items.is_empty()} on.click={clear()}>"Remove everything"</button>
      </div>
      <div class="row">
        <button class="primary end" on.click={place.show_settings(false)}>"Close"</button>
      </div>
    </div>
  </dialog.Dialog>
}

pub view ExampleNote() {
  <p class="example-note muted screen-only">
    "This is a made-up household. "
    <button class="link" on.click={clear()}>"Clear it and start your own"</button>
  </p>
}

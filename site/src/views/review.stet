// The queue of subscriptions, most pressing first, beside the one that's being reviewed.
import icons { Icon }
import locale
import widgets/shortcuts
import ../keys
import ../place
import ../rules/queue { Item }
import ../state
import ../wording
import ./card { Card }
import ./date_tile { DateTile }

pub view Review() {
  <div class="review">
    <section aria-labelledby="queue-title">
      <h2 id="queue-title" class="eyebrow">"By last day to give notice"</h2>
      <ol class="queue">
        for item in state.items key item.entry.subscription.id {
          <li><QueueRow item={item}/></li>
        }
      </ol>
      <p class="hints">
        for shortcut in [keys.Shortcut.keep, :pause, :downgrade, :cancel, :next] {
          <small><shortcuts.KeyCaps keys={shortcut.keys}/>" {shortcut.label}"</small>
        }
      </p>
    </section>
    if place.current is some(item) { <Card item={item} key={item.entry.subscription.id}/> }
  </div>
}

view QueueRow(item: Item) {
  terms = item.entry.subscription
  last_day = item.deadline?.last_day
  standing = item.standing(state.today)

  <button
    id="queue-{terms.id}"
    class="plain queue-row"
    aria-current={place.current_id == terms.id}
    on.click={place.open(terms.id)}
  >
    <DateTile day={last_day} is_urgent={item.is_urgent(state.today)}/>
    <span class="about">
      <strong>{terms.name}</strong>
      <small>{wording.price_terms(item.entry)}</small>
      if state.rises_of(item.entry).first() is some(rise) and rise.is_in_year_from(state.today) {
        <small class="rise-mark">
          <Icon name={icons.trending_up}/>"Rises {locale.date(rise.renewal, :month_and_day)}"
        </small>
      }
      if last_day is some(day) {
        <span class="sr-only">"Give notice by {locale.date(day)}"</span>
      }
    </span>
    <span class="standing">
      if item.entry.latest(state.today).choice() is some(choice) {
        <span
          class="badge"
          class.success={standing == :ticked}
          class.warning={standing == :needs_action}
        >
          {wording.status(choice, standing)}
        </span>
      } else if terms.is_in_trial(state.today) {
        <span class="badge hue-1">"Free trial"</span>
      }
      if last_day is some(day) { <small>{wording.days_left(day, state.today)}</small> }
    </span>
  </button>
}

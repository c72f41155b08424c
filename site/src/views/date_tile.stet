import locale
import time { Date }

// A leaf from a tear-off calendar. The words beside it give the date in full.
pub view DateTile(day: Date?, is_urgent: Bool = false) {
  <span class="date-tile" class.urgent={is_urgent} aria-hidden="true">
    if day is some(known) {
      <small>{locale.date(known, :short_month)}</small>
      <b>"{known.day}"</b>
    } else {
      <small>"Done"</small>
      <b>"✓"</b>
    }
  </span>
}

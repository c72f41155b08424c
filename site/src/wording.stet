// Phrases that several parts of the page share.
import time { Date }
import ./rules/decision { Choice }

pub fn days_left(last_day: Date, today: Date) -> Text {
  match time.days_between(today, last_day) {
    0 => "today"
    1 => "tomorrow"
    days => "in {days} days"
  }
}

pub fn is_urgent(last_day: Date, today: Date) -> Bool { time.days_between(today, last_day) <= 7 }

pub table status(choice: Choice, is_done: Bool) -> Str {
  :keep                          | _     => "Keeping"
  :pause(_)                      | false => "To pause"
  :downgrade                     | false => "To downgrade"
  :cancel or :cancel_at_term_end | false => "To cancel"
  :pause(_)                      | true  => "Pause booked"
  :downgrade                     | true  => "Downgraded"
  :cancel or :cancel_at_term_end | true  => "Canceled"
}

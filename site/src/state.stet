// The household, which is saved in the browser, and what follows from it today.
import locale
import storage
import time { Date }
import ./rules/example { example_household }
import ./rules/household { Household }
import ./rules/queue { review_order }

live saved = storage.slot("household", Household())

pub var today = local_date()

pub live home = @saved.value
pub live items = review_order(@home.entries, @today)

fn local_date() -> Date { locale.local_date(Clock.now()) else time.date(Clock.now()) }

// A page that's left open overnight mustn't go on offering yesterday's deadlines.
task follow_the_date {
  loop {
    await sleep(20s)
    @today = local_date()
  }
}

pub fn money(cents: Int) -> Text { locale.money_minor(cents, @home.currency.name.upper_ascii()) }

pub fn load_example() { @saved.set(example_household(@today)) }

// Drawn edits, from the form to the household. Few amounts and days are used, so that they overlap.
import time { Date }
import ./decision { Choice }
import ./form { DiscountRow, Form, Money, PriceRow }
import ./forecast { Course }
import ./household { Household }
import ./samples { date, monthly }
import ./subscription { Cents, CheaperPlan, Discount, Id, LaterPrice, Subscription }

const decided_on = date("2027-03-01")
const today = date("2027-03-15")
const tv = 2
const others: List<Id> = [0, 1]
const prices = [1500, 2500, 2700, 3000, 4000, 5500]
const days = [date("2027-03-05"), date("2027-03-12"), today, date("2027-09-01"), date("2027-12-01")]

fn price_at(index: u8) -> Cents { prices[index % 6] }
fn day_at(index: u8) -> Date { days[index % 5] }

data Start { choice: Choice, later_prices: [u8?; 5], discounts: [u8?; 2], keeps_bundles: Bool }

// TV is $40 from March 10, with a plan at $25. Its change was ticked off in time for that day.
fn Start.household(self) -> Household {
  var home = Household()
  for _ in others { _ = home.add(monthly(0, "Other", 5000, "2027-03-20")) }
  _ = home.add(Subscription {
    ..monthly(0, "TV", 4000, "2027-03-10"),
    later_prices: [0, 1, 2, 3, 4].filter_map(i => @later_prices[i].map(price => LaterPrice {
      from: days[i],
      price: price_at(price),
    })),
    discounts: @discounts.filter_map(drawn => drawn.map(it => Discount {
      amount: price_at(it / 2),
      needs: it % 2,
    })),
    cheaper: CheaperPlan { price: 2500, keeps_bundles: @keeps_bundles },
  })

  home.decide(tv, @choice, decided_on)
  home.set_notice_given(tv, decided_on)
  home
}

type Entering =
  | next_charge
  | price(u8)
  | plan(u8?)
  | bundles
  | add_price(u8, u8)
  | change_price(u8, u8)
  | add_discount(u8, u8)
  | change_discount(u8, u8)

fn enter(edit form: Form, step: Entering) {
  match step {
    :next_charge => form.first = date("2027-04-10")
    :price(price) => form.price = Money.units(price_at(price))
    :plan(price) => form.cheaper_price = price.map(it => Money.units(price_at(it)))
    :bundles => form.keeps_bundles = not form.keeps_bundles
    :add_price(price, day) => {
      form.add_later_price()
      edit row = form.later_prices[form.later_prices.size - 1]
      (row.price, row.from) = (Money.units(price_at(price)), day_at(day))
    }
    :change_price(at, price) => if at < form.later_prices.size {
      form.later_prices[at].price = Money.units(price_at(price))
    }
    :add_discount(amount, needs) => {
      form.add_discount()
      edit row = form.discounts[form.discounts.size - 1]
      (row.amount, row.needs) = (Money.units(price_at(amount)), needs % 2)
    }
    :change_discount(at, amount) => if at < form.discounts.size {
      form.discounts[at].amount = Money.units(price_at(amount))
    }
  }
}

// Saves the form as the editor does, and agrees to any dates that it moves.
fn save(edit home: Household, draft: Form, opened: Form) {
  (terms, typed) = (draft.subscription(others), draft.typed_since(opened, others))
  home.check_edit(terms, typed, today)
  asked = home.correct(terms, typed, [], today)
  if not asked.is_empty() { expect home.correct(terms, typed, asked, today).is_empty() }
}

test "every price and discount that's typed is saved, unless the edit is refused" (
  start: Start,
  steps: [Entering; 4],
) {
  var home = Start { ..start, choice: each(:downgrade, start.choice) }.household()
  opened = Form.of(home.entries[tv].subscription, today)
  var draft = copy opened
  for step in steps { enter(edit draft, step) }
  save(edit home, draft, opened) catch _ { return }
  saved = home.entries[tv].subscription

  for row in draft.later_prices {
    if opened.later_prices.has(row) { continue }
    expect row.from.map(day => saved.price_on(day)) == row.price?.units
  }

  typed = draft.discounts.filter(row => not opened.discounts.has(row))
  for row in typed {
    expect saved.discounts.count(it => it.amount == row.amount?.units and it.needs == row.needs)
      >= typed.count(it => it.amount == row.amount and it.needs == row.needs)
  }

  // A row whose day has come takes the place of the price above it.
  has_past_row = draft.later_prices.any(row => row.from is some(day) and day <= today)
  paid = if has_past_row { saved.price } else { saved.price_on(today) }
  is_price_typed = draft.price != opened.price
  if is_price_typed and not has_past_row { expect paid == draft.price?.units }

  // A plan's price is still the plan's, unless it's typed alone and has become the usual one.
  if draft.cheaper_price != opened.cheaper_price and draft.cheaper_price is some(plan) {
    expect saved.cheaper?.price == plan.units or (not is_price_typed and paid == plan.units)
  }
}

test "a later price that's typed for a running service is charged, even after a new review" (
  start: Start,
  steps: [Entering; 4],
) {
  var home = Start { ..start, choice: each(Choice.downgrade, :keep) }.household()
  opened = Form.of(home.entries[tv].subscription, today)
  var draft = copy opened
  for step in steps { enter(edit draft, step) }
  save(edit home, draft, opened) catch _ { return }

  for _ in 0..2 {
    // With no other subscription beside it, nothing comes off its price.
    course = Course(home.entries[tv], today)
    for row in draft.later_prices {
      if opened.later_prices.has(row) { continue }
      expect row.from.map(day => course.charge(day, [])) == row.price?.units
    }

    home.start_new_review(today)
  }
}

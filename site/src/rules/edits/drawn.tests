// Drawn edits, from the form to the household. Few amounts and days are used, so that they overlap.
import time { Date }
import ../decision { Choice }
import ../forecast { Course }
import ../household { Household }
import ../samples { date, monthly }
import ../subscription { Cents, CheaperPlan, Discount, ExitFee, Id, LaterPrice, Subscription }
import ./draft { Draft }
import ./form { Amount, DiscountRow, Form, Money, PriceRow }

const decided_on = date("2027-03-01")
const today = date("2027-03-15")
const tv = 2
const others: List<Id> = [0, 1]
const prices = [1500, 2500, 2700, 3000, 4000, 5500]
const days = [date("2027-03-05"), date("2027-03-12"), today, date("2027-09-01"), date("2027-12-01")]

fn price_at(index: u8) -> Cents { prices[index % 6] }
fn amount_at(index: u8) -> Amount { Money.units(price_at(index)) }
fn day_at(index: u8) -> Date { days[index % 5] }

data Start { choice: Choice, later_prices: [u8?; 5], discounts: [u8?; 2], keeps_bundles: Bool }

// TV is $40 from March 10, with a plan at $25. Its change was ticked off in time for that day.
fn Start.household(self) -> Household {
  var home = Household()
  for _ in others { _ = home.add(monthly(0, "Other", 5000, "2027-03-20")) }
  _ = home.add(Subscription {
    ..monthly(0, "TV", 4000, "2027-03-10"),
    later_prices: [0, 1, 2, 3, 4].filter_map(i => @later_prices[i].map(price => LaterPrice {
      from: days[i],
      price: price_at(price),
    })),
    discounts: @discounts.filter_map(drawn => drawn.map(it => Discount {
      amount: price_at(it / 2),
      needs: it % 2,
    })),
    exit_fee: ExitFee { amount: 1000, term_ends: days[3], is_per_renewal: false },
    cheaper: CheaperPlan { price: 2500, keeps_bundles: @keeps_bundles },
  })

  home.decide(tv, @choice, decided_on)
  home.set_notice_given(tv, decided_on)
  home
}

type Entering =
  | next_charge
  | price(u8)
  | plan(u8?)
  | bundles
  | add_price(u8, u8)
  | change_price(u8, u8)
  | move_price(u8, u8)
  | remove_price(u8)
  | add_discount(u8, u8)
  | change_discount(u8, u8)
  | remove_discount(u8)
  | fee(u8)
  | per_renewal

// Returns the row at this place, if it's one that was saved. Each has its place as its key.
fn place_of(row: u8, rows: [Int]) -> Size? { rows.find(row % 2) }

fn enter(edit form: Form, step: Entering) {
  price_rows = form.later_prices.map(it => it.row)
  discount_rows = form.discounts.map(it => it.row)
  match step {
    :next_charge => form.first = date("2027-04-10")
    :price(price) => form.price = amount_at(price)
    :plan(price) => form.cheaper_price = price.map(it => amount_at(it))
    :bundles => form.keeps_bundles = not form.keeps_bundles
    :add_price(price, day) => {
      form.add_later_price()
      edit row = form.later_prices[form.later_prices.size - 1]
      (row.price, row.from) = (amount_at(price), day_at(day))
    }
    :change_price(row, price) =>
      form.later_prices[place_of(row, price_rows) else return].price = amount_at(price)
    :move_price(row, day) =>
      form.later_prices[place_of(row, price_rows) else return].from = day_at(day)
    :remove_price(row) => _ = form.later_prices.remove(place_of(row, price_rows) else return)
    :add_discount(amount, needs) => {
      form.add_discount()
      edit row = form.discounts[form.discounts.size - 1]
      (row.amount, row.needs) = (amount_at(amount), needs % 2)
    }
    :change_discount(row, amount) =>
      form.discounts[place_of(row, discount_rows) else return].amount = amount_at(amount)
    :remove_discount(row) => _ = form.discounts.remove(place_of(row, discount_rows) else return)
    :fee(amount) => form.fee = amount_at(amount)
    :per_renewal => form.is_fee_per_renewal = not form.is_fee_per_renewal
  }
}

fn past_rows(form: Form) -> List<PriceRow> {
  form.later_prices.filter(row => row.from is some(day) and day <= today)
}

fn has_past_row(form: Form) -> Bool { not past_rows(form).is_empty() }

fn open_editor(home: Household) -> Draft { Draft.of(home.entries[tv].subscription, :change, today) }

// Saves the form from an editor that was opened earlier, and agrees to any dates that it moves.
fn save(edit home: Household, form: Form, editor: Draft) {
  var draft = Draft { ..editor, form }
  checked = home.check_edit(edit draft, today)
  if home.save(checked, [], today) is :needs_agreement(asked) {
    expect home.save(checked, asked, today) == :saved(tv)
  }
}

test "every price and discount that's typed is saved, unless the edit is refused" (
  start: Start,
  steps: [Entering; 4],
) {
  var home = Start { ..start, choice: each(:downgrade, start.choice) }.household()
  editor = open_editor(home)
  opened = editor.form
  var form = copy opened
  for step in steps { enter(edit form, step) }
  save(edit home, form, editor) catch _ { return }
  saved = home.entries[tv].subscription

  for row in form.later_prices {
    if opened.later_prices.has(row) { continue }
    expect row.from.map(day => saved.price_on(day)) == row.price?.units
  }

  typed_rows = form.discounts.filter(row => not opened.discounts.has(row))
  for row in typed_rows {
    expect saved.discounts.count(it => it.amount == row.amount?.units and it.needs == row.needs)
      >= typed_rows.count(it => it.amount == row.amount and it.needs == row.needs)
  }

  // A row whose day has come takes the place of the price above it.
  paid = if has_past_row(form) { saved.price } else { saved.price_on(today) }
  is_price_typed = form.price != opened.price
  if is_price_typed and not has_past_row(form) { expect paid == form.price?.units }

  // A plan's price is still the plan's, unless it's typed alone and has become the usual one.
  if form.cheaper_price != opened.cheaper_price and form.cheaper_price is some(plan) {
    expect saved.cheaper?.price == plan.units or (not is_price_typed and paid == plan.units)
  }
}

test "a later price that's typed for a running service is charged, even after a new review" (
  start: Start,
  steps: [Entering; 4],
) {
  var home = Start { ..start, choice: each(Choice.downgrade, :keep) }.household()
  editor = open_editor(home)
  opened = editor.form
  var form = copy opened
  for step in steps { enter(edit form, step) }
  save(edit home, form, editor) catch _ { return }

  for _ in 0..2 {
    // With no other subscription beside it, nothing comes off its price.
    course = Course(home.entries[tv], today)
    for row in form.later_prices {
      if opened.later_prices.has(row) { continue }
      expect row.from.map(day => course.charge(day, [])) == row.price?.units
    }

    home.start_new_review(today)
  }
}

// Says which tab takes a step, so that no row, amount or box is changed in both.
fn Entering.tab(self, tabs: [Bool; 12]) -> Bool {
  tabs[
    match self {
      :next_charge => 0
      :price(_) => 1
      :plan(_) => 2
      :bundles => 3
      :fee(_) => 4
      :per_renewal => 5
      :change_price(row, _) | :move_price(row, _) | :remove_price(row) => 6 + row % 2
      :change_discount(row, _) | :remove_discount(row) => 8 + row % 2
      :add_price(price, _) => 10 + price % 2
      :add_discount(_, needs) => 10 + needs % 2
    }
  ]
}

// Returns the terms that still matter, with the discounts in one order.
fn coming_terms(home: Household) -> Subscription {
  terms = home.entries[tv].subscription
  Subscription {
    ..terms,
    price: terms.price_on(today),
    later_prices: terms.later_prices.filter(it => it.from > today),
    discounts: terms.discounts.sorted_by(it => (it.needs, it.amount)),
  }
}

test "different edits in two tabs come to the same as making them all in one" (
  start: Start,
  steps: [Entering; 6],
  tabs: [Bool; 12],
) {
  var home = Start { ..start, choice: :keep }.household()
  editor = open_editor(home)
  opened = editor.form
  var first = copy opened, second = copy opened, both = copy opened
  for step in steps {
    if step.tab(tabs) { enter(edit first, step) } else { enter(edit second, step) }
    enter(edit both, step)
  }

  // Once a discount has gone, one that was changed looks like one that was added. If the second tab
  // adds just the same, those aren't different edits, and it counts once.
  is_added_twice = second.discounts.any(
    row => row.row < 0 and first.discounts.any(it => DiscountRow { ..it, row: row.row } == row)
  )
  is_removed = opened.discounts.any(row => first.discounts.all(it => it.row != row.row))
  if is_added_twice and is_removed { return }

  var in_one = copy home
  save(edit in_one, both, editor) catch _ { return }
  save(edit home, first, editor) catch _ { return }
  save(edit home, second, editor) catch _ {
    // A price whose day has come takes the usual one's place, so it may clash with any other.
    expect has_past_row(first) or (has_past_row(second) and first.price != opened.price)
    return
  }

  // A row for the day of the price that's shown changes that same price, so the later save wins.
  var expected = coming_terms(in_one)
  is_shown_one = first.later_prices.any(row => row.from == opened.past_prices?.since)
  if is_shown_one and (second.price != opened.price or has_past_row(second)) {
    latest = past_rows(second).max_by(row => row.from?.day_number() else 0)
    expected.price = (latest?.price else second.price)?.units else panic("it has no price")
  }

  expect coming_terms(home) == expected
}

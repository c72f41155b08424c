// A subscription as it's being typed, and the checks that turn it into one that can be saved.
import time { Date }
import unicode
import ../notice { Notice, NoticeLength }
import ../schedule { DayOfMonth, Period, Schedule, Unit }
import ../subscription {
  Cents, CheaperPlan, Discount, ExitFee, Id, LaterPrice, Subscription, is_plausible,
}

pub type Money = Decimal(2)
pub type Amount = Money where 0 <= it <= 1_000_000, "Enter an amount from 0 to 1,000,000."

pub data PriceRow { key row: Int, price: Amount? = none, from: Date? = none }

// The price that's shown as the usual one applies from `since`, and took the place of these.
// They're kept so that an edit doesn't hide a rise that has yet to be charged, or refuse the `plan`
// that was below one of them.
pub data PastPrices { usual: Cents, later: List<LaterPrice>, since: Date, plan: Cents? }

pub data DiscountRow { key row: Int, amount: Amount? = none, needs: Id? = none, ends: Date? = none }

pub data EndedTrial { on: Date, notice: NoticeLength? }

pub data Form {
  id: Id? = none,
  name: Text = "",
  price: Amount? = none,
  later_prices: List<PriceRow> = [],
  past_prices: PastPrices? = none,
  period: Period = :monthly,
  first: Date? = none,
  usual_day: DayOfMonth? = none,
  has_trial: Bool = false,
  trial_notice: Int? = none,
  // This isn't shown. A trial that has ended is kept for as long as the date stays on its end.
  ended_trial: EndedTrial? = none,
  notice_length: Int? = none,
  notice_unit: Unit = :days,
  fee: Amount? = none,
  term_ends: Date? = none,
  is_fee_per_renewal: Bool = false,
  discounts: List<DiscountRow> = [],
  cheaper_price: Amount? = none,
  keeps_bundles: Bool = true,
  how_to_cancel: Text = "",
}

pub type Field =
  | title
  | price
  | later_prices
  | first
  | usual_day
  | trial_notice
  | notice
  | fee
  | term_ends
  | discounts
  | cheaper

pub data Problem { field: Field, message: Text }

// What an edit has typed, as against what it left alone. Of the rows, it has those that were added
// or changed.
pub data Typed {
  price: Cents? = none,
  later_prices: List<LaterPrice> = [],
  discounts: List<Discount> = [],
  has_plan_price: Bool = false,
  keeps_bundles: Bool? = none,
}

fn amount_of(cents: Cents) -> Amount { Money.units(cents) }

pub fn Form.of(terms: Subscription, today: Date) -> Form {
  // Nobody was asked for the day of the month if billing goes by the week, so it isn't filled in.
  claim result.usual_day is none or terms.schedule.period.unit == :months
  claim terms.schedule.period.unit == :days or result.usual_day == terms.schedule.usual_day

  is_in_trial = terms.is_in_trial(today)
  coming = terms.later_prices.filter(it => it.from > today)
  Form {
    id: terms.id,
    name: terms.name,
    price: amount_of(terms.price_on(today)),
    later_prices: List.filled_by(coming.size, row => {
      PriceRow { row, price: amount_of(coming[row].price), from: coming[row].from }
    }),
    past_prices: past_prices_of(terms, today),
    period: terms.schedule.period,
    first: terms.schedule.first,
    usual_day: if terms.schedule.period.unit == :months { terms.schedule.usual_day } else { none },
    has_trial: is_in_trial,
    trial_notice: terms.trial_notice,
    ended_trial: if terms.has_trial and not is_in_trial {
      EndedTrial { on: terms.schedule.first, notice: terms.trial_notice }
    } else {
      none
    },
    notice_length: terms.notice.length,
    notice_unit: terms.notice.unit,
    fee: terms.exit_fee.map(fee => amount_of(fee.amount)),
    term_ends: terms.exit_fee?.term_ends,
    is_fee_per_renewal: terms.exit_fee?.is_per_renewal else false,
    discounts: List.filled_by(terms.discounts.size, row => {
      discount = terms.discounts[row]
      DiscountRow {
        row,
        amount: amount_of(discount.amount),
        needs: discount.needs,
        ends: discount.ends,
      }
    }),
    cheaper_price: terms.cheaper.map(plan => amount_of(plan.price)),
    keeps_bundles: terms.cheaper?.keeps_bundles else true,
    how_to_cancel: terms.how_to_cancel,
  }
}

fn past_prices_of(terms: Subscription, today: Date) -> PastPrices? {
  since = try terms.later_price_on(today)?.from
  later = terms.later_prices.filter(it => it.from < since)
  PastPrices { usual: terms.price, later, since, plan: terms.cheaper?.price }
}

// Rows that were saved count up from 0 and new ones count down, so neither is taken for the other.
pub fn new_row_number(taken: [Int]) -> Int { min(taken.min() else 0, 0) - 1 }

pub fn Form.add_later_price(edit self) {
  @later_prices.push(PriceRow { row: new_row_number(@later_prices.map(it => it.row)) })
}

pub fn Form.add_discount(edit self) {
  @discounts.push(DiscountRow { row: new_row_number(@discounts.map(it => it.row)) })
}

pub fn Form.typed_since(self, start: Form, others: [Id]) -> Typed {
  claim if self == Form { ..start, name: @name } { succeeds and result == Typed {} }
  claim if succeeds {
    result.price == if @price == start.price { none } else { @price?.units }
  }

  Typed {
    price: if @price == start.price { none } else { @price?.units },
    later_prices: later_prices_in(@later_prices.filter(row => not start.later_prices.has(row))),
    discounts: @discounts
      .filter(row => not start.discounts.has(row))
      .map(it => it.discount(others)),
    has_plan_price: @cheaper_price != start.cheaper_price and @cheaper_price is not none,
    keeps_bundles: if @keeps_bundles == start.keeps_bundles { none } else { @keeps_bundles },
  }
}

// A charge at the end of a short month doesn't say when longer months are billed. This lists the
// days that it could be, or nothing if there's no need to ask.
pub fn Form.possible_days(self) -> List<Int> {
  first = @first else return []
  is_short_month_end = first.day < 31 and first == first.with_day(31)
  if @period.unit == :days or not is_short_month_end { return [] }
  [28, 29, 30, 31].filter(day => day >= first.day)
}

// `others` has the subscriptions that a discount may depend on.
pub fn Form.subscription(self, others: [Id]) -> Subscription {
  // Billing goes by the day of the charge that was entered. At the end of a short month, it goes by
  // the day that was chosen, and that's never guessed.
  claim if succeeds {
    (schedule, first) = (result.schedule, result.schedule.first)
    is_in_doubt = @period.unit == :months
      and first.day < 31
      and first.day == time.days_in_month(first.year, first.month)
    @first == first
      and @period == schedule.period
      and if is_in_doubt {
        @usual_day == schedule.usual_day
      } else {
        first.day == schedule.usual_day
      }
  }

  // With the box unticked, all that's saved of a trial is one that has ended, and its own notice.
  claim if succeeds {
    is_kept = @ended_trial?.on == result.schedule.first
    result.has_trial == (@has_trial or is_kept)
      and (@has_trial or result.trial_notice == if is_kept { @ended_trial?.notice } else { none })
  }

  name = unicode.trim(@name)
  if name.is_empty() { fail Problem { field: :title, message: "Give it a name." } }
  price = @price else fail Problem { field: :price, message: "Enter its price." }
  shown_later = later_prices_in(@later_prices)
  (usual, later_prices) = @with_past_prices(price.units, shown_later)

  Subscription {
    id: @id else 0,
    name,
    price: usual,
    later_prices,
    schedule: @schedule(),
    has_trial: @has_trial or @first == @ended_trial?.on,
    trial_notice: @notice_in_trial(),
    notice: @notice(),
    exit_fee: @exit_fee(),
    discounts: @discounts.map(row => row.discount(others)),
    cheaper: @cheaper_plan(
      if @is_plan_untouched() {
        highest(usual, later_prices)
      } else {
        highest(price.units, shown_later)
      }
    ),
    how_to_cancel: unicode.trim(@how_to_cancel),
  }
}

fn later_prices_in(rows: [PriceRow]) -> List<LaterPrice> {
  var prices = List<LaterPrice>()
  for row in rows {
    (some(price), some(from)) = (row.price, row.from) else fail Problem {
      field: :later_prices,
      message: "Give each later price an amount and a day.",
    }

    check_year(from, :later_prices)
    if prices.any(it => it.from == from) {
      fail Problem { field: :later_prices, message: "Two prices can't apply from the same day." }
    }

    prices.push(LaterPrice { from, price: price.units })
  }

  prices.sorted_by(it => it.from.day_number())
}

// Returns the usual price and the later ones. A price that can't be seen never overrides a row.
fn Form.with_past_prices(
  self,
  shown: Cents,
  shown_later: [LaterPrice],
) -> (Cents, List<LaterPrice>) {
  if @past_prices is some(past) and shown_later.all(it => it.from > past.since) {
    (past.usual, past.later + [LaterPrice { from: past.since, price: shown }] + shown_later)
  } else {
    (shown, shown_later)
  }
}

fn Form.schedule(self) -> Schedule {
  first = @first else fail Problem { field: :first, message: "Enter the date." }
  check_year(first, :first)
  days = @possible_days()
  if days.is_empty() {
    return Schedule { first, period: @period, usual_day: first.day }
  }

  if @usual_day is some(usual_day) and days.has(usual_day) {
    return Schedule { first, period: @period, usual_day }
  }

  fail Problem { field: :usual_day, message: "Choose the day, since it decides your deadlines." }
}

fn Form.notice(self) -> Notice {
  length = @notice_length else 1
  Notice {
    length: length_of(length, :notice),
    unit: if length == 0 { :days } else { @notice_unit },
  }
}

// The field is hidden while the box is unticked, so what's in it is then neither saved nor refused.
fn Form.notice_in_trial(self) -> NoticeLength? {
  if @has_trial { return length_of(try @trial_notice, :trial_notice) }
  if @first == @ended_trial?.on { @ended_trial?.notice } else { none }
}

fn length_of(length: Int, field: Field) -> NoticeLength {
  if length == 0 { return 1 }
  NoticeLength.of(length) else fail Problem { field, message: "Enter a number from 0 to 365." }
}

fn Form.exit_fee(self) -> ExitFee? {
  check_year(@term_ends, :term_ends)
  if @fee is none and @term_ends is not none {
    fail Problem { field: :fee, message: "Enter the fee, or clear its date." }
  }

  fee = try @fee
  if fee.units == 0 { return none }
  if @is_fee_per_renewal and @term_ends is none {
    fail Problem {
      field: :term_ends,
      message: "Enter the date, so that the renewals can be counted.",
    }
  }

  ExitFee { amount: fee.units, term_ends: @term_ends, is_per_renewal: @is_fee_per_renewal }
}

fn DiscountRow.discount(self, others: [Id]) -> Discount {
  check_year(@ends, :discounts)
  if @amount is some(amount) and @needs is some(needs) and others.has(needs) {
    return Discount { amount: amount.units, needs, ends: @ends }
  }

  fail Problem { field: :discounts, message: "Give each discount an amount and a subscription." }
}

fn Form.is_plan_untouched(self) -> Bool { @cheaper_price.map(it => it.units) == @past_prices?.plan }

pub fn highest(usual: Cents, later: [LaterPrice]) -> Amount {
  amount_of(max(usual, later.map(it => it.price).max() else usual))
}

fn Form.cheaper_plan(self, highest_price: Amount) -> CheaperPlan? {
  plan = CheaperPlan { price: try @cheaper_price?.units, keeps_bundles: @keeps_bundles }
  check_plan(plan, highest_price)
  plan
}

pub fn check_plan(plan: CheaperPlan, highest_price: Amount) {
  if plan.price >= highest_price.units {
    fail Problem { field: :cheaper, message: "This has to be less than {highest_price}." }
  }
}

fn check_year(day: Date?, field: Field) {
  if not is_plausible(day) {
    fail Problem { field, message: "Enter a year from 1970 to 2199." }
  }
}

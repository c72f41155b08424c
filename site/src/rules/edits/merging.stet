// Combining the edits of two tabs that each had one subscription's editor open.
import ./form { DiscountRow, Form, PriceRow, Problem, new_row_number }

// Takes what has been typed since `start`, and everything else from `latest`, which another tab may
// have changed. Fields that only make sense together go together.
pub fn merged(own: Form, start: Form, latest: Form) -> Form {
  claim if latest == start
      and own.id == start.id
      and own.ended_trial == start.ended_trial
      and own.past_prices == start.past_prices {
    result == own
  }

  claim if own == start { result == latest }
  claim result.ended_trial == latest.ended_trial
  claim latest.has_trial != start.has_trial or result.has_trial == own.has_trial

  // An amount or a box is this tab's if it was changed here. Otherwise the other tab's stays.
  claim result.price == if own.price == start.price { latest.price } else { own.price }
  claim result.fee == if own.fee == start.fee { latest.fee } else { own.fee }
  claim result.cheaper_price
    == if own.cheaper_price == start.cheaper_price {
      latest.cheaper_price
    } else {
      own.cheaper_price
    }

  claim latest.fee is none
    or result.is_fee_per_renewal
      == if own.is_fee_per_renewal == start.is_fee_per_renewal {
        latest.is_fee_per_renewal
      } else {
        own.is_fee_per_renewal
      }

  claim latest.cheaper_price is none
    or result.keeps_bundles
      == if own.keeps_bundles == start.keeps_bundles {
        latest.keeps_bundles
      } else {
        own.keeps_bundles
      }

  var both = latest
  if own.name != start.name { both.name = own.name }
  if own.price != start.price { both.price = own.price }
  if own.period != start.period { both.period = own.period }
  if own.has_trial != start.has_trial { both.has_trial = own.has_trial }
  if own.trial_notice != start.trial_notice { both.trial_notice = own.trial_notice }
  if own.term_ends != start.term_ends { both.term_ends = own.term_ends }
  if own.fee != start.fee { both.fee = own.fee }
  if own.cheaper_price != start.cheaper_price { both.cheaper_price = own.cheaper_price }
  if own.how_to_cancel != start.how_to_cancel { both.how_to_cancel = own.how_to_cancel }

  if own.first != start.first or own.usual_day != start.usual_day {
    (both.first, both.usual_day) = (own.first, own.usual_day)
  }

  if own.notice_length != start.notice_length or own.notice_unit != start.notice_unit {
    (both.notice_length, both.notice_unit) = (own.notice_length, own.notice_unit)
  }

  // A box isn't saved without its amount, so it's as it was here if this edit brings that back.
  is_fee_back = latest.fee is none and own.fee != start.fee
  if own.is_fee_per_renewal != start.is_fee_per_renewal or is_fee_back {
    both.is_fee_per_renewal = own.is_fee_per_renewal
  }

  is_plan_back = latest.cheaper_price is none and own.cheaper_price != start.cheaper_price
  if own.keeps_bundles != start.keeps_bundles or is_plan_back {
    both.keeps_bundles = own.keeps_bundles
  }

  if own.later_prices != start.later_prices {
    both.later_prices = combined(own.later_prices, start.later_prices, latest.later_prices).rows
  }

  if own.discounts != start.discounts {
    both.discounts = combined(own.discounts, start.discounts, latest.discounts).rows
  }

  both
}

// Refuses an edit that could undo another tab's different one, or count one change as two.
pub fn check_merge(own: Form, start: Form, latest: Form) {
  message = "Another tab has changed these too, and the edits can't be matched up. "
    + "Both are shown here, so remove any that you don't want, and save again."
  if combined(own.later_prices, start.later_prices, latest.later_prices).is_in_doubt {
    fail Problem { field: :later_prices, message }
  }

  if combined(own.discounts, start.discounts, latest.discounts).is_in_doubt {
    fail Problem { field: :discounts, message }
  }

  // A later price whose day has come isn't a row, and is shown in place of the usual price.
  (some(since), some(price)) = (latest.past_prices?.since, latest.price) else return
  is_new = since != start.past_prices?.since
  has_earlier_row = own.later_prices.any(row => row.from is some(day) and day <= since)
  if (is_new and own.price != start.price)
      or (has_earlier_row and (is_new or price != start.price)) {
    fail Problem {
      field: :price,
      message: "Another tab has saved a price of {price} that already applies. "
        + "Save again to replace it.",
    }
  }
}

// A row's subject is what it's about: a later price's day, or the service that a discount needs.
type Likeness = unlike | same_amount | same_subject | same

// Rows aren't saved with their numbers, so those that the other tab has changed are recognized by
// what they still have in common.
trait Row {
  number(self) -> Int
  numbered(self, number: Int) -> Self
  likeness(self, other: Self) -> Likeness
}

PriceRow is Row {
  fn number(self) -> Int { @row }
  fn numbered(self, number: Int) -> PriceRow { PriceRow { ..self, row: number } }

  fn likeness(self, other: PriceRow) -> Likeness {
    if @numbered(other.row) == other { return :same }
    if @from == other.from { return :same_subject }
    if @price == other.price { :same_amount } else { :unlike }
  }
}

DiscountRow is Row {
  fn number(self) -> Int { @row }
  fn numbered(self, number: Int) -> DiscountRow { DiscountRow { ..self, row: number } }

  fn likeness(self, other: DiscountRow) -> Likeness {
    if @numbered(other.row) == other { return :same }
    if @needs == other.needs { return :same_subject }
    if @amount == other.amount { :same_amount } else { :unlike }
  }
}

// It's in doubt if a row that was changed here has gone, and one that's new may be what it became.
data Combined<R> { rows: List<R>, is_in_doubt: Bool = false }

// Makes the changes from `start` to `own` in `latest`, where they replace any to the same rows.
fn combined<R: Row + Equal + Copy + Owned>(own: [R], start: [R], latest: [R]) -> Combined<R> {
  if latest == start { return Combined { rows: own } }

  // Of two rows that are just alike, the other tab is taken to have changed the one that's left.
  touched = start.filter(row => not own.has(row))
  origins = origins_of(latest, touched + start.filter(row => own.has(row)))
  traced = origins.values().map(row => row.number())

  var rows = List<R>(), unplaced = own.filter(row => not start.has(row))
  var has_unknown_row = false
  for row in latest {
    origin = origins.get(row.number())
    at = if origin is some(was) {
      unplaced.find_where(it => it.number() == was.number())
    } else {
      // A row that both tabs have entered counts once, unless this one belongs elsewhere.
      unplaced.find_where(it => it.likeness(row) == :same and not traced.has(it.number()))
    }

    if at is some(found) {
      rows.push(unplaced.remove(found).numbered(row.number()))
    } else if origin is not some(was) or own.has(was) {
      rows.push(row)
      has_unknown_row = has_unknown_row or origin is none
    }
  }

  for row in unplaced {
    rows.push(row.numbered(new_row_number(rows.map(it => it.number()))))
  }

  Combined { rows, is_in_doubt: has_unknown_row and unplaced.any(row => row.number() >= 0) }
}

// Finds the row that each of the latest began as. Rows that have changed are matched in order, and
// only if as many fit as have gone.
fn origins_of<R: Row + Equal + Copy + Owned>(latest: [R], start: [R]) -> Map<Int, R> {
  var origins = Map<Int, R>(), missing: List<R> = start
  for least in [Likeness.same, :same_subject, :same_amount] {
    for was in copy missing {
      fits = latest.filter(row => not origins.has(row.number()) and is_like(was, row, least))
      row = fits.first() else continue
      if least == :same or fits.size == missing.count(it => is_like(it, row, least)) {
        origins[row.number()] = was
        missing.retain(it => it != was)
      }
    }

    missing.sort_by(it => it.number())
  }

  origins
}

fn is_like<R: Row>(a: R, b: R, least: Likeness) -> Bool { Int(a.likeness(b)) >= Int(least) }

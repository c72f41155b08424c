// Two ways to take a ledger apart, neither of which loses a cent.
import time { Date, YearMonth }
import ./dates { last_day_of_year_from, month_number }
import ./ledger { Ledger, Line }
import ./subscription { Id }

// Where one change's saving comes from. `lost_discounts` has how much more each of the other
// subscriptions costs.
pub data Receipt { avoided: Int = 0, exit_fee: Int = 0, lost_discounts: Map<Id, Int> = Map() }

pub fn Receipt.new(ledger: Ledger, changed: Id) -> Receipt {
  claim result.avoided - result.exit_fee - result.lost_discounts.values().sum()
    == ledger.lines.sum(line => line.before) - ledger.lines.sum(line => line.after)

  var receipt = Receipt {}
  for i, line in ledger.lines {
    invariant receipt.avoided - receipt.exit_fee - receipt.lost_discounts.values().sum()
      == ledger.lines[..i].sum(it => it.before) - ledger.lines[..i].sum(it => it.after)

    if line.saving() == 0 { continue }
    if line.id != changed {
      receipt.lost_discounts.get_or_insert(line.id, 0) -= line.saving()
    } else if line.kind == :exit_fee {
      receipt.exit_fee -= line.saving()
    } else {
      receipt.avoided += line.saving()
    }
  }

  receipt
}

pub data MonthTotal { month: YearMonth, before: Int = 0, after: Int = 0 }

spec fn MonthTotal.is_sum_of(self, lines: [Line]) -> Bool {
  @before == lines.sum(line => if line.day.year_month() == @month { line.before } else { 0 })
    and @after == lines.sum(line => if line.day.year_month() == @month { line.after } else { 0 })
}

// Unless it starts on the 1st, the year touches thirteen months.
pub fn by_month(ledger: Ledger, today: Date) -> List<MonthTotal> {
  claim result.sum(it => it.before) == ledger.lines.sum(line => line.before)
  claim result.sum(it => it.after) == ledger.lines.sum(line => line.after)

  // Each month has just its own charges.
  claim every total in result { total.is_sum_of(ledger.lines) }

  last_month = last_day_of_year_from(today).year_month()
  var totals = today.year_month().through(last_month).map(month => MonthTotal { month })
  for i, line in ledger.lines {
    // The months hold just the lines so far.
    invariant totals.sum(it => it.before) == ledger.lines[..i].sum(it => it.before)

    // So they do in the other column.
    invariant totals.sum(it => it.after) == ledger.lines[..i].sum(it => it.after)
    invariant every at, total in totals {
      total.month.year * 12 + total.month.month == month_number(today) + at
    }

    // Each month holds its own lines so far.
    invariant every total in totals { total.is_sum_of(ledger.lines[..i]) }

    position = month_number(line.day) - month_number(today)
    edit total = totals[position]
    total.before += line.before
    total.after += line.after
  }

  totals
}
